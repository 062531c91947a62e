// The front end, which carries out what sellers and buyers ask by sending messages until they're
// answered. The claims on its public methods hold its inbox to the steps that custody.stet allows a
// closed shard, which drops each slot as soon as it holds no ad.
import ./ads { Action, Ad, AdId, Change, Query }
import ./handoff { Slot }
import ./ids { NodeId, inbox }
import ./messages { Message, Outbox, SearchId, Transfer }
import ./plan { Router }
import ./planner { Policy }
import ./search { Reply, Search }
import ./waitlist { Waitlist }

const max_retry_gap = 1h

// Offers that go out together may arrive in any order, so their ads came within this of each other.
const max_lead = 1h

pub type Command = post(Ad) | change(ad: AdId, lifetime: Duration, action: Action) | search(Query)

// One ad's unconfirmed changes. Only the first is sent, so that they take effect in order.
data Backlog { changes: List<Change>, lifetime: Duration, first_sent_at: Moment, retry_at: Moment }

pub type Front {
  policy: Policy,
  servers: List<NodeId>,
  router: Router = Router(),
  posts: Map<AdId, Slot> = Map(),  // the inbox
  active: Set<AdId> = Set(),  // Each post is in one of these two. Only the active ones are offered.
  waitlist: Waitlist = Waitlist(),
  has_line: Bool = false,        // If so, every post that has no offer out is on the waitlist.
  just_called: List<AdId> = [],  // those that left the waitlist at the last retry
  silent: Set<NodeId> = Set(),   // They've yet to answer any of the line's last offers.
  backlogs: Map<AdId, Backlog> = Map(),
  held_changes: Map<AdId, List<Change>> = Map(),  // not sent, since no server has these ads
  searches: Map<SearchId, Search> = Map(),
  last_revision: Int = 0,
  last_search: SearchId = 0,
}
  // No number is used twice, so a late reply can't be taken for a newer search's.
  claim every id, _ in @searches { id <= @last_search }
  claim every method {
    @last_search >= old @last_search and @servers == old @servers and @policy == old @policy
  }

pub fn Front.new(policy: Policy) -> Front {
  claim result.policy == policy and result.posts.is_empty() and result.searches.is_empty()
  claim every server: NodeId {
    result.servers.has(server) == (1 <= server <= policy.servers)
  }

  var front = Front { policy, servers: policy.server_ids() }
  front.router.learn(policy.first_plan())
  front
}

fn Front.slot(self, ad: AdId) -> Slot { @posts.get(ad) else :vacant }

// The slot is as it was, or has started to move.
spec fn is_offered(before: Slot, after: Slot, now: Moment) -> Bool {
  after == before
    or (after is :leaving(_, target) and after == before.after(:move_to(target), false, now))
}

// What it may send without having heard a signal.
spec fn Front.may_send(self, to: NodeId, message: Message) -> Bool {
  match message {
    :transfer(sent) => sent.from == inbox and sent.is_reminder(to, @slot(sent.ad))
    :search_request(id, request) =>
      @searches.get(id) is some(search) and search.may_ask(to, request)
    else => message.is_routine()
  }
}

// Each ad has to be posted with an id of its own.
pub fn Front.submit(edit self, command: Command, now: Moment, edit out: Outbox) {
  claim every id: AdId {
    if command is :post(ad) and ad.id == id {
      is_offered(:live(ad), @slot(id), now)
    } else {
      @slot(id) == (old self).slot(id)
    }
  }

  claim every id: SearchId {
    if command is :search(query) and id == old @last_search + 1 {
      @searches.get(id) is some(search) and identical(search, Search(query, @servers))
    } else {
      identical(@searches.get(id), (old @searches).get(id))
    }
  }

  claim out.gained_only(old out, (to, sent) => @may_send(to, sent))
  claim every event in out.events {
    (old out.events).has(event) or event is :search_started(_, _)
  }

  match command {
    :post(ad) => {
      // With no open shard it would have to wait, so the line goes on even if it's empty.
      if @posts.is_empty() and @router.open_count() > 0 { @has_line = false }
      @posts[ad.id] = :live(ad)
      if @has_line {
        @wait_for_room(ad)
      } else {
        @active.add(ad.id)
        @offer(ad.id, now, edit out)
      }
    }
    :change(ad, lifetime, action) => {
      @last_revision += 1
      change = Change { ad, revision: @last_revision, action }
      if edit @held_changes.get(ad) is some(held) {
        held.push(change)
        return
      }

      empty = Backlog { changes: [], lifetime, first_sent_at: now, retry_at: now }
      edit backlog = @backlogs.get_or_insert(ad, empty)
      backlog.changes.push(change)
      backlog.send(@servers, now, edit out)
    }
    :search(query) => {
      @last_search += 1
      @searches[@last_search] = Search(query, @servers)
      out.note(:search_started(@last_search, query))
      @ask(@last_search, edit out)
    }
  }
}

spec fn Front.slot_after(self, heard: Transfer, now: Moment) -> Slot {
  @slot(heard.ad).after(:signal(heard.from, heard.signal), false, now)
}

pub fn Front.receive(edit self, message: Message, now: Moment, edit out: Outbox) {
  claim every ad: AdId {
    if message is :transfer(heard) and heard.ad == ad {
      after = (old self).slot_after(heard, now)
      @slot(ad) == if after.holds_ad() { after } else { :vacant }
    } else {
      @slot(ad) == (old self).slot(ad)
    }
  }

  claim out.gained_only(old out, (to, sent) => {
    if message is :transfer(heard) {
      heard.to == inbox
        and sent is :transfer(reply)
        and reply.is_reply(to, heard, (old self).slot_after(heard, now))
    } else {
      @may_send(to, sent)
    }
  })

  // A search changes only by hearing its own replies, and is shown only once it's complete.
  claim every id: SearchId {
    if message is :search_reply(asked, server, reply)
        and asked == id
        and (old @searches).get(id) is some(search) {
      if @searches.get(id) is some(next) { identical(next, search.after(server, reply)) }
    } else {
      identical(@searches.get(id), (old @searches).get(id))
    }
  }

  claim out.events == old out.events
    or (message is :search_reply(id, server, reply)
      and (old @searches).get(id) is some(search)
      and search.after(server, reply).waiting_for.is_empty()
      and out.events
        == old out.events + [:search_finished(id, search.after(server, reply).results())])

  match message {
    :transfer(transfer) => @receive_transfer(transfer, now, edit out)
    :plan(plan) => @router.learn(plan)
    :search_reply(search, server, reply) => @receive_reply(search, server, reply, edit out)
    :confirmed(change) => if @backlogs.get(change.ad) is some(backlog)
        and backlog.changes[0] == change {
      @advance(change.ad, now, edit out)
    }
    :change(_) | :load(_) | :search_request(_, _) => panic("only servers are sent these")
  }
}

// There are disks, and an ad that had expired with no unanswered offer is now gone from the inbox.
spec fn Front.has_turned_away(self, earlier: Front, id: AdId, now: Moment) -> Bool {
  @policy.disk is not none
    and earlier.slot(id) is :live(ad)
    and now >= ad.listed_at + ad.lifetime
    and @slot(id) is :vacant
}

// The timer, which repeats whatever hasn't been answered.
pub fn Front.retry(edit self, now: Moment, edit out: Outbox) {
  claim every ad: AdId {
    is_offered((old self).slot(ad), @slot(ad), now) or @has_turned_away(old self, ad, now)
  }

  claim identical(@searches, old @searches)
  claim every event in out.events {
    (old out.events).has(event)
      or (event is :turned_away(ad) and @has_turned_away(old self, ad, now))
  }

  claim out.gained_only(old out, (to, sent) => @may_send(to, sent))

  @turn_away_expired(now, edit out)
  called = @call_from_waitlist(now)
  spec remaining = self
  for ad in called {
    invariant every id: AdId { is_offered(remaining.slot(id), @slot(id), now) }
    invariant out.gained_only(old out, (to, sent) => sent is :transfer(_) and @may_send(to, sent))

    @offer(ad, now, edit out)
  }

  if @has_line {
    @silent = Set.of(called.filter_map(ad => @slot(ad).reminder()?.0.host))
  }

  for search, _ in @searches {
    invariant out.gained_only(old out, (to, sent) => @may_send(to, sent))

    @ask(search, edit out)
  }

  for ad in @backlogs.filter_map((ad, backlog) => if now >= backlog.retry_at { ad } else { none }) {
    invariant out.gained_only(old out, (to, sent) => @may_send(to, sent))

    // Nobody answers for an ad that's gone, and after a whole lifetime this one must be.
    if now - @backlogs[ad].first_sent_at > @backlogs[ad].lifetime {
      @advance(ad, now, edit out)
    } else {
      @backlogs[ad].send(@servers, now, edit out)
    }
  }
}

// An ad with an unanswered offer has to stay, because the shard may have taken it.
pub fn Front.turn_away_expired(edit self, now: Moment, edit out: Outbox) {
  claim every ad: AdId {
    @slot(ad) == (old self).slot(ad) or @has_turned_away(old self, ad, now)
  }

  claim identical(@searches, old @searches) and out.messages == old out.messages
  claim every event in out.events {
    (old out.events).has(event)
      or (event is :turned_away(ad) and @has_turned_away(old self, ad, now))
  }

  if @policy.disk is none { return }
  while @waitlist.pop_expired(now) is some(ad) { @active.add(ad) }
  for ad in @active.keys() {
    if not (@posts[ad] is :live(waiting) and waiting.is_expired(now)) { continue }
    @posts.swap_remove(ad)
    @active.swap_remove(ad)
    @hold_changes(ad)
    out.note(:turned_away(ad))
  }
}

fn Front.wait_for_room(edit self, ad: Ad) {
  @active.swap_remove(ad.id)
  @waitlist.add(ad)
  @hold_changes(ad.id)
}

fn Front.start_line(edit self) {
  @has_line = true
  for id in @active.keys() {
    if @slot(id) is :live(ad) { @wait_for_room(ad) }
  }
}

// Returns the ads whose offers go out now, for the first time or again. Those too far behind the
// head of the line have to wait, unless they've expired and need an answer to be turned away.
fn Front.call_from_waitlist(edit self, now: Moment) -> List<AdId> {
  // An offer can overtake its plan even on a perfect network, so its ad holds up the others until
  // it has been repeated once.
  unanswered = replace(edit @just_called, []).filter_map(id => @slot(id).ad()?.listed_at)
  head = @waitlist.oldest() else return @active.keys()
  latest = min(head.listed_at, unanswered.min() else head.listed_at) + max_lead
  var called = @active.keys()
    .filter(id => @slot(id).ad() is some(ad) and (ad.listed_at <= latest or ad.is_expired(now)))

  // Offering more ads at once than the open shards could take would only bring more refusals.
  if not @router.has_target(except: @silent) { return called }
  while called.size < @policy.ads_per_shard() * @router.open_count()
      and @waitlist.pop_oldest(latest) is some(ad) {
    @active.add(ad)
    @just_called.push(ad)
    called.push(ad)
  }

  called
}

// Its changes go out with the next retry.
fn Front.finish_post(edit self, ad: Ad, now: Moment) {
  @active.swap_remove(ad.id)
  if @held_changes.swap_remove(ad.id) is some(changes) and not changes.is_empty() {
    @backlogs[ad.id] = Backlog { changes, lifetime: ad.lifetime, first_sent_at: now, retry_at: now }
  }
}

fn Front.hold_changes(edit self, ad: AdId) {
  edit held = @held_changes.get_or_insert(ad, [])
  if @backlogs.swap_remove(ad) is some(backlog) { held.extend(backlog.changes) }
}

fn Front.offer(edit self, ad: AdId, now: Moment, edit out: Outbox) {
  edit slot = @posts[ad]
  if slot is :live(_) and @router.next_target(inbox, except: @silent) is some(target) {
    slot = slot.after(:move_to(target), is_open: false, now)
  }

  out.remind(inbox, ad, slot)
}

fn Front.receive_transfer(edit self, transfer: Transfer, now: Moment, edit out: Outbox) {
  require transfer.to == inbox

  @silent.swap_remove(transfer.from.host)
  if transfer.signal is :refused { @router.avoid(transfer.from) }
  before = @slot(transfer.ad)
  after = before.after(:signal(transfer.from, transfer.signal), is_open: false, now)
  if after.holds_ad() { @posts[transfer.ad] = after } else { @posts.swap_remove(transfer.ad) }
  out.reply(transfer, after)

  // While any ad is waiting for room, one that's refused for any reason takes its turn too.
  match (before, after) {
    (:leaving(ad, _), :moved) => @finish_post(ad, now)
    (:leaving(ad, _), :live(_)) if @has_line => @wait_for_room(ad)
    (:leaving(_, _), :live(_)) if transfer.lacks_room => @start_line()
    else => {}
  }
}

fn Front.advance(edit self, ad: AdId, now: Moment, edit out: Outbox) {
  edit backlog = @backlogs[ad]
  backlog.changes.remove(0)
  if backlog.changes.is_empty() {
    @backlogs.swap_remove(ad)
  } else {
    backlog.first_sent_at = now
    backlog.send(@servers, now, edit out)
  }
}

fn Backlog.send(edit self, servers: [NodeId], now: Moment, edit out: Outbox) {
  for server in servers { out.send(server, :change(@changes[0])) }
  @retry_at = now + min(now - @first_sent_at, max_retry_gap)
}

fn Front.ask(self, id: SearchId, edit out: Outbox) {
  for (server, request) in @searches[id].requests() {
    out.send(server, :search_request(id, request))
  }
}

fn Front.receive_reply(edit self, id: SearchId, server: NodeId, reply: Reply, edit out: Outbox) {
  edit search = @searches.get(id) else return
  match search.hear(server, reply) {
    :waiting => {}
    :next_round => @ask(id, edit out)
    :finished => {
      out.note(:search_finished(id, search.results()))
      @searches.swap_remove(id)
    }
  }
}
