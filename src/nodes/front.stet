// The front end, which carries out what sellers and buyers ask by sending messages until they're
// answered. The claims on its public methods hold its inbox to the steps that custody.stet allows a
// closed shard, which drops each slot as soon as it holds no ad.
import ./ads { Action, Ad, AdId, Change, Query }
import ./handoff { Slot }
import ./ids { NodeId, inbox }
import ./line { Line, Posts }
import ./messages { Message, Outbox, SearchId, Transfer }
import ./plan { Router }
import ./planner { Policy }
import ./search { Reply, Search }

const max_retry_gap = 1h

pub type Command = post(Ad) | change(ad: AdId, lifetime: Duration, action: Action) | search(Query)

// One ad's unconfirmed changes. Only the first is sent, so that they take effect in order.
data Backlog { changes: List<Change>, lifetime: Duration, first_sent_at: Moment, retry_at: Moment }

pub type Front {
  policy: Policy,
  servers: List<NodeId>,
  router: Router = Router(),
  posts: Posts = Map(),  // the inbox
  line: Line,
  // An ad's changes are sent from its backlog, unless no server has the ad to change.
  backlogs: Map<AdId, Backlog> = Map(),
  held_changes: Map<AdId, List<Change>> = Map(),  // from when an ad waits in line until it's posted
  turned_away: Set<AdId> = Set(),                 // Their changes are dropped, and so lapse.
  searches: Map<SearchId, Search> = Map(),
  last_revision: Int = 0,
  last_search: SearchId = 0,
}
  // No number is used twice, so a late reply can't be taken for a newer search's.
  claim every id, _ in @searches { id <= @last_search }
  claim every method {
    @last_search >= old @last_search and @servers == old @servers and @policy == old @policy
  }

pub fn Front.new(policy: Policy) -> Front {
  claim result.policy == policy and result.posts.is_empty() and result.searches.is_empty()
  claim every server: NodeId {
    result.servers.has(server) == (1 <= server <= policy.servers)
  }

  var front = Front { policy, servers: policy.server_ids(), line: Line(policy.ads_per_shard()) }
  front.router.learn(policy.first_plan())
  front
}

fn Front.slot(self, ad: AdId) -> Slot { @posts.get(ad) else :vacant }

// The slot is as it was, or has started to move.
spec fn is_offered(before: Slot, after: Slot, now: Moment) -> Bool {
  after == before
    or (after is :leaving(_, target) and after == before.after(:move_to(target), false, now))
}

// What it may send without having heard a signal.
spec fn Front.may_send(self, to: NodeId, message: Message) -> Bool {
  match message {
    :transfer(sent) => sent.from == inbox and sent.is_reminder(to, @slot(sent.ad))
    :search_request(id, request) =>
      @searches.get(id) is some(search) and search.may_ask(to, request)
    else => message.is_routine()
  }
}

// Each ad has to be posted with an id of its own.
pub fn Front.submit(edit self, command: Command, now: Moment, edit out: Outbox) {
  claim every id: AdId {
    if command is :post(ad) and ad.id == id {
      is_offered(:live(ad), @slot(id), now)
    } else {
      @slot(id) == (old self).slot(id)
    }
  }

  claim every id: SearchId {
    if command is :search(query) and id == old @last_search + 1 {
      @searches.get(id) is some(search) and identical(search, Search(query, @servers))
    } else {
      identical(@searches.get(id), (old @searches).get(id))
    }
  }

  claim out.gained_only(old out, (to, sent) => @may_send(to, sent))
  claim every event in out.events {
    (old out.events).has(event) or event is :search_started(_, _)
  }

  match command {
    :post(ad) => {
      @posts[ad.id] = :live(ad)
      match @line.join(ad, @router) {
        :at_once => @offer(ad.id, now, edit out)
        :later => @hold_changes(ad.id)
      }
    }
    :change(ad, lifetime, action) => {
      @last_revision += 1
      if @turned_away.has(ad) { return }

      change = Change { ad, revision: @last_revision, action }
      if edit @held_changes.get(ad) is some(held) {
        held.push(change)
        return
      }

      empty = Backlog { changes: [], lifetime, first_sent_at: now, retry_at: now }
      edit backlog = @backlogs.get_or_insert(ad, empty)
      backlog.changes.push(change)
      backlog.send(@servers, now, edit out)
    }
    :search(query) => {
      @last_search += 1
      @searches[@last_search] = Search(query, @servers)
      out.note(:search_started(@last_search, query))
      @ask(@last_search, edit out)
    }
  }
}

spec fn Front.slot_after(self, heard: Transfer, now: Moment) -> Slot {
  @slot(heard.ad).after(:signal(heard.from, heard.signal), false, now)
}

pub fn Front.receive(edit self, message: Message, now: Moment, edit out: Outbox) {
  claim every ad: AdId {
    if message is :transfer(heard) and heard.ad == ad {
      after = (old self).slot_after(heard, now)
      @slot(ad) == if after.holds_ad() { after } else { :vacant }
    } else {
      @slot(ad) == (old self).slot(ad)
    }
  }

  claim out.gained_only(old out, (to, sent) => {
    if message is :transfer(heard) {
      heard.to == inbox
        and sent is :transfer(reply)
        and reply.is_reply(to, heard, (old self).slot_after(heard, now))
    } else {
      @may_send(to, sent)
    }
  })

  // A search changes only by hearing its own replies, and is shown only once it's complete.
  claim every id: SearchId {
    if message is :search_reply(asked, server, reply)
        and asked == id
        and (old @searches).get(id) is some(search) {
      if @searches.get(id) is some(next) { identical(next, search.after(server, reply)) }
    } else {
      identical(@searches.get(id), (old @searches).get(id))
    }
  }

  claim out.events == old out.events
    or (message is :search_reply(id, server, reply)
      and (old @searches).get(id) is some(search)
      and search.after(server, reply).waiting_for.is_empty()
      and out.events
        == old out.events + [:search_finished(id, search.after(server, reply).results())])

  match message {
    :transfer(transfer) => @receive_transfer(transfer, now, edit out)
    :plan(plan) => @router.learn(plan)
    :search_reply(search, server, reply) => @receive_reply(search, server, reply, edit out)
    :confirmed(change) => if @backlogs.get(change.ad) is some(backlog)
        and backlog.changes[0] == change {
      @advance(change.ad, now, edit out)
    }
    :change(_) | :load(_) | :search_request(_, _) => panic("only servers are sent these")
  }
}

// There are disks, and an ad that had expired with no unanswered offer is now gone from the inbox.
spec fn Front.has_turned_away(self, earlier: Front, id: AdId, now: Moment) -> Bool {
  @policy.disk is not none
    and earlier.slot(id) is :live(ad)
    and now >= ad.listed_at + ad.lifetime
    and @slot(id) is :vacant
}

// The timer, which repeats whatever hasn't been answered.
pub fn Front.retry(edit self, now: Moment, edit out: Outbox) {
  claim every ad: AdId {
    is_offered((old self).slot(ad), @slot(ad), now) or @has_turned_away(old self, ad, now)
  }

  claim identical(@searches, old @searches)
  claim every event in out.events {
    (old out.events).has(event)
      or (event is :turned_away(ad) and @has_turned_away(old self, ad, now))
  }

  claim out.gained_only(old out, (to, sent) => @may_send(to, sent))

  @turn_away_expired(now, edit out)
  called = @line.next_turns(@posts, @router, now)
  spec remaining = self
  for ad in called {
    invariant every id: AdId { is_offered(remaining.slot(id), @slot(id), now) }
    invariant out.gained_only(old out, (to, sent) => sent is :transfer(_) and @may_send(to, sent))

    @offer(ad, now, edit out)
  }

  @line.note_offers(called, @posts)

  for search, _ in @searches {
    invariant out.gained_only(old out, (to, sent) => @may_send(to, sent))

    @ask(search, edit out)
  }

  for ad in @backlogs.filter_map((ad, backlog) => if now >= backlog.retry_at { ad } else { none }) {
    invariant out.gained_only(old out, (to, sent) => @may_send(to, sent))

    // Nobody answers for an ad that's gone, and after a whole lifetime this one must be.
    if now - @backlogs[ad].first_sent_at > @backlogs[ad].lifetime {
      @advance(ad, now, edit out)
    } else {
      @backlogs[ad].send(@servers, now, edit out)
    }
  }
}

// An ad with an unanswered offer has to stay, because the shard may have taken it.
pub fn Front.turn_away_expired(edit self, now: Moment, edit out: Outbox) {
  claim every ad: AdId {
    @slot(ad) == (old self).slot(ad) or @has_turned_away(old self, ad, now)
  }

  claim identical(@searches, old @searches) and out.messages == old out.messages
  claim every event in out.events {
    (old out.events).has(event)
      or (event is :turned_away(ad) and @has_turned_away(old self, ad, now))
  }

  if @policy.disk is none { return }
  for ad in @line.call_expired(now) {
    if not (@posts[ad] is :live(waiting) and waiting.is_expired(now)) { continue }
    @posts.swap_remove(ad)
    @line.leave(ad)
    @drop_changes(ad)
    out.note(:turned_away(ad))
  }
}

fn Front.hold_changes(edit self, ad: AdId) {
  edit held = @held_changes.get_or_insert(ad, [])
  if @backlogs.swap_remove(ad) is some(backlog) { held.extend(backlog.changes) }
}

// They go out with the next retry.
fn Front.release_changes(edit self, ad: Ad, now: Moment) {
  if @held_changes.swap_remove(ad.id) is some(changes) and not changes.is_empty() {
    @backlogs[ad.id] = Backlog { changes, lifetime: ad.lifetime, first_sent_at: now, retry_at: now }
  }
}

fn Front.drop_changes(edit self, ad: AdId) {
  @backlogs.swap_remove(ad)
  @held_changes.swap_remove(ad)
  @turned_away.add(ad)
}

fn Front.offer(edit self, ad: AdId, now: Moment, edit out: Outbox) {
  edit slot = @posts[ad]
  if slot is :live(_) and @router.next_target(inbox, except: @line.silent) is some(target) {
    slot = slot.after(:move_to(target), is_open: false, now)
  }

  out.remind(inbox, ad, slot)
}

fn Front.receive_transfer(edit self, transfer: Transfer, now: Moment, edit out: Outbox) {
  require transfer.to == inbox

  @line.hear_from(transfer.from.host)
  if transfer.signal is :refused { @router.avoid(transfer.from) }
  before = @slot(transfer.ad)
  after = before.after(:signal(transfer.from, transfer.signal), is_open: false, now)
  if after.holds_ad() { @posts[transfer.ad] = after } else { @posts.swap_remove(transfer.ad) }
  out.reply(transfer, after)

  match (before, after) {
    (:leaving(ad, _), :moved) => {
      @line.leave(ad.id)
      @release_changes(ad, now)
    }
    (:leaving(ad, _), :live(_)) => {
      for waiting in @line.note_refusal(ad, transfer.lacks_room, @posts) {
        @hold_changes(waiting.id)
      }
    }
    else => {}
  }
}

fn Front.advance(edit self, ad: AdId, now: Moment, edit out: Outbox) {
  edit backlog = @backlogs[ad]
  backlog.changes.remove(0)
  if backlog.changes.is_empty() {
    @backlogs.swap_remove(ad)
  } else {
    backlog.first_sent_at = now
    backlog.send(@servers, now, edit out)
  }
}

fn Backlog.send(edit self, servers: [NodeId], now: Moment, edit out: Outbox) {
  for server in servers { out.send(server, :change(@changes[0])) }
  @retry_at = now + min(now - @first_sent_at, max_retry_gap)
}

fn Front.ask(self, id: SearchId, edit out: Outbox) {
  for (server, request) in @searches[id].requests() {
    out.send(server, :search_request(id, request))
  }
}

fn Front.receive_reply(edit self, id: SearchId, server: NodeId, reply: Reply, edit out: Outbox) {
  edit search = @searches.get(id) else return
  match search.hear(server, reply) {
    :waiting => {}
    :next_round => @ask(id, edit out)
    :finished => {
      out.note(:search_finished(id, search.results()))
      @searches.swap_remove(id)
    }
  }
}
