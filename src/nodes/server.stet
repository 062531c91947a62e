// The rules that a server follows when a message arrives, or when one of its two timers fires. The
// claims on its public methods hold it to the steps that custody.stet allows.
import ./ads { Ad, AdId, Change, Query }
import ./handoff { Input, Slot }
import ./ids { Arrival, NodeId, ShardId, arrival_from, front_end }
import ./messages { Message, Outbox, SearchId, Transfer }
import ./plan { Plan, Router }
import ./planner { Load, Opening, Planner, Policy, planning_server }
import ./search { Departure, Departures, Mark, Reply, Request, Scan, has_match }
import ./shard { MoveReason }
import ./store { Store }
import ./stragglers { Stragglers }

pub type Server {
  id: NodeId,
  policy: Policy,
  planner: Planner?,
  pub readonly store: Store,
  filled: Int = 0,  // ads taken in this period, even by shards that have since been dropped
  open_shards: Set<ShardId> = Set(),  // so that a report needn't go through the sealed ones
  router: Router = Router(),
  departures: Departures = Departures(),
  stragglers: Stragglers = Stragglers(),
  recent_writes: List<Moment> = [],  // on disk, so that a crash doesn't make it look idle
}
  claim every id, _ in @store.shards { id.host == @id }

  // Every shard is held to the threshold that the server was started with.
  claim every _, shard in @store.shards { shard.threshold == @policy.threshold }
  claim every method { @policy == old @policy }
  claim @store.disk == @policy.disk

  // A shard that's sealed or dropped never opens again.
  claim every method {
    @id == old @id and every id: ShardId { not (old @store).is_closed(id) or @store.is_closed(id) }
  }

  // Nor does one that has refused new ads ever take another.
  claim every method {
    every id: ShardId {
      not (old @store).is_closed_to(id, :new) or @store.is_closed_to(id, :new)
    }
  }

  claim every method except [receive, respond, receive_transfer, apply] {
    @departures.history == old @departures.history
  }

  // Only a sweep forgets an ad that left, so no crash makes a search start again.
  claim every method except [sweep] { @departures.forgotten() == (old @departures).forgotten() }

pub fn Server.new(id: NodeId, policy: Policy, now: Moment, edit out: Outbox) -> Server {
  claim result.id == id
    and result.policy == policy
    and every shard: ShardId, ad: AdId { result.store.slot(shard, ad) is :vacant }
  claim result.departures.history.is_empty()
  claim out.gained_only(old out, (_, sent) => sent.is_routine())

  var server = Server { id, policy, planner: none, store: Store(policy.disk) }
  if id == planning_server {
    server.planner = Planner(policy, now)
    out.note(:period_opened(Opening {
      plan: policy.first_plan(),
      cause: :start,
      ads_per_day: none,
    }))
  }

  server.follow(policy.first_plan(), now, edit out)
  server
}

// Loses everything that's kept only in memory.
pub fn Server.crash(edit self) {
  claim identical(@store, old @store)

  @router = Router()
  @departures.crash()
  if edit @planner is some(planner) { planner.crash() }
}

// A slot as a message leaves it. Nothing but a signal or a change touches one.
spec fn slot_after(store: Store, id: ShardId, ad: AdId, message: Message, now: Moment) -> Slot {
  match message {
    :transfer(heard) if heard.to == id and heard.ad == ad and id.period <= store.period =>
      store.slot_after(id, ad, :signal(heard.from, heard.signal), now)
    :change(change) if change.ad == ad => store.slot_after(id, ad, :change(change), now)
    else => store.slot(id, ad)
  }
}

// A sweep may expire an ad, start to move it, or drop a closed shard's slot that holds none.
spec fn is_swept(before: Slot, after: Slot, is_closed: Bool, now: Moment) -> Bool {
  expired = before.after(:expire, false, now)
  after == before
    or after == expired
    or (after is :leaving(_, target) and after == before.after(:move_to(target), false, now))
    or (after is :vacant and is_closed and not expired.holds_ad())
}

spec fn is_all_swept(before: Store, after: Store, now: Moment) -> Bool {
  every id: ShardId, ad: AdId {
    is_swept(before.slot(id, ad), after.slot(id, ad), after.is_closed(id), now)
  }
}

spec fn is_routine_or_reminder(store: Store, to: NodeId, message: Message) -> Bool {
  message.is_routine()
    or (message is :transfer(sent) and sent.is_reminder(to, store.slot(sent.from, sent.ad)))
}

// The departure that's owed when a slot changes.
spec fn departed(before: Slot, after: Slot, now: Moment) -> [Departure] {
  if before is :leaving(ad, _) and after is :moved { [Departure { ad, left_at: now }] } else { [] }
}

spec fn Server.has_seen(self, ad: Ad, query: Query, since: Mark, now: Moment) -> Bool {
  has_match(@departures.after(since), query, ad) or (@store.holds(ad) and query.matches(ad, now))
}

spec fn Server.is_true_answer(self, request: Request, reply: Reply, now: Moment) -> Bool {
  match (request, reply) {
    (:mark, :marked(mark)) => mark == @departures.history.size
    (:scan(scan), :crashed(round)) => round == scan.round and not scan.may_read_disk
    (:scan(scan), :forgotten(round, mark)) => round == scan.round
      and mark == @departures.history.size
      and scan.since < @departures.forgotten()
    (:scan(scan), :found(round, ads)) => {
      round == scan.round
        and every ad: Ad { ads.has(ad) == @has_seen(ad, scan.query, scan.since, now) }
    }
    else => false
  }
}

// What it may send in response to a message. `self` is the server as the message found it.
spec fn Server.may_respond(self, message: Message, to: NodeId, sent: Message, now: Moment) -> Bool {
  match message {
    :transfer(heard) => sent.is_routine()
      or (heard.to.host == @id
        and heard.to.period <= @store.period
        and sent is :transfer(reply)
        and reply.is_reply(to, heard, slot_after(@store, heard.to, heard.ad, message, now)))
    :search_request(asked, request) => sent is :search_reply(search, server, reply)
      and (search, server) == (asked, @id)
      and @is_true_answer(request, reply, now)
    else => sent.is_routine()
  }
}

// A shard that refuses an ad has closed to its sender, even if it was only for lack of room.
spec fn is_closed_if_refused(store: Store, message: Message) -> Bool {
  if message is :transfer(heard)
      and heard.signal is :offer(_)
      and heard.to.period <= store.period
      and store.slot(heard.to, heard.ad) is :vacant {
    store.is_closed_to(heard.to, arrival_from(heard.from))
  } else {
    true
  }
}

// Each ad that leaves is recorded, and nothing else is.
spec fn departed_by(message: Message, before: Store, after: Store, now: Moment) -> [Departure] {
  :transfer(heard) = message else return []
  departed(before.slot(heard.to, heard.ad), after.slot(heard.to, heard.ad), now)
}

// Any message may let a straggler move, since a refusal leaves other shards to try, a plan brings
// new ones, and a move or a sale ends the turn of the one ahead.
pub fn Server.receive(edit self, message: Message, now: Moment, edit out: Outbox) {
  // These say of its two steps together what their own claims say of each.
  claim every id: ShardId, ad: AdId {
    responded = slot_after(old @store, id, ad, message, now)
    is_swept(responded, @store.slot(id, ad), @store.is_closed(id), now)
  }

  claim out.gained_only(old out, (to, sent) => {
    (old self).may_respond(message, to, sent, now) or is_routine_or_reminder(@store, to, sent)
  })

  claim is_closed_if_refused(@store, message)
  claim @departures.history
    == old @departures.history + departed_by(message, old @store, @store, now)

  @respond(message, now, edit out)
  @move_straggler(now, edit out)
}

fn Server.respond(edit self, message: Message, now: Moment, edit out: Outbox) {
  claim every id: ShardId, ad: AdId {
    @store.slot(id, ad) == slot_after(old @store, id, ad, message, now)
  }

  claim out.gained_only(old out, (to, sent) => (old self).may_respond(message, to, sent, now))
  claim is_closed_if_refused(@store, message)
  claim @departures.history
    == old @departures.history + departed_by(message, old @store, @store, now)

  match message {
    :transfer(transfer) => @receive_transfer(transfer, now, edit out)
    :change(change) => @receive_change(change, now, edit out)
    :plan(plan) => @follow(plan, now, edit out)
    :load(load) => @receive_load(load, now, edit out)
    :search_request(search, request) => {
      reply = @answer(request, now)
      if request is :scan(scan) and reply is :found(_, _) {
        @note_reads(search, scan.query, edit out)
      }

      out.send(front_end, :search_reply(search, @id, reply))
    }
    :confirmed(_) | :search_reply(_, _, _) => panic("only the front end is sent these")
  }
}

// The frequent timer, which repeats whatever hasn't been answered.
pub fn Server.retry(self, edit out: Outbox) {
  claim out.gained_only(old out, (to, sent) => is_routine_or_reminder(@store, to, sent))

  for id, shard in @store.shards {
    for ad in shard.transfers { out.remind(id, ad, shard.slot(ad)) }
  }
}

// The slow timer, which expires and moves ads, drops finished shards and reports the load.
pub fn Server.sweep(edit self, now: Moment, edit out: Outbox) {
  claim is_all_swept(old @store, @store, now)
  claim out.gained_only(old out, (to, sent) => is_routine_or_reminder(@store, to, sent))
  claim every at in (old @departures).forgotten()..@departures.forgotten() {
    now - @departures.history[at].left_at > 24h
  }

  for id in @store.shards.keys() {
    invariant is_all_swept(old @store, @store, now)
    invariant every shard, _ in @store.shards { shard.host == @id }
    invariant out.gained_only(old out, (to, sent) => is_routine_or_reminder(@store, to, sent))

    @expire_ads(id, now, edit out)
    @start_moves(id, now, edit out)
    if @store.shards[id].is_spent() {
      @store.seal(id, now)
      @note_seal(id, edit out)
    }

    if @store.drop_if_finished(id) is some(shard) { out.note(:shard_dropped(id, shard.kilobytes)) }
  }

  @departures.trim(now)
  @stragglers.retain((id, ad) => @store.slot(id, ad).holds_ad())
  @report_load(now, edit out)
  @announce_plan(edit out)
}

fn Server.expire_ads(edit self, id: ShardId, now: Moment, edit out: Outbox) {
  claim is_all_swept(old @store, @store, now)
  claim out.gained_only(old out, (_, sent) => sent.is_routine())

  for ad in @store.shards[id].ads(ad => ad.is_expired(now)) {
    invariant is_all_swept(old @store, @store, now)
    invariant @departures.history == old @departures.history
    invariant out.gained_only(old out, (_, sent) => sent.is_routine())

    @apply(id, ad.id, :expire, now, edit out)
  }
}

fn Server.start_moves(edit self, id: ShardId, now: Moment, edit out: Outbox) {
  claim is_all_swept(old @store, @store, now)
  claim out.gained_only(old out, (to, sent) => is_routine_or_reminder(@store, to, sent))

  if not @router.is_past(id) { return }
  shard = @store.shards[id]
  due = shard.ads(ad => shard.move_reason(ad) is not none and not shard.transfers.has(ad.id))
  for ad in due {
    invariant is_all_swept(old @store, @store, now)
    invariant out.gained_only(old out, (to, sent) => is_routine_or_reminder(@store, to, sent))

    @stragglers.note_due(id, ad.id)
    @start_move(id, ad.id, now, edit out)
  }
}

// Offers the first straggler again, unless its last offer is unanswered.
fn Server.move_straggler(edit self, now: Moment, edit out: Outbox) {
  claim is_all_swept(old @store, @store, now)
  claim out.gained_only(old out, (to, sent) => is_routine_or_reminder(@store, to, sent))

  (id, ad) = @stragglers.first((shard, held) => @store.slot(shard, held).holds_ad()) else return
  if @store.slot(id, ad) is :live(_) { @start_move(id, ad, now, edit out) }
}

fn Server.start_move(edit self, id: ShardId, ad: AdId, now: Moment, edit out: Outbox) {
  target = @router.next_target(id) else return
  @apply(id, ad, :move_to(target), now, edit out)
  out.remind(id, ad, @store.slot(id, ad))
}

fn Server.receive_transfer(edit self, transfer: Transfer, now: Moment, edit out: Outbox) {
  // It would refuse on behalf of a shard that it knows nothing about.
  require transfer.to.host == @id

  // The offer has overtaken its plan. A refusal has to be final, so wait for the sender to retry.
  if transfer.to.period > @store.period { return }

  if transfer.signal is :refused { @router.avoid(transfer.from) }
  before = @store.intake(transfer.to)
  @apply(transfer.to, transfer.ad, :signal(transfer.from, transfer.signal), now, edit out)
  after = @store.intake(transfer.to)
  if before.shard is not :no_ads and after.shard is :no_ads { @note_seal(transfer.to, edit out) }

  // The planner may have to open another period, and ads shouldn't wait an hour for that.
  if after != before { @report_load(now, edit out) }
  out.reply(transfer, @store.slot(transfer.to, transfer.ad), @store.is_full_for(transfer.to))
}

fn Server.note_seal(edit self, id: ShardId, edit out: Outbox) {
  @open_shards.swap_remove(id)
  out.note(:shard_sealed(id))
}

// Every server is sent each change, and only the shard where the ad is live acts on it.
fn Server.receive_change(edit self, change: Change, now: Moment, edit out: Outbox) {
  claim every id: ShardId, ad: AdId {
    @store.slot(id, ad) == slot_after(old @store, id, ad, :change(change), now)
  }

  claim out.gained_only(old out, (_, sent) => sent.is_routine())

  // Shards that never took the ad cost it nothing, however many there are.
  claim before Server.apply(_, id, ad, _, _, _) { (old @store).slot(id, ad) is not :vacant }

  ids = @store.takers(change.ad)
  for done, id in ids {
    invariant every shard: ShardId, ad: AdId {
      @store.slot(shard, ad)
        == if ids[..done].has(shard) {
          slot_after(old @store, shard, ad, :change(change), now)
        } else {
          (old @store).slot(shard, ad)
        }
    }

    @apply(id, change.ad, :change(change), now, edit out)
    if @store.slot(id, change.ad).confirms(change) { out.send(front_end, :confirmed(change)) }
  }
}

// Every change to a slot goes through here, so that none escapes the bookkeeping.
fn Server.apply(edit self, id: ShardId, ad: AdId, input: Input, now: Moment, edit out: Outbox) {
  spec was = old @store
  claim @store.slot(id, ad) == was.slot_after(id, ad, input, now)
    or (input is :move_to(_) and @store.slot(id, ad) == was.slot(id, ad))
  claim every shard: ShardId, other: AdId {
    (shard == id and other == ad) or @store.slot(shard, other) == was.slot(shard, other)
  }

  claim if input is :signal(_, :offer(_)) and @store.slot(id, ad) is :vacant {
    @store.is_closed_to(id, input.arrival())
  }

  claim @store.period == was.period
  claim @departures.history
    == old @departures.history + departed(was.slot(id, ad), @store.slot(id, ad), now)
  claim out.gained_only(old out, (_, sent) => sent.is_routine())

  before = @store.slot(id, ad)
  @store.apply(id, ad, input, now)
  after = @store.slot(id, ad)
  match (before, after, input) {
    (:vacant, :arriving(stored, source), _) => {
      @filled += 1
      @recent_writes.push(now)
      out.note(:stored(id, source, stored))
    }
    (:arriving(_, _), :live(_), _) => out.note(:arrived(id, ad))
    (:live(_), _, :change(change)) if after != before => {
      @recent_writes.push(now)
      out.note(:changed(change))
    }
    (:live(moving), :leaving(_, _), _) => out.note(:move_started(id, ad, @move_reason(id, moving)))
    (:leaving(_, _), :live(_), _) => out.note(:move_refused(id, ad))
    (:leaving(moved, _), :moved, _) => {
      @departures.add(moved, now)
      out.note(:move_finished(id, ad, @move_reason(id, moved)))
    }
    else => {}
  }
}

fn Server.move_reason(self, id: ShardId, ad: Ad) -> MoveReason {
  @store.shards[id].move_reason(ad)
    else panic("a sealed shard only gets thinner, so a reason lasts")
}

fn Server.follow(edit self, plan: Plan, now: Moment, edit out: Outbox) {
  claim every id: ShardId, ad: AdId { @store.slot(id, ad) == (old @store).slot(id, ad) }
  claim out.messages == old out.messages

  @router.learn(plan, :shuffled(@id, now))
  if plan.period <= @store.period { return }

  for id in @store.shards.keys() {
    if not @store.shards[id].is_open() { continue }
    @store.seal(id, now)
    @note_seal(id, edit out)
  }

  @filled = 0
  hosted = plan.shards().filter(id => id.host == @id)
  @store.begin_period(plan.period, hosted, @policy.capacity, @policy.threshold)
  @open_shards = Set.of(hosted)
  for id in hosted { out.note(:shard_opened(id)) }
}

fn Server.report_load(edit self, now: Moment, edit out: Outbox) {
  @recent_writes.retain(written_at => now - written_at < 24h)
  load = Load {
    server: @id,
    measured_at: now,
    period: @store.period,
    filled: @filled,
    writes: @recent_writes.size,
    kilobytes: @store.kilobytes,
    takes_new: @takes(:new),
    takes_moved: @takes(:moved),
  }

  out.send(planning_server, :load(load))
}

fn Server.takes(self, arrival: Arrival) -> Bool {
  @store.has_room(arrival) and @open_shards.any(id => @store.shards[id].takes(arrival))
}

fn Server.receive_load(edit self, load: Load, now: Moment, edit out: Outbox) {
  edit planner = @planner else panic("only the planning server is sent loads")
  opening = planner.hear(load, now) else return
  out.note(:period_opened(opening))
  @announce_plan(edit out)
}

fn Server.announce_plan(self, edit out: Outbox) {
  claim out.gained_only(old out, (_, sent) => sent.is_routine())

  planner = @planner else return
  for node in front_end..=@policy.servers { out.send(node, :plan(planner.plan)) }
}

fn Server.answer(self, request: Request, now: Moment) -> Reply {
  claim @is_true_answer(request, result, now)

  match request {
    :mark => :marked(@departures.mark)
    :scan(scan) => @answer_scan(scan, now)
  }
}

fn Server.answer_scan(self, scan: Scan, now: Moment) -> Reply {
  if @departures.needs_disk(scan.since) and not scan.may_read_disk { return :crashed(scan.round) }
  departed =
    @departures.since(scan.since, scan.query) else return :forgotten(scan.round, @departures.mark)
  :found(scan.round, departed + @store.matching(scan.query, now))
}

fn Server.note_reads(self, search: SearchId, query: Query, edit out: Outbox) {
  if query.cutoff is none { return }
  skipped = @store.shards.count((_, shard) => shard.is_skipped_by(query))
  out.note(:shards_read(search, @id, @store.shards.size - skipped, skipped))
}
