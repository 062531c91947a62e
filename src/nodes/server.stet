// The rules that a server follows when a message arrives or one of its two timers fires.
import ./ads { Ad, AdId, Change }
import ./handoff { Input }
import ./ids { NodeId, ShardId, front_end }
import ./messages { Message, Outbox, Transfer }
import ./plan { Plan, Router }
import ./planner { Load, Opening, Planner, Policy, planning_server }
import ./search { Departures, Reply, Request }
import ./shard { MoveReason }
import ./store { Store }

pub type Server {
  id: NodeId,
  policy: Policy,
  planner: Planner?,
  pub readonly store: Store = Store(),
  filled: Int = 0,  // ads taken in this period, even by shards that have since been dropped
  router: Router = Router(),
  departures: Departures = Departures(),
  recent_writes: List<Moment> = [],
}

pub fn Server.new(id: NodeId, policy: Policy, now: Moment, edit out: Outbox) -> Server {
  var server = Server { id, policy, planner: none }
  if id == planning_server {
    server.planner = Planner(policy, now)
    out.note(:period_opened(Opening {
      plan: policy.first_plan(),
      cause: :start,
      ads_per_day: none,
    }))
  }

  server.follow(policy.first_plan(), now, edit out)
  server
}

// Loses everything that's kept only in memory.
pub fn Server.crash(edit self) {
  @router = Router()
  @recent_writes.clear()
  @departures.crash()
  if edit @planner is some(planner) { planner.crash() }
}

pub fn Server.receive(edit self, message: Message, now: Moment, edit out: Outbox) {
  match message {
    :transfer(transfer) => @receive_transfer(transfer, now, edit out)
    :change(change) => @receive_change(change, now, edit out)
    :plan(plan) => @follow(plan, now, edit out)
    :load(load) => @receive_load(load, now, edit out)
    :search_request(search, request) => {
      out.send(front_end, :search_reply(search, @id, @answer(request, now)))
    }
    :confirmed(_) | :search_reply(_, _, _) => panic("only the front end is sent these")
  }
}

// The frequent timer, which repeats whatever hasn't been answered.
pub fn Server.retry(self, edit out: Outbox) {
  for id, shard in @store.shards {
    for ad in shard.transfers { out.remind(id, ad, shard.slot(ad)) }
  }
}

// The slow timer, which expires and moves ads, drops finished shards and reports the load.
pub fn Server.sweep(edit self, now: Moment, edit out: Outbox) {
  for id in @store.shards.keys() {
    for ad in @store.shards[id].ads(ad => ad.is_expired(now)) {
      @apply(id, ad.id, :expire, now, edit out)
    }

    @start_moves(id, now, edit out)
    if @store.drop_if_finished(id) is some(shard) { out.note(:shard_dropped(id, shard.kilobytes)) }
  }

  @departures.trim(now)
  @report_load(now, edit out)
  @announce_plan(edit out)
}

fn Server.start_moves(edit self, id: ShardId, now: Moment, edit out: Outbox) {
  shard = @store.shards[id]
  due = shard.ads(ad => shard.move_reason(ad) is not none and not shard.transfers.has(ad.id))
  for ad in due {
    target = @router.next_target(id) else return
    @apply(id, ad.id, :move_to(target), now, edit out)
    out.remind(id, ad.id, @store.slot(id, ad.id))
  }
}

fn Server.receive_transfer(edit self, transfer: Transfer, now: Moment, edit out: Outbox) {
  // The offer has overtaken its plan. A refusal has to be final, so wait for the sender to retry.
  if transfer.to.period > @store.period { return }

  if transfer.signal is :refused { @router.avoid(transfer.from) }
  @apply(transfer.to, transfer.ad, :signal(transfer.from, transfer.signal), now, edit out)
  out.reply(transfer, @store.slot(transfer.to, transfer.ad))
}

// There's no directory of ads, so every shard is asked, and the one where the ad is live acts.
fn Server.receive_change(edit self, change: Change, now: Moment, edit out: Outbox) {
  for id in @store.shards.keys() {
    @apply(id, change.ad, :change(change), now, edit out)
    if @store.slot(id, change.ad).confirms(change) { out.send(front_end, :confirmed(change)) }
  }
}

// Every change to a slot goes through here, so that none escapes the bookkeeping.
fn Server.apply(edit self, id: ShardId, ad: AdId, input: Input, now: Moment, edit out: Outbox) {
  before = @store.slot(id, ad)
  @store.apply(id, ad, input, now)
  after = @store.slot(id, ad)
  match (before, after, input) {
    (:vacant, :arriving(stored, source), _) => {
      @filled += 1
      @recent_writes.push(now)
      out.note(:stored(id, source, stored))
      if not @store.shards[id].is_open() {
        out.note(:shard_sealed(id))
        @report_load(now, edit out)
      }
    }
    (:arriving(_, _), :live(_), _) => out.note(:arrived(id, ad))
    (:live(_), _, :change(change)) if after != before => {
      @recent_writes.push(now)
      out.note(:changed(change))
    }
    (:live(moving), :leaving(_, _), _) => out.note(:move_started(id, ad, @move_reason(id, moving)))
    (:leaving(_, _), :live(_), _) => out.note(:move_refused(id, ad))
    (:leaving(moved, _), :moved, _) => {
      @departures.add(moved, now)
      out.note(:move_finished(id, ad, @move_reason(id, moved)))
    }
    else => {}
  }
}

fn Server.move_reason(self, id: ShardId, ad: Ad) -> MoveReason {
  @store.shards[id].move_reason(ad)
    else panic("a sealed shard only gets thinner, so a reason lasts")
}

fn Server.follow(edit self, plan: Plan, now: Moment, edit out: Outbox) {
  @router.learn(plan)
  if plan.period <= @store.period { return }

  for id in @store.shards.keys() {
    if not @store.shards[id].is_open() { continue }
    @store.seal(id, now)
    out.note(:shard_sealed(id))
  }

  @filled = 0
  hosted = plan.shards().filter(id => id.host == @id)
  @store.begin_period(plan.period, hosted, @policy.capacity, @policy.threshold)
  for id in hosted { out.note(:shard_opened(id)) }
}

fn Server.report_load(edit self, now: Moment, edit out: Outbox) {
  @recent_writes.retain(written_at => now - written_at < 24h)
  load = Load {
    server: @id,
    measured_at: now,
    period: @store.period,
    filled: @filled,
    writes: @recent_writes.size,
  }

  out.send(planning_server, :load(load))
}

fn Server.receive_load(edit self, load: Load, now: Moment, edit out: Outbox) {
  edit planner = @planner else panic("only the planning server is sent loads")
  opening = planner.hear(load, now) else return
  out.note(:period_opened(opening))
  @announce_plan(edit out)
}

fn Server.announce_plan(self, edit out: Outbox) {
  planner = @planner else return
  for node in front_end..=@policy.servers { out.send(node, :plan(planner.plan)) }
}

fn Server.answer(self, request: Request, now: Moment) -> Reply {
  :scan(round, query, since) = request else return :marked(@departures.mark)
  var found = @departures.since(since, query) else return :forgotten(round, @departures.mark)
  for _, shard in @store.shards { found.append(shard.ads(ad => query.matches(ad, now))) }
  :found(round, found)
}
