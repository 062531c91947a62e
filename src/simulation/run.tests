import /src/nodes/ads { Action, Ad, AdId }
import /src/nodes/disk { Disk }
import /src/nodes/ids { NodeId, ShardId }
import /src/nodes/messages { Event }
import /src/nodes/planner { Cause, Opening }
import /src/nodes/shard { Percent }
import ./audit { Violation }
import ./cluster { Happening }
import ./samples { Few, Sizes, calm_season, log_of, stormy }

test "in a storm no rule breaks, and afterward all the space comes back" {
  set_time_limit(120s)
  outcome = Setup { ..stormy, seed: each(0..20), quiet_days: 6 }.run()
  history = outcome.history
  expect outcome.audit.violations == []
  expect history.posting_waits.size == outcome.submitted_ads
  expect history.space.reclaimed == history.space.written
  expect history.searches.all(
    (_, log) => log.answer is not none or outcome.cluster.now - log.started_at < 24h
  )

  // The run has to have tried what it's meant to.
  expect history.edits > 0 and history.sales > 0 and outcome.cluster.crashes > 0
  expect history.shards.any((_, life) => life.gathered > 0)
  expect history.shards.any((_, life) => life.renewed > 0)
}

test "no rule breaks in any cluster on any network" (
  seed: Int,
  servers: Few,
  capacity: Few,
  threshold: Percent,
  lost: Percent,
  repeated: Percent,
  late: Percent,
) {
  set_time_limit(120s)
  setup = Setup {
    ..stormy,
    seed,
    policy: Policy { servers, capacity, threshold, period_length: 3h },
    demand: Demand { ..stormy.demand, days: 1, ad_lifetime: 6h, searches_per_day: 10 },
    faults: Faults { lost, repeated, late, max_delay: 8h },
  }

  expect setup.run().audit.violations == []
}

fn by_kind(actions: [Action]) -> List<Int> {
  [
    actions.count(action => action is :reprice(_)),
    actions.count(action => action is :renew),
    actions.count(action => action is :sell),
  ]
}

test "every change that a seller asked for is counted once, on any network" (
  seed: Int,
  has_quiet_day: Bool,
  lost: Percent,
  late: Percent,
) {
  set_time_limit(120s)
  setup = Setup {
    ..stormy,
    seed,
    demand: Demand {
      ..stormy.demand,
      days: 1,
      ads_per_day: 10,
      ad_lifetime: 6h,
      searches_per_day: 0,
    },
    faults: Faults { ..stormy.faults, lost, late },
    quiet_days: if has_quiet_day { 1 } else { 0 },
  }

  script = setup.workload().day(0)
  asked = script.filter_map(entry => if entry.1 is :command(:change(_, _, action)) {
    action
  } else {
    none
  })

  outcome = setup.run()
  done = [outcome.history.edits, outcome.history.renewals, outcome.history.sales]
  unmet = by_kind(outcome.unmet.lapsed + outcome.unmet.pending)
  expect List.filled_by(3, kind => done[kind] + unmet[kind]) == by_kind(asked)
}

test "with no threshold, nothing is gathered and shards last longer" {
  longest_lives = [0, 60].map(threshold => {
    policy = Policy { ..stormy.policy, threshold }
    lives = Setup { ..stormy, policy, quiet_days: 6 }.run().history.shards.values()
    expect lives.any(life => life.gathered > 0) == (threshold > 0)
    lives.filter_map(life => life.lifetime()).max() else panic("some shard was dropped")
  })

  expect longest_lives[0] > longest_lives[1]
}

// With tiny shards, posts once stalled until the period had aged.
test "on a perfect network, where nothing excuses a wait, every seller is served" {
  set_time_limit(120s)
  setup = Setup {
    ..stormy,
    seed: each(0..3),
    policy: Policy { ..stormy.policy, capacity: each(1, 8), period_length: 168h },
    demand: Demand { ..stormy.demand, searches_per_day: 2, crashes: 0 },
    faults: Faults { ..stormy.faults, lost: 0, late: 0 },
    quiet_days: 1,
  }

  outcome = setup.run()
  expect outcome.audit.violations == []
  expect outcome.history.posting_waits.size == outcome.submitted_ads
}

// In this long with no outage, the planner hears from every server.
const report_round = 1h + 1s

data Period {
  number: Int,
  shards: Int,
  opened_at: Moment,
  stored_at: List<Moment> = [],  // for each ad that its shards took
}

// The rules in README.md and NOTES.md, worked out the slow way.
fn shards_for(ads: Int, minutes: Int, policy: Policy, previous: Int) -> Int {
  expected = ads * (policy.period_length / 1m) / minutes
  var shards = 1
  while shards < 4 * previous and 4 * shards * policy.capacity < 5 * expected { shards += 1 }
  shards
}

// The planner has to have counted every ad that came before `heard_until`, and none that never
// came.
fn Period.check_end(self, next: Opening, policy: Policy, heard_until: Moment, now: Moment) {
  least = @stored_at.count(at => at < heard_until)
  most = @stored_at.size
  minutes = max((now - @opened_at) / 1m, 1)
  rate = next.ads_per_day else panic("only the first period has no traffic to go by")
  expect least * 1440 / minutes <= rate <= most * 1440 / minutes
  expect shards_for(least, minutes, policy, @shards) <= next.plan.hosts.size
  expect next.plan.hosts.size <= shards_for(most, minutes, policy, @shards)

  // It ended no sooner than it should have, and wasn't left to overfill.
  room = @shards * policy.capacity
  expect if next.cause is :filled {
    5 * most >= 4 * room
  } else {
    now - @opened_at >= policy.period_length
  }

  expect 5 * least < 4 * room
}

// Returns why each period ended.
fn check_periods(setup: Setup) -> List<Cause> {
  var period = Period { number: 1, shards: setup.policy.servers, opened_at: Moment.epoch() }
  var calm_since = Moment.epoch(), heard_until = Moment.epoch(), causes = List<Cause>()
  for (now, happening) in log_of(setup) {
    if now - calm_since >= report_round { heard_until = now - report_round }
    match happening {
      :outage(_, until) => calm_since = max(calm_since, until)
      :planning_held_up => calm_since = max(calm_since, now)
      :told(:stored(shard, _, _)) if shard.period == period.number => period.stored_at.push(now)
      :told(:period_opened(next)) if next.cause is not :start => {
        period.check_end(next, setup.policy, heard_until, now)
        period = Period { number: next.plan.period, shards: next.plan.hosts.size, opened_at: now }
        causes.push(next.cause)
      }
      else => {}
    }
  }

  causes
}

test "each period is sized from the traffic that really came, through crashes and lost reports" {
  set_time_limit(120s)
  trouble = each(0, 5)
  causes = check_periods(Setup {
    ..stormy,
    seed: each(0..4),
    policy: Policy { ..stormy.policy, capacity: each(1, 8) },
    demand: Demand { ..stormy.demand, searches_per_day: 0, crashes: each(0, 100) },
    faults: Faults { ..stormy.faults, lost: trouble, late: trouble },
    quiet_days: 2,
  })

  expect causes.has(:filled) and causes.has(:aged)
}

// What each server really did in a run.
data Activity {
  writes: List<(Moment, NodeId)> = [],
  homes: Map<AdId, NodeId> = Map(),
  outages: List<(NodeId, Moment, Moment)> = [],  // from and until
}

fn Activity.new(setup: Setup) -> Activity {
  var workload = setup.workload()
  var activity = Activity {}
  for day in 0..setup.demand.days + setup.quiet_days {
    for (at, stimulus) in workload.day(day) {
      if stimulus is :crash(server, downtime) { activity.outages.push((server, at, at + downtime)) }
    }
  }

  activity
}

fn Activity.writes_between(self, server: NodeId, start: Moment, end: Moment) -> Int {
  @writes.count(((at, host)) => host == server and start < at <= end)
}

// No host may end up busier than a server that has been up all along would be with one more shard.
// The planner's figures are from some time after `heard_until`.
fn Activity.check_hosts(self, next: Opening, servers: Int, heard_until: Moment, now: Moment) {
  hosts = next.plan.hosts
  rate = next.ads_per_day else panic("only the first period has no traffic to go by")
  each_brings = max(rate / hosts.size, 1)
  busiest = Set.of(hosts).map(host => {
    least = @writes_between(host, now - 24h, heard_until - 1ms)
    least + each_brings * (hosts.count(other => other == host) - 1)
  })

  for server in 1..=servers {
    if @outages.any(
      ((down, from, until)) => down == server and from <= now and until > heard_until
    ) {
      continue
    }

    most = @writes_between(server, heard_until - 24h, now)
    expect busiest.all(load => load <= most + each_brings * hosts.count(host => host == server))
  }
}

test "each period goes to the servers that really were quietest, whichever have crashed" {
  set_time_limit(120s)
  setup = Setup {
    ..stormy,
    seed: each(0..12),
    policy: Policy { ..stormy.policy, servers: 5, capacity: each(1, 8), period_length: 6h },
    demand: Demand { ..stormy.demand, ads_per_day: 120, searches_per_day: 0, crashes: 100 },
    faults: Faults { ..stormy.faults, lost: 0, late: 0 },
  }

  var activity = Activity(setup), calm_since = Moment.epoch(), heard_until = Moment.epoch()
  for (now, happening) in log_of(setup) {
    if now - calm_since >= report_round { heard_until = now - report_round }
    match happening {
      :outage(_, until) => calm_since = max(calm_since, until)
      :planning_held_up => calm_since = max(calm_since, now)
      :told(:stored(shard, _, ad)) => {
        activity.homes[ad.id] = shard.host
        activity.writes.push((now, shard.host))
      }
      :told(:changed(change)) => activity.writes.push((now, activity.homes[change.ad]))
      :told(:period_opened(next)) if next.cause is not :start =>
        activity.check_hosts(next, setup.policy.servers, heard_until, now)
      else => {}
    }
  }
}

data Tenancy { ads: Map<AdId, Ad> = Map(), taken: Int = 0, sealed_at: Moment? = none }

// Which shard has each unsold ad, by a run's events.
data Tenancies {
  shards: Map<ShardId, Tenancy> = Map(),
  homes: Map<AdId, ShardId> = Map(),
  sizes: Sizes = Sizes {},
  newest_period: Int = 1,
}

fn Tenancies.observe(edit self, event: Event, now: Moment) {
  @sizes.observe(event)
  match event {
    :period_opened(opening) => @newest_period = opening.plan.period
    :shard_opened(shard) => @shards[shard] = Tenancy {}
    :shard_sealed(shard) => @shards[shard].sealed_at = now
    :shard_dropped(shard, _) => @shards.swap_remove(shard)
    :stored(shard, _, ad) => {
      @shards[shard].ads[ad.id] = ad
      @shards[shard].taken += 1
      @homes[ad.id] = shard
    }
    :move_finished(shard, ad, _) => @shards[shard].ads.swap_remove(ad)
    :changed(change) => {
      edit ads = @shards[@homes[change.ad]].ads
      if change.action is :renew { ads[change.ad].listed_at = now }
      if change.action is :sell { ads.swap_remove(change.ad) }
    }
    else => {}
  }
}

// The live ads that should move, and have a newer period to go to.
fn Tenancies.due(self, threshold: Int, now: Moment) -> List<(ShardId, AdId)> {
  var due = List<(ShardId, AdId)>()
  for shard, tenancy in @shards {
    sealed_at = tenancy.sealed_at else continue
    if shard.period == @newest_period { continue }
    live = tenancy.ads.values().filter(ad => now < ad.listed_at + ad.lifetime)
    is_thin = 100 * live.size < threshold * tenancy.taken
    for ad in live {
      if is_thin or ad.listed_at > sealed_at { due.push((shard, ad.id)) }
    }
  }

  due
}

// Some shard of the newest period is open, on a server with 1 MB free.
fn Tenancies.has_room(self, disk: Disk) -> Bool {
  @shards.any((shard, tenancy) => {
    shard.period == @newest_period
      and tenancy.sealed_at is none
      and 1000 * disk.megabytes - @sizes.on(shard.host) >= 1000
  })
}

// The ads that stayed due for over a day, during which there was room for them at each hour. With
// no disks, nothing excuses them.
fn left_behind(setup: Setup) -> List<(ShardId, AdId)> {
  var tenancies = Tenancies {}, due_since = Map<(ShardId, AdId), Moment>()
  var next_look = Moment.epoch(), left = Set<(ShardId, AdId)>()
  for (now, happening) in log_of(setup) {
    while next_look <= now {
      lacks_room = setup.policy.disk is some(disk) and not tenancies.has_room(disk)
      due = if lacks_room { [] } else { tenancies.due(setup.policy.threshold, next_look) }
      due_since = Map.of(due, each => (each, due_since.get(each) else next_look))
      left.extend(due_since.filter((_, since) => next_look - since > 24h).keys())
      next_look += 1h
    }

    if happening is :told(event) { tenancies.observe(event, now) }
  }

  left.keys()
}

test "on a perfect network, every renewed ad and survivor moves on within a day" {
  set_time_limit(120s)
  setup = Setup {
    ..stormy,
    policy: Policy {
      servers: each(1, 5, 30),
      capacity: each(1, 2, 8, 50),
      threshold: 60,
      period_length: 96h,
    },
    demand: Demand {
      ..stormy.demand,
      days: 8,
      ads_per_day: 60,
      surge: 1,
      ad_lifetime: 48h,
      searches_per_day: 0,
      crashes: 0,
    },
    faults: Faults { ..stormy.faults, lost: 0, late: 0 },
  }

  expect left_behind(setup) == []
}

// Every ad is renewed each day and none is sold, so the disks fill up with ads that keep moving.
const restless = Demand {
  ..calm_season.demand,
  days: 30,
  ads_per_day: 10,
  ad_lifetime: 24h,
  renewals: 100,
  sales: 0,
}

test "a renewed ad isn't left behind on a full server with a shard for each ad" {
  set_time_limit(120s)
  disk = Disk { megabytes: 100, reserve: 10 }
  policy = Policy { ..calm_season.policy, servers: 1, capacity: 1, disk }
  expect left_behind(Setup { ..calm_season, policy, demand: restless }).size == 0
}

// Half of each disk is reserved, so moves have room long after the servers are full.
test "on a perfect network no due ad is left behind, however small the shards and disks" (
  seed: Int,
  servers: Few,
  capacity: Few,
  size: Few,
  threshold: Percent,
) {
  set_time_limit(120s)
  disk = Disk { megabytes: 30 * size / servers, reserve: 50 }
  policy = Policy { servers, capacity, threshold, period_length: 24h, disk }
  demand = Demand { ..restless, days: 4, ads_per_day: 60, ad_lifetime: 8h, searches_per_day: 0 }
  expect left_behind(Setup { ..calm_season, seed, policy, demand }) == []
}

// A run whose front end drops every change to an ad whose id is a multiple of `one_in`.
fn run_ignoring(setup: Setup, one_in: Int) -> (List<(Moment, Happening)>, List<Violation>) {
  var workload = setup.workload(), cluster = setup.cluster()
  var audit = Audit(setup.policy.threshold)
  var log = List<(Moment, Happening)>(), dropped = List<(Moment, Happening)>()
  for day in 0..setup.demand.days + setup.quiet_days {
    for (at, stimulus) in workload.day(day) {
      if stimulus is :command(command) and command is :change(ad, _, _) and ad % one_in == 0 {
        dropped.push((at, :asked(command)))
      } else {
        cluster.schedule(at, stimulus)
      }
    }

    start = cluster.now
    today = cluster.run_for(24h) + dropped.filter(entry => start <= entry.0 < start + 24h)
    for (at, happening) in today.sorted_by(entry => entry.0) {
      audit.observe(happening, at)
      log.push((at, happening))
    }

    _ = audit.take_stock(cluster.now)
  }

  (log, audit.violations)
}

// This is --lost 50 --days 20 --ads 100 --ad-days 5.
test "the audit catches a front end that ignores one ad in 100, while half the messages are lost" {
  set_time_limit(120s)
  setup = Setup {
    seed: 1,
    policy: Policy { servers: 5, capacity: 2000, threshold: 25, period_length: 168h },
    demand: Demand {
      days: 20,
      ads_per_day: 100,
      surge: 3,
      ad_lifetime: 120h,
      edits: 30,
      sales: 40,
      renewals: 20,
      searches_per_day: 24,
      crashes: 3,
    },
    faults: Faults { lost: 50, repeated: 2, late: 2, max_delay: 72h },
    quiet_days: 0,
  }

  (_, violations) = run_ignoring(setup, one_in: 100)
  expect not violations.is_empty()
  expect violations.all(each => each.breach is :ignored and each.ad % 100 == 0)
}

// For three hours from `start`, the ad was live and at rest on a server that was up, and no message
// of its own was held up. What happened to other ads, servers and messages plays no part.
fn Activity.had_clear_way(self, log: [(Moment, Happening)], id: AdId, start: Moment) -> Bool {
  end = start + 3h
  var host: NodeId? = none
  for (at, happening) in log {
    if at > end { break }
    match happening {
      :asked(:post(ad)) if ad.id == id and ad.listed_at + ad.lifetime <= end => return false
      :held_up(ad) if ad == id and at >= start => return false
      :told(:move_started(_, ad, _)) if ad == id => host = none
      :told(:arrived(shard, ad) | :move_refused(shard, ad)) if ad == id and at < start =>
        host = shard.host
      else => {}
    }
  }

  host is some(home)
    and not @outages.any(((down, from, until)) => down == home and from <= end and until >= start)
}

test "the audit catches every ignored change that had nothing in its way, on any network" (
  seed: Int,
  servers: Few,
  crashes: Percent,
  lost: Percent,
  late: Percent,
) {
  set_time_limit(120s)
  setup = Setup {
    ..stormy,
    seed,
    policy: Policy { ..stormy.policy, servers },
    demand: Demand { ..stormy.demand, days: 1, ads_per_day: 10, searches_per_day: 0, crashes },
    faults: Faults { ..stormy.faults, lost, late },
    quiet_days: 1,
  }

  (log, violations) = run_ignoring(setup, one_in: 2)
  expect violations.all(each => each.breach is :ignored and each.ad % 2 == 0)

  activity = Activity(setup)
  for (at, happening) in log {
    :asked(:change(ad, _, _)) = happening else continue
    if ad % 2 == 0 and activity.had_clear_way(log, ad, at) {
      expect violations.any(each => each.ad == ad and each.at <= at + 3h)
    }
  }
}
