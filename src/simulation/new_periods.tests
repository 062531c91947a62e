// Whole runs in which each new period's size and hosts are compared with what really happened.
import /src/nodes/ads { AdId }
import /src/nodes/ids { NodeId }
import /src/nodes/planner { Cause, Opening, Policy }
import ./network { Faults }
import ./run { Setup }
import ./samples { Outages, log_of, stormy }
import ./workload { Demand }

// In this long with no outage, the planner hears from every server.
const report_round = 1h + 1s

data Period {
  number: Int,
  shards: Int,
  opened_at: Moment,
  stored_at: List<Moment> = [],  // for each ad that its shards took
}

// The rules in README.md and NOTES.md, worked out the slow way.
fn shards_for(ads: Int, minutes: Int, policy: Policy, previous: Int) -> Int {
  expected = ads * (policy.period_length / 1m) / minutes
  var shards = 1
  while shards < 4 * previous and 4 * shards * policy.capacity < 5 * expected { shards += 1 }
  shards
}

// The planner has to have counted every ad that came before `heard_until`, and none that never
// came.
fn Period.check_end(self, next: Opening, policy: Policy, heard_until: Moment, now: Moment) {
  least = @stored_at.count(at => at < heard_until)
  most = @stored_at.size
  minutes = max((now - @opened_at) / 1m, 1)
  rate = next.ads_per_day else panic("only the first period has no traffic to go by")
  expect least * 1440 / minutes <= rate <= most * 1440 / minutes
  expect shards_for(least, minutes, policy, @shards) <= next.plan.hosts.size
  expect next.plan.hosts.size <= shards_for(most, minutes, policy, @shards)

  // It ended no sooner than it should have, and wasn't left to overfill.
  room = @shards * policy.capacity
  expect if next.cause is :filled {
    5 * most >= 4 * room
  } else {
    now - @opened_at >= policy.period_length
  }

  expect 5 * least < 4 * room
}

// Returns why each period ended.
fn check_periods(setup: Setup) -> List<Cause> {
  var period = Period { number: 1, shards: setup.policy.servers, opened_at: Moment.epoch() }
  var calm_since = Moment.epoch(), heard_until = Moment.epoch(), causes = List<Cause>()
  for (now, happening) in log_of(setup) {
    if now - calm_since >= report_round { heard_until = now - report_round }
    match happening {
      :outage(_, until) => calm_since = max(calm_since, until)
      :planning_held_up => calm_since = max(calm_since, now)
      :told(:stored(shard, _, _)) if shard.period == period.number => period.stored_at.push(now)
      :told(:period_opened(next)) if next.cause is not :start => {
        period.check_end(next, setup.policy, heard_until, now)
        period = Period { number: next.plan.period, shards: next.plan.hosts.size, opened_at: now }
        causes.push(next.cause)
      }
      else => {}
    }
  }

  causes
}

test "each period is sized from the traffic that really came, through crashes and lost reports" {
  set_time_limit(120s)
  trouble = each(0, 5)
  causes = check_periods(Setup {
    ..stormy,
    seed: each(0..4),
    policy: Policy { ..stormy.policy, capacity: each(1, 8) },
    demand: Demand { ..stormy.demand, searches_per_day: 0, crashes: each(0, 100) },
    faults: Faults { ..stormy.faults, lost: trouble, late: trouble },
    quiet_days: 2,
  })

  expect causes.has(:filled) and causes.has(:aged)
}

// What each server really did in a run.
data Activity {
  outages: Outages,
  writes: List<(Moment, NodeId)> = [],
  homes: Map<AdId, NodeId> = Map(),
}

fn Activity.writes_between(self, server: NodeId, start: Moment, end: Moment) -> Int {
  @writes.count(((at, host)) => host == server and start < at <= end)
}

// No host may end up busier than a server that has been up all along would be with one more shard.
// The planner's figures are from some time after `heard_until`.
fn Activity.check_hosts(self, next: Opening, servers: Int, heard_until: Moment, now: Moment) {
  hosts = next.plan.hosts
  rate = next.ads_per_day else panic("only the first period has no traffic to go by")
  each_brings = max(rate / hosts.size, 1)
  busiest = Set.of(hosts).map(host => {
    least = @writes_between(host, now - 24h, heard_until - 1ms)
    least + each_brings * (hosts.count(other => other == host) - 1)
  })

  for server in 1..=servers {
    if @outages.has(server, heard_until + 1ms, now) { continue }
    most = @writes_between(server, heard_until - 24h, now)
    expect busiest.all(load => load <= most + each_brings * hosts.count(host => host == server))
  }
}

test "each period goes to the servers that really were quietest, whichever have crashed" {
  set_time_limit(120s)
  setup = Setup {
    ..stormy,
    seed: each(0..12),
    policy: Policy { ..stormy.policy, servers: 5, capacity: each(1, 8), period_length: 6h },
    demand: Demand { ..stormy.demand, ads_per_day: 120, searches_per_day: 0, crashes: 100 },
    faults: Faults { ..stormy.faults, lost: 0, late: 0 },
  }

  var activity = Activity { outages: Outages(setup) }
  var calm_since = Moment.epoch(), heard_until = Moment.epoch()
  for (now, happening) in log_of(setup) {
    if now - calm_since >= report_round { heard_until = now - report_round }
    match happening {
      :outage(_, until) => calm_since = max(calm_since, until)
      :planning_held_up => calm_since = max(calm_since, now)
      :told(:stored(shard, _, ad)) => {
        activity.homes[ad.id] = shard.host
        activity.writes.push((now, shard.host))
      }
      :told(:changed(change)) => activity.writes.push((now, activity.homes[change.ad]))
      :told(:period_opened(next)) if next.cause is not :start =>
        activity.check_hosts(next, setup.policy.servers, heard_until, now)
      else => {}
    }
  }
}
