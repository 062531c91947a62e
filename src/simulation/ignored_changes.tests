// Whole runs in which the front end ignores some changes, and the audit has to notice.
import /src/nodes/ads { AdId }
import /src/nodes/ids { NodeId }
import /src/nodes/planner { Policy }
import /src/nodes/shard { Percent }
import ./audit { Audit, Violation }
import ./network { Faults }
import ./run { Setup }
import ./samples { Few, Log, Outages, stormy }
import ./workload { Demand }

// A run whose front end drops every change to an ad whose id is a multiple of `one_in`.
fn run_ignoring(setup: Setup, one_in: Int) -> (Log, List<Violation>) {
  var workload = setup.workload(), cluster = setup.cluster()
  var audit = Audit(setup.policy.threshold)
  var log = Log(), dropped = Log()
  for day in 0..setup.demand.days + setup.quiet_days {
    for (at, stimulus) in workload.day(day) {
      if stimulus is :command(command) and command is :change(ad, _, _) and ad % one_in == 0 {
        dropped.push((at, :asked(command)))
      } else {
        cluster.schedule(at, stimulus)
      }
    }

    start = cluster.now
    today = cluster.run_for(24h) + dropped.filter(entry => start <= entry.0 < start + 24h)
    for (at, happening) in today.sorted_by(entry => entry.0) {
      audit.observe(happening, at)
      log.push((at, happening))
    }

    _ = audit.take_stock(cluster.now)
  }

  (log, audit.violations)
}

// This is --lost 50 --days 20 --ads 100 --ad-days 5.
test "the audit catches a front end that ignores one ad in 100, while half the messages are lost" {
  set_time_limit(120s)
  setup = Setup {
    seed: 1,
    policy: Policy { servers: 5, capacity: 2000, threshold: 25, period_length: 168h },
    demand: Demand {
      days: 20,
      ads_per_day: 100,
      surge: 3,
      ad_lifetime: 120h,
      edits: 30,
      sales: 40,
      renewals: 20,
      searches_per_day: 24,
      crashes: 3,
    },
    faults: Faults { lost: 50, repeated: 2, late: 2, max_delay: 72h },
    quiet_days: 0,
  }

  (_, violations) = run_ignoring(setup, one_in: 100)
  expect not violations.is_empty()
  expect violations.all(each => each.breach is :ignored and each.ad % 100 == 0)
}

// For three hours from `start`, the ad was live and at rest on a server that was up, and no message
// of its own was held up. What happened to other ads, servers and messages plays no part.
fn had_clear_way(log: Log, outages: Outages, id: AdId, start: Moment) -> Bool {
  end = start + 3h
  var host: NodeId? = none
  for (at, happening) in log {
    if at > end { break }
    match happening {
      :asked(:post(ad)) if ad.id == id and ad.listed_at + ad.lifetime <= end => return false
      :held_up(ad) if ad == id and at >= start => return false
      :told(:move_started(_, ad, _)) if ad == id => host = none
      :told(:arrived(shard, ad) | :move_refused(shard, ad)) if ad == id and at < start =>
        host = shard.host
      else => {}
    }
  }

  host is some(home) and not outages.has(home, start, end)
}

test "the audit catches every ignored change that had nothing in its way, on any network" (
  seed: Int,
  servers: Few,
  crashes: Percent,
  lost: Percent,
  late: Percent,
) {
  set_time_limit(120s)
  setup = Setup {
    ..stormy,
    seed,
    policy: Policy { ..stormy.policy, servers },
    demand: Demand { ..stormy.demand, days: 1, ads_per_day: 10, searches_per_day: 0, crashes },
    faults: Faults { ..stormy.faults, lost, late },
    quiet_days: 1,
  }

  (log, violations) = run_ignoring(setup, one_in: 2)
  expect violations.all(each => each.breach is :ignored and each.ad % 2 == 0)

  outages = Outages(setup)
  for (at, happening) in log {
    :asked(:change(ad, _, _)) = happening else continue
    if ad % 2 == 0 and had_clear_way(log, outages, ad, at) {
      expect violations.any(each => each.ad == ad and each.at <= at + 3h)
    }
  }
}
