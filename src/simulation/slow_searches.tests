// Whole runs in which servers keep crashing while ads move, and how long searches then take.
import random
import /src/nodes/planner { Policy }
import ./audit { Audit }
import ./dice { up_to }
import ./history { History }
import ./run { Setup }
import ./samples { Few, calm_season }
import ./workload { Demand }

const crash_stream = 2  // A setup's own streams of random numbers are the ones before it.

// Each server is up for three hours at most, and then down for as long, far more often than
// --crashes allows. So dozens of servers are as hard to hear from as hundreds would be.
test "on a perfect network every search is answered within a day, however servers crash" (
  seed: Int,
  tens: Few,
  capacity: Few,
) {
  set_time_limit(120s)
  servers = 10 * tens
  policy = Policy { servers, capacity: 4 * capacity, threshold: 100, period_length: 3h }
  demand = Demand {
    ..calm_season.demand,
    days: 2,
    ads_per_day: 150,
    ad_lifetime: 24h,
    searches_per_day: 3,
  }

  setup = Setup { ..calm_season, seed, policy, demand }
  var workload = setup.workload(), cluster = setup.cluster()
  for day in 0..demand.days {
    for (at, stimulus) in workload.day(day) { cluster.schedule(at, stimulus) }
  }

  end = cluster.now + 24h * demand.days
  var rng = random.stream(seed, crash_stream)
  for server in 1..=servers {
    var at = cluster.now + up_to(edit rng, 3h)
    while at < end {
      downtime = up_to(edit rng, 3h)
      cluster.schedule(at, :crash(server, downtime))
      at += downtime + up_to(edit rng, 3h)
    }
  }

  var audit = Audit(policy.threshold), history = History { disk: none, has_cutoffs: false }
  for (now, happening) in cluster.run_for(end - cluster.now) {
    audit.observe(happening, now)
    if happening is :told(event) { history.observe(event, now) }
  }

  expect audit.violations == []
  expect history.searches.all(
    (_, search) => (search.answer?.took else (end - search.started_at)) < 24h
  )
}
