// Whole runs in storms and in calm, judged by the audit and by what they add up to. The other tests
// of whole runs have a file for each subject, and share samples.tests.
import /src/nodes/ads { Action }
import /src/nodes/shard { Percent }
import ./samples { Few, stormy }

test "in a storm no rule breaks, and afterward all the space comes back" {
  set_time_limit(120s)
  outcome = Setup { ..stormy, seed: each(0..20), quiet_days: 6 }.run()
  history = outcome.history
  expect outcome.audit.violations == []
  expect history.posting_waits.size == outcome.submitted_ads
  expect history.space.reclaimed == history.space.written
  expect history.searches.all(
    (_, log) => log.answer is not none or outcome.cluster.now - log.started_at < 24h
  )

  // The run has to have tried what it's meant to.
  expect history.edits > 0 and history.sales > 0 and outcome.cluster.crashes > 0
  expect history.shards.any((_, life) => life.gathered > 0)
  expect history.shards.any((_, life) => life.renewed > 0)
}

test "no rule breaks in any cluster on any network" (
  seed: Int,
  servers: Few,
  capacity: Few,
  threshold: Percent,
  lost: Percent,
  repeated: Percent,
  late: Percent,
) {
  set_time_limit(120s)
  setup = Setup {
    ..stormy,
    seed,
    policy: Policy { servers, capacity, threshold, period_length: 3h },
    demand: Demand { ..stormy.demand, days: 1, ad_lifetime: 6h, searches_per_day: 10 },
    faults: Faults { lost, repeated, late, max_delay: 8h },
  }

  expect setup.run().audit.violations == []
}

fn by_kind(actions: [Action]) -> List<Int> {
  [
    actions.count(action => action is :reprice(_)),
    actions.count(action => action is :renew),
    actions.count(action => action is :sell),
  ]
}

test "every change that a seller asked for is counted once, on any network" (
  seed: Int,
  has_quiet_day: Bool,
  lost: Percent,
  late: Percent,
) {
  set_time_limit(120s)
  setup = Setup {
    ..stormy,
    seed,
    demand: Demand {
      ..stormy.demand,
      days: 1,
      ads_per_day: 10,
      ad_lifetime: 6h,
      searches_per_day: 0,
    },
    faults: Faults { ..stormy.faults, lost, late },
    quiet_days: if has_quiet_day { 1 } else { 0 },
  }

  script = setup.workload().day(0)
  asked = script.filter_map(entry => if entry.1 is :command(:change(_, _, action)) {
    action
  } else {
    none
  })

  outcome = setup.run()
  done = [outcome.history.edits, outcome.history.renewals, outcome.history.sales]
  unmet = by_kind(outcome.unmet.lapsed + outcome.unmet.pending)
  expect List.filled_by(3, kind => done[kind] + unmet[kind]) == by_kind(asked)
}

test "with no threshold, nothing is gathered and shards last longer" {
  longest_lives = [0, 60].map(threshold => {
    policy = Policy { ..stormy.policy, threshold }
    lives = Setup { ..stormy, policy, quiet_days: 6 }.run().history.shards.values()
    expect lives.any(life => life.gathered > 0) == (threshold > 0)
    lives.filter_map(life => life.lifetime()).max() else panic("some shard was dropped")
  })

  expect longest_lives[0] > longest_lives[1]
}

// With tiny shards, posts once stalled until the period had aged.
test "on a perfect network, where nothing excuses a wait, every seller is served" {
  set_time_limit(120s)
  setup = Setup {
    ..stormy,
    seed: each(0..3),
    policy: Policy { ..stormy.policy, capacity: each(1, 8), period_length: 168h },
    demand: Demand { ..stormy.demand, searches_per_day: 2, crashes: 0 },
    faults: Faults { ..stormy.faults, lost: 0, late: 0 },
    quiet_days: 1,
  }

  outcome = setup.run()
  expect outcome.audit.violations == []
  expect outcome.history.posting_waits.size == outcome.submitted_ads
}
