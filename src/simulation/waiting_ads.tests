// Whole runs in which new ads wait for room, and the order in which they're posted.
import sorted { SortedMap }
import /src/nodes/ads { Ad, AdId }
import /src/nodes/disk { Disk }
import /src/nodes/ids { inbox }
import /src/nodes/planner { Policy }
import /src/nodes/shard { Percent }
import ./network { Faults }
import ./run { Setup }
import ./samples { Few, calm_season, log_of }
import ./workload { Demand }

// The unexpired ads that were still waiting when one that came over an hour later was posted.
fn overtaken(setup: Setup) -> List<AdId> {
  var waiting = SortedMap<(Moment, AdId), Ad>(), passed = List<AdId>()
  for (now, happening) in log_of(setup) {
    match happening {
      :asked(:post(ad)) => _ = waiting.put((now, ad.id), ad)
      :told(:stored(_, source, ad)) if source == inbox => {
        _ = waiting.remove((ad.listed_at, ad.id))
        while waiting.first()?.value is some(first) and ad.listed_at - first.listed_at > 1h {
          if now < first.listed_at + first.lifetime { passed.push(first.id) }
          _ = waiting.pop_first()
        }
      }
      else => {}
    }
  }

  passed
}

test "in a season on small disks, no ad is overtaken" {
  set_time_limit(120s)
  policy = Policy { ..calm_season.policy, disk: Disk { megabytes: 3000, reserve: 20 } }
  expect overtaken(Setup { ..calm_season, policy }).size == 0
}

test "on one tiny disk, no ad is overtaken" {
  policy = Policy { ..calm_season.policy, servers: 1, disk: Disk { megabytes: 20, reserve: 10 } }
  demand = Demand { ..calm_season.demand, days: 60, ads_per_day: 10, surge: 1 }
  expect overtaken(Setup { ..calm_season, policy, demand }).size == 0
}

// Many more ads come than fit, and each lasts long enough to see room come back.
fn crowded(seed: Int, servers: Few, capacity: Int, megabytes: Few, reserve: Percent) -> Setup {
  disk = Disk { megabytes, reserve }
  Setup {
    ..calm_season,
    seed,
    policy: Policy { servers, capacity, threshold: 60, period_length: 6h, disk },
    demand: Demand {
      ..calm_season.demand,
      days: 2,
      ads_per_day: 40,
      ad_lifetime: 8h,
      searches_per_day: 0,
    },
  }
}

test "on a perfect network no ad is overtaken, whatever the disks and shards" (
  seed: Int,
  servers: Few,
  size: Few,
  megabytes: Few,
  reserve: Percent,
) {
  set_time_limit(120s)
  expect overtaken(crowded(seed, servers, size.pow(3), megabytes, reserve)) == []
}

test "the audit finds no ad served out of turn, through crashes and on any network" (
  seed: Int,
  servers: Few,
  size: Few,
  megabytes: Few,
  crashes: Percent,
  lost: Percent,
  late: Percent,
) {
  set_time_limit(120s)
  calm = crowded(seed, servers, size.pow(3), megabytes, reserve: 10)
  faults = Faults { lost, repeated: 30, late, max_delay: 8h }
  setup = Setup { ..calm, demand: Demand { ..calm.demand, crashes }, faults }
  expect setup.run().audit.violations == []
}

// On day 23, the front end hears of a period just before a retry, and its host just after.
test "no ad is overtaken when its offer has overtaken its plan" {
  disk = Disk { megabytes: 5, reserve: 10 }
  setup = Setup {
    ..calm_season,
    seed: 456,
    policy: Policy { servers: 3, capacity: 2000, threshold: 0, period_length: 24h, disk },
    demand: Demand {
      ..calm_season.demand,
      days: 25,
      ads_per_day: 30,
      ad_lifetime: 24h,
      renewals: 0,
      searches_per_day: 10,
    },
  }

  expect overtaken(setup) == []
}

// On day 14, server 1 is given each period for the room that its sweep has just freed, and a move
// uses that room before the plan arrives. Meanwhile server 2 has plenty.
test "posting doesn't stand still while each period goes to a server that has just filled up" {
  disk = Disk { megabytes: 30, reserve: 10 }
  setup = Setup {
    ..calm_season,
    seed: 13_557,
    policy: Policy { servers: 2, capacity: 1, threshold: 0, period_length: 720h, disk },
    demand: Demand {
      ..calm_season.demand,
      days: 25,
      ads_per_day: 100,
      surge: 1,
      ad_lifetime: 48h,
      searches_per_day: 0,
    },
  }

  expect setup.run().audit.violations.size == 0
}
