// Whole runs whose searches have a cutoff, each compared with the same run without one.
import /src/nodes/ads { Ad, Query }
import /src/nodes/disk { Disk }
import /src/nodes/messages { SearchId }
import /src/nodes/planner { Policy }
import /src/nodes/shard { Percent }
import ./cluster { Happening }
import ./network { Faults }
import ./run { Setup }
import ./samples { Few, Log, log_of, stormy }
import ./workload { Demand }

// All that has to stay the same: everything but the cutoffs, the reads and the ads shown.
fn rest_of(log: Log) -> Log {
  log.filter(entry => entry.1 is not :told(:shards_read(_, _, _, _))).map(((at, happening)) => {
    rest: Happening = match happening {
      :asked(:search(query)) => :asked(:search(Query { ..query, cutoff: none }))
      :told(:search_started(id, query)) =>
        :told(:search_started(id, Query { ..query, cutoff: none }))
      :told(:search_finished(id, _)) => :told(:search_finished(id, []))
      else => happening
    }

    (at, rest)
  })
}

// For each search that finished, when it began and what it showed.
fn answers(log: Log) -> List<(Moment, List<Ad>)> {
  var began = Map<SearchId, Moment>(), shown = List<(Moment, List<Ad>)>()
  for (at, happening) in log {
    match happening {
      :told(:search_started(id, _)) => began[id] = at
      :told(:search_finished(id, ads)) => shown.push((began[id], ads.sorted_by(ad => ad.id)))
      else => {}
    }
  }

  shown
}

// Returns how many ads the searches showed, with the cutoff and without.
fn check_against_plain(plain: Setup, max_ad_age: Duration) -> (Int, Int) {
  fresh = Setup { ..plain, demand: Demand { ..plain.demand, max_ad_age } }
  (fresh_log, plain_log) = (log_of(fresh), log_of(plain))
  expect rest_of(fresh_log) == rest_of(plain_log)
  expect fresh.run().audit.violations == []

  (newest, all) = (answers(fresh_log), answers(plain_log))
  expect newest
    == all.map(((began, ads)) => (began, ads.filter(ad => began - ad.listed_at <= max_ad_age)))
  (newest.sum(answer => answer.1.size), all.sum(answer => answer.1.size))
}

// On small disks, renewed ads are stuck in old shards for days.
test "in a storm, a cutoff hides just the older ads, and changes nothing else" {
  set_time_limit(120s)
  policy = Policy { ..stormy.policy, disk: each(none, some(Disk { megabytes: 10, reserve: 0 })) }
  (newest, all) = check_against_plain(Setup { ..stormy, seed: each(0..3), policy }, each(1h, 12h))
  expect 0 < newest < all
}

test "a cutoff hides just the older ads in any cluster on any network" (
  seed: Int,
  servers: Few,
  capacity: Few,
  hours: Few,
  threshold: Percent,
  lost: Percent,
  late: Percent,
) {
  set_time_limit(120s)
  setup = Setup {
    ..stormy,
    seed,
    policy: Policy { servers, capacity, threshold, period_length: 3h },
    demand: Demand {
      ..stormy.demand,
      days: 1,
      ads_per_day: 20,
      ad_lifetime: 6h,
      searches_per_day: 10,
    },
    faults: Faults { lost, repeated: 30, late, max_delay: 8h },
  }

  _ = check_against_plain(setup, 1h * hours)
}
