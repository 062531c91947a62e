// Whole runs whose disks fill up. Apart from the audit's verdict, these go by a run's raw log.
import /src/nodes/ads { AdId }
import /src/nodes/disk { Disk }
import /src/nodes/ids { inbox }
import /src/nodes/planner { Policy }
import /src/nodes/shard { Percent }
import ./audit { Audit, Breach }
import ./network { Faults }
import ./run { Setup }
import ./samples { Few, Sizes, events_of, log_of, stormy }
import ./workload { Demand }

const small = Disk { megabytes: 10, reserve: 30 }

const cramped = Setup {
  ..stormy,
  policy: Policy { ..stormy.policy, disk: small },
  demand: Demand { ..stormy.demand, searches_per_day: 10 },
}

const cramped_but_calm = Setup {
  ..cramped,
  demand: Demand { ..cramped.demand, crashes: 0 },
  faults: Faults { ..cramped.faults, lost: 0, late: 0 },
}

fn Sizes.least(self) -> Int { min(@on(1), min(@on(2), @on(3))) }

test "in a storm with full disks no rule breaks, and afterward all the space comes back" {
  set_time_limit(120s)
  outcome = Setup { ..cramped, seed: each(0..10), quiet_days: 10 }.run()
  history = outcome.history
  expect outcome.audit.violations == []
  expect history.posting_waits.size + history.turned_away == outcome.submitted_ads
  expect history.space.reclaimed == history.space.written

  // The run has to have tried what it's meant to.
  expect history.turned_away > 0 and history.periods.any(entry => entry.1.cause is :disk)
  expect history.servers.any((_, life) => life.peak > 7000)
}

test "no disk overflows, and no ad is both posted and turned away, on any network" (
  seed: Int,
  servers: Few,
  capacity: Few,
  megabytes: Few,
  reserve: Percent,
  lost: Percent,
  late: Percent,
) {
  set_time_limit(120s)
  disk = Disk { megabytes, reserve }
  setup = Setup {
    ..stormy,
    seed,
    policy: Policy { servers, capacity, threshold: 60, period_length: 6h, disk },
    demand: Demand {
      ..stormy.demand,
      days: 1,
      ads_per_day: 20,
      ad_lifetime: 6h,
      searches_per_day: 3,
    },
    faults: Faults { lost, repeated: 50, late, max_delay: 8h },
  }

  expect setup.run().audit.violations == []

  var sizes = Sizes {}, settled = Set<AdId>()
  for (_, event) in events_of(setup) {
    sizes.observe(event)
    match event {
      :stored(shard, source, ad) if source == inbox => {
        expect 100 * sizes.on(shard.host) <= 1000 * megabytes * (100 - reserve)
        expect settled.add(ad.id)
      }
      :stored(shard, _, _) => expect sizes.on(shard.host) <= 1000 * megabytes
      :turned_away(ad) => expect settled.add(ad)
      else => {}
    }
  }
}

test "on a perfect network posting resumes, however small the shards or long the period" {
  set_time_limit(120s)
  policy = Policy { ..cramped.policy, capacity: each(1, 8, 2000), period_length: each(12h, 1000h) }
  setup = Setup { ..cramped_but_calm, seed: each(0..2), policy, quiet_days: 4 }
  outcome = setup.run()
  expect outcome.audit.violations == []
  expect outcome.history.turned_away > 0

  // More was written than the disks could ever hold at once.
  expect outcome.history.space.written > 30_000
}

// An ad whose move was refused stays due until it has moved or ended.
test "on a perfect network, moving never stands still for three hours while a server has room" {
  set_time_limit(120s)
  policy = Policy { ..cramped.policy, capacity: each(8, 2000), period_length: 48h }
  var sizes = Sizes {}, refused = Map<AdId, Moment>(), expiries = Map<AdId, Moment>()
  var still_since = Moment.epoch(), resumed = 0
  for (now, event) in events_of(Setup {
    ..cramped_but_calm,
    seed: each(0..6),
    policy,
    quiet_days: 4,
  }) {
    if sizes.least() > 9000 { still_since = now }
    refused.retain((ad, _) => now < expiries[ad])
    expect refused.all((_, since) => now - max(since, still_since) < 3h)

    sizes.observe(event)
    match event {
      :stored(_, source, ad) => {
        expiries[ad.id] = ad.listed_at + ad.lifetime
        if source != inbox { still_since = now }
        if refused.swap_remove(ad.id) is not none { resumed += 1 }
      }
      :move_refused(_, ad) => if not refused.has(ad) { refused[ad] = now }
      :changed(change) if change.action is :sell => refused.swap_remove(change.ad)
      else => {}
    }
  }

  expect resumed > 0
}

test "until a server is full or a plan is altered, a run goes as it would with no disks" {
  set_time_limit(120s)
  disk = Disk { megabytes: each(10, 30), reserve: 0 }
  unlimited = Setup { ..stormy, seed: each(0..4), demand: cramped.demand }
  expected = events_of(unlimited)
  var sizes = Sizes {}
  for index, (now, event) in events_of(Setup {
    ..unlimited,
    policy: Policy { ..stormy.policy, disk },
  }) {
    if (now, event) != expected[index] {
      expect event is :turned_away(_)
        or (event is :period_opened(_) and expected[index].1 is :period_opened(_))
      return
    }

    sizes.observe(event)
    if [1, 2, 3].any(server => sizes.on(server) > 1000 * (disk.megabytes - 1)) { return }
  }

  panic("the disks are too small for the run to stay the same")
}

test "an ad that expires in a run's last minute is turned away, and isn't left waiting" {
  setup = Setup {
    ..cramped_but_calm,
    policy: Policy { ..cramped.policy, disk: Disk { ..small, reserve: 100 } },
    demand: Demand { ..cramped_but_calm.demand, days: 1, ads_per_day: 5000, ad_lifetime: 6h },
  }

  end = Moment.epoch() + 24h
  log = log_of(setup)
  expired = log.count(entry => entry.1 is :asked(:post(ad)) and ad.listed_at + ad.lifetime <= end)
  expect setup.run().history.turned_away == expired
  expect log.any(entry => entry.0 == end and entry.1 is :told(:turned_away(_)))
}

// What the audit finds if the servers' disks aren't the ones that it was told of.
fn breaches_with(real: Disk, setup: Setup) -> Set<Breach> {
  var audit = Audit(setup.policy.threshold, small)
  for (now, happening) in log_of(Setup { ..setup, policy: Policy { ..setup.policy, disk: real } }) {
    audit.observe(happening, now)
  }

  Set.of(audit.violations.map(violation => violation.breach))
}

test "the audit catches servers that take too much, or refuse while they have room" {
  set_time_limit(120s)
  trouble = each(0, 2)
  faults = Faults { ..cramped.faults, lost: trouble, late: trouble }
  setup = Setup { ..cramped_but_calm, seed: each(0..3), faults }
  expect breaches_with(small, setup).is_empty()
  expect breaches_with(Disk { ..small, reserve: 10 }, setup).has(:no_room)
  expect breaches_with(Disk { ..small, reserve: 60 }, setup).keys() == [:ignored]
}

// An ad takes at least 50 kB, so no shard here gets even half of the smaller capacity.
test "a capacity that no shard comes near costs little, on any small disks" (
  seed: Int,
  servers: Few,
  megabytes: Few,
  reserve: Percent,
) {
  set_time_limit(120s)
  sent = [40 * megabytes, 1_000_000].map(capacity => {
    disk = Disk { megabytes, reserve }
    setup = Setup {
      ..cramped_but_calm,
      seed,
      policy: Policy { servers, capacity, threshold: 60, period_length: 6h, disk },
      demand: Demand { ..cramped_but_calm.demand, days: 1, ads_per_day: 3000, ad_lifetime: 3h },
    }

    setup.run().cluster.network.traffic.sent
  })

  expect sent[1] <= 2 * sent[0]
}
