// Whole runs in which renewed ads and survivors are due to move, and none may be left behind.
import /src/nodes/ads { Ad, AdId }
import /src/nodes/disk { Disk }
import /src/nodes/ids { ShardId }
import /src/nodes/messages { Event }
import /src/nodes/planner { Policy }
import /src/nodes/shard { Percent }
import ./network { Faults }
import ./run { Setup }
import ./samples { Few, Sizes, calm_season, log_of, stormy }
import ./workload { Demand }

data Tenancy { ads: Map<AdId, Ad> = Map(), taken: Int = 0, sealed_at: Moment? = none }

// Which shard has each unsold ad, by a run's events.
data Tenancies {
  shards: Map<ShardId, Tenancy> = Map(),
  homes: Map<AdId, ShardId> = Map(),
  sizes: Sizes = Sizes {},
  newest_period: Int = 1,
}

fn Tenancies.observe(edit self, event: Event, now: Moment) {
  @sizes.observe(event)
  match event {
    :period_opened(opening) => @newest_period = opening.plan.period
    :shard_opened(shard) => @shards[shard] = Tenancy {}
    :shard_sealed(shard) => @shards[shard].sealed_at = now
    :shard_dropped(shard, _) => @shards.swap_remove(shard)
    :stored(shard, _, ad) => {
      @shards[shard].ads[ad.id] = ad
      @shards[shard].taken += 1
      @homes[ad.id] = shard
    }
    :move_finished(shard, ad, _) => @shards[shard].ads.swap_remove(ad)
    :changed(change) => {
      edit ads = @shards[@homes[change.ad]].ads
      if change.action is :renew { ads[change.ad].listed_at = now }
      if change.action is :sell { ads.swap_remove(change.ad) }
    }
    else => {}
  }
}

// The live ads that should move, and have a newer period to go to.
fn Tenancies.due(self, threshold: Int, now: Moment) -> List<(ShardId, AdId)> {
  var due = List<(ShardId, AdId)>()
  for shard, tenancy in @shards {
    sealed_at = tenancy.sealed_at else continue
    if shard.period == @newest_period { continue }
    live = tenancy.ads.values().filter(ad => now < ad.listed_at + ad.lifetime)
    is_thin = 100 * live.size < threshold * tenancy.taken
    for ad in live {
      if is_thin or ad.listed_at > sealed_at { due.push((shard, ad.id)) }
    }
  }

  due
}

// Some shard of the newest period is open, on a server with 1 MB free.
fn Tenancies.has_room(self, disk: Disk) -> Bool {
  @shards.any((shard, tenancy) => {
    shard.period == @newest_period
      and tenancy.sealed_at is none
      and 1000 * disk.megabytes - @sizes.on(shard.host) >= 1000
  })
}

// The ads that stayed due for over a day, during which there was room for them at each hour. With
// no disks, nothing excuses them.
fn left_behind(setup: Setup) -> List<(ShardId, AdId)> {
  var tenancies = Tenancies {}, due_since = Map<(ShardId, AdId), Moment>()
  var next_look = Moment.epoch(), left = Set<(ShardId, AdId)>()
  for (now, happening) in log_of(setup) {
    while next_look <= now {
      lacks_room = setup.policy.disk is some(disk) and not tenancies.has_room(disk)
      due = if lacks_room { [] } else { tenancies.due(setup.policy.threshold, next_look) }
      due_since = Map.of(due, each => (each, due_since.get(each) else next_look))
      left.extend(due_since.filter((_, since) => next_look - since > 24h).keys())
      next_look += 1h
    }

    if happening is :told(event) { tenancies.observe(event, now) }
  }

  left.keys()
}

test "on a perfect network, every renewed ad and survivor moves on within a day" {
  set_time_limit(120s)
  setup = Setup {
    ..stormy,
    policy: Policy {
      servers: each(1, 5, 30),
      capacity: each(1, 2, 8, 50),
      threshold: 60,
      period_length: 96h,
    },
    demand: Demand {
      ..stormy.demand,
      days: 8,
      ads_per_day: 60,
      surge: 1,
      ad_lifetime: 48h,
      searches_per_day: 0,
      crashes: 0,
    },
    faults: Faults { ..stormy.faults, lost: 0, late: 0 },
  }

  expect left_behind(setup) == []
}

// Every ad is renewed each day and none is sold, so the disks fill up with ads that keep moving.
const restless = Demand {
  ..calm_season.demand,
  days: 30,
  ads_per_day: 10,
  ad_lifetime: 24h,
  renewals: 100,
  sales: 0,
}

test "a renewed ad isn't left behind on a full server with a shard for each ad" {
  set_time_limit(120s)
  disk = Disk { megabytes: 100, reserve: 10 }
  policy = Policy { ..calm_season.policy, servers: 1, capacity: 1, disk }
  expect left_behind(Setup { ..calm_season, policy, demand: restless }).size == 0
}

// Half of each disk is reserved, so moves have room long after the servers are full.
test "on a perfect network no due ad is left behind, however small the shards and disks" (
  seed: Int,
  servers: Few,
  capacity: Few,
  size: Few,
  threshold: Percent,
) {
  set_time_limit(120s)
  disk = Disk { megabytes: 30 * size / servers, reserve: 50 }
  policy = Policy { servers, capacity, threshold, period_length: 24h, disk }
  demand = Demand { ..restless, days: 4, ads_per_day: 60, ad_lifetime: 8h, searches_per_day: 0 }
  expect left_behind(Setup { ..calm_season, seed, policy, demand }) == []
}
