// What the tests of whole runs share.
import /src/nodes/ids { NodeId, ShardId }
import /src/nodes/messages { Event }
import /src/nodes/planner { Policy }
import ./cluster { Happening }
import ./network { Faults }
import ./run { Setup }
import ./workload { Demand }

// A generated count, kept small so that runs are quick.
pub type Few = Int where 1 <= it <= 5

// Small shards and short lives on a terrible network, so that moves, sales and searches collide.
pub const stormy = Setup {
  seed: 0,
  policy: Policy { servers: 3, capacity: 8, threshold: 60, period_length: 12h },
  demand: Demand {
    days: 4,
    ads_per_day: 30,
    surge: 3,
    ad_lifetime: 24h,
    edits: 60,
    sales: 40,
    renewals: 70,
    searches_per_day: 40,
    crashes: 70,
  },
  faults: Faults { lost: 40, repeated: 30, late: 40, max_delay: 72h },
  quiet_days: 0,
}

// The command's default options, but with a perfect network and no crashes.
pub const calm_season = Setup {
  seed: 1,
  policy: Policy { servers: 5, capacity: 2000, threshold: 25, period_length: 168h },
  demand: Demand {
    days: 90,
    ads_per_day: 400,
    surge: 3,
    ad_lifetime: 504h,
    edits: 30,
    sales: 40,
    renewals: 20,
    searches_per_day: 24,
    crashes: 0,
  },
  faults: Faults { lost: 0, repeated: 0, late: 0, max_delay: 72h },
  quiet_days: 0,
}

pub type Log = List<(Moment, Happening)>

// All that happens in the setup's run, with no audit or history to add it up.
pub fn log_of(setup: Setup) -> Log {
  var workload = setup.workload(), cluster = setup.cluster()
  var log = Log()
  for day in 0..setup.demand.days + setup.quiet_days {
    for (at, stimulus) in workload.day(day) { cluster.schedule(at, stimulus) }
    log.append(cluster.run_for(24h))
  }

  log + cluster.stop()
}

// The part of a log that the nodes told.
pub fn events_in(log: Log) -> List<(Moment, Event)> {
  log.filter_map(((at, happening)) => if happening is :told(event) {
    some((at, event))
  } else {
    none
  })
}

pub fn events_of(setup: Setup) -> List<(Moment, Event)> { events_in(log_of(setup)) }

// The kilobytes in each shard that hasn't been dropped. The audit and the report each have a count
// of their own, which this one checks.
pub data Sizes { shards: Map<ShardId, Int> = Map() }

pub fn Sizes.observe(edit self, event: Event) {
  match event {
    :stored(shard, _, ad) => @shards.get_or_insert(shard, 0) += ad.kilobytes
    :shard_dropped(shard, _) => @shards.swap_remove(shard)
    else => {}
  }
}

pub fn Sizes.on(self, server: NodeId) -> Int {
  @shards.map((shard, size) => if shard.host == server { size } else { 0 }).sum()
}

// When a setup's script has each server down, from and until.
pub type Outages { spans: List<(NodeId, Moment, Moment)> }

pub fn Outages.new(setup: Setup) -> Outages {
  var workload = setup.workload(), outages = Outages { spans: [] }
  for day in 0..setup.demand.days + setup.quiet_days {
    for (at, stimulus) in workload.day(day) {
      if stimulus is :crash(server, downtime) { outages.spans.push((server, at, at + downtime)) }
    }
  }

  outages
}

// Whether the server went down by `end`, and came back no sooner than `start`.
pub fn Outages.has(self, server: NodeId, start: Moment, end: Moment) -> Bool {
  @spans.any(((down, from, until)) => down == server and from <= end and until >= start)
}
