// Decides when a posting period begins, how many shards it has, and which servers host them.
import ./disk { Disk, has_room }
import ./ids { Arrival, NodeId }
import ./plan { Plan }
import ./shard { Capacity, Percent }

// One server makes every plan, so no two plans can disagree about a period.
pub const planning_server: NodeId = 1

// A period ends when it's this full. The rest is room for ads that come while the news spreads.
const fill_percent = 80

// A backlog arrives all at once, and would look like enormous traffic without this limit.
const max_growth = 4

// Every server that's up reports its load this often.
pub const report_interval = 1h

// A server that has sent no report for this long is given no new shards.
const max_silence = 3h

// What a plan allows for each ad of a shard's capacity.
const planned_ad_kilobytes = 500

// Each server keeps the first plan, which has a shard for each, so memory grows with the square.
pub type ServerCount = Int where 1 <= it <= 1000

pub data Policy {
  servers: ServerCount,
  capacity: Capacity,
  threshold: Percent,
  period_length: Duration,
  disk: Disk? = none,  // each server's
}

pub data Load {
  server: NodeId,
  measured_at: Moment,
  period: Int,
  filled: Int,             // ads taken by this server's shards of that period
  writes: Int,             // ads taken or changed in the last day, in any of its shards
  kilobytes: Int = 0,      // used by all its shards
  takes_new: Bool = true,  // whether any of its shards of that period still does
  takes_moved: Bool = true,
}

fn Load.takes(self, arrival: Arrival) -> Bool {
  if arrival is :new { @takes_new } else { @takes_moved }
}

pub type Cause = start | filled | aged | disk
pub data Opening { plan: Plan, cause: Cause, ads_per_day: Int? }

pub type Planner {
  policy: Policy,
  pub readonly plan: Plan,
  opened_at: Moment,
  listening_since: Moment?,  // none from a crash until the next report
  informed_at: Moment,       // when it last heard a report after listening for a whole hour
  loads: Map<NodeId, Load>,
}

// With no traffic to go by, each server gets one shard. Every node starts out knowing this plan.
pub fn Policy.first_plan(self) -> Plan { Plan { period: 1, hosts: @server_ids() } }

pub fn Policy.server_ids(self) -> List<NodeId> { List.filled_by(@servers, at => at + 1) }

pub fn Planner.new(policy: Policy, now: Moment) -> Planner {
  // Every server starts out idle, and none has been silent yet.
  loads = Map.of(policy.server_ids(), server => {
    (server, Load { server, measured_at: now, period: 1, filled: 0, writes: 0 })
  })

  Planner {
    policy,
    plan: policy.first_plan(),
    opened_at: now,
    listening_since: now,
    informed_at: now,
    loads,
  }
}

// The plan and the reports are on disk, so a server's traffic still counts if it's down by then.
pub fn Planner.crash(edit self) { @listening_since = none }

// Takes in a server's report, and opens the next period if that's due.
pub fn Planner.hear(edit self, load: Load, now: Moment) -> Opening? {
  if now - load.measured_at > max_silence { return none }
  if @loads.get(load.server) is some(known) and known.measured_at > load.measured_at { return none }
  @loads[load.server] = load
  listening_since = @listening_since else now
  @listening_since = listening_since

  // Just after a crash every other server looks silent, so they're judged as they were before it.
  if now - listening_since >= report_interval { @informed_at = now }

  var filled = 0
  for _, each in @loads {
    if each.period == @plan.period { filled += each.filled }
  }

  age = now - @opened_at
  cause = try @cause_to_open(filled, age, now - listening_since)

  minutes = max(age / 1m, 1)
  expected = filled * (@policy.period_length / 1m) / minutes
  count = shard_count(expected, @policy.capacity, @plan.hosts.size)
  ads_per_day = filled * (24h / 1m) / minutes
  reachable = @loads.values().filter(each => @is_reachable(each))
  @plan = Plan { period: @plan.period + 1, hosts: @policy.place(reachable, count, ads_per_day) }
  @opened_at = now
  Opening { plan: @plan, cause, ads_per_day }
}

fn Planner.is_reachable(self, load: Load) -> Bool { @informed_at - load.measured_at <= max_silence }

fn Planner.cause_to_open(self, filled: Int, age: Duration, listened: Duration) -> Cause? {
  // While no server has room, no period opens for `disk`.
  claim if result is some(:disk) {
    @policy.disk is some(limit)
      and any _, load in @loads { 1000 * limit.megabytes - load.kilobytes >= 1000 }
  }

  if 100 * filled >= fill_percent * @policy.capacity * @plan.hosts.size { return :filled }

  is_old = age >= @policy.period_length
  if @needs_other_hosts(:new) or @needs_other_hosts(:moved) {
    return if is_old { :aged } else { :disk }
  }

  // Just after a crash the reports are out of date, and an old period can wait for new ones.
  if is_old and listened >= report_interval { :aged } else { none }
}

// No shard of the period takes such ads, though some server could. A host that hasn't reported on
// this period may still be taking them.
fn Planner.needs_other_hosts(self, arrival: Arrival) -> Bool {
  @policy.disk is not none
    and @plan.hosts.all(
      host => @loads[host].period == @plan.period and not @loads[host].takes(arrival)
    )
    and @loads.any(
      (_, load) => @is_reachable(load) and has_room(@policy.disk, arrival, load.kilobytes)
    )
}

// The fewest shards that would last a whole period.
fn shard_count(expected_ads: Int, capacity: Capacity, previous_count: Int) -> Int {
  claim 1 <= result <= 4 * previous_count
  claim 80 * capacity * result >= 100 * expected_ads or result == 4 * previous_count
  claim 80 * capacity * (result - 1) < 100 * expected_ads or result == 1

  (100 * expected_ads).ceil_div(fill_percent * capacity).clamp(1, max_growth * previous_count)
}

// How many new shards a server has room for, or none if there's no limit. A shard for a single ad
// needs less than 1 MB, but on a full server it would take nothing.
fn Policy.shards_that_fit(self, load: Load) -> Int? {
  claim (result is none) == (@disk is none)
  claim if result is some(count) and @disk is some(limit) {
    spec free = 1000 * limit.megabytes * (100 - limit.reserve) / 100 - load.kilobytes
    if free < 1000 { count == 0 } else { 0 <= free - count * 500 * @capacity < 500 * @capacity }
  }

  limit = try @disk
  if not has_room(limit, :new, load.kilobytes) { return 0 }
  limit.room(:new, load.kilobytes) / (planned_ad_kilobytes * @capacity)
}

// How many new ads a shard can be expected to take: its capacity, unless a whole disk holds fewer.
pub fn Policy.ads_per_shard(self) -> Int {
  limit = @disk else return @capacity
  min(@capacity, max(limit.room(:new, 0) / planned_ad_kilobytes, 1))
}

data Candidate { server: NodeId, writes: Int, places: Int }

// Hosts for as many of the wanted shards as fit. If none does, the emptiest server gets one.
fn Policy.place(self, loads: [Load], wanted: Int, ads_per_day: Int) -> List<NodeId> {
  candidates = loads
    .map(load => Candidate {
      server: load.server,
      writes: load.writes,
      places: @shards_that_fit(load) else wanted,
    })
    .filter(candidate => candidate.places > 0)
  count = min(wanted, candidates.sum(candidate => candidate.places))
  if count > 0 { return choose_hosts(candidates, count, ads_per_day) }

  emptiest = loads.min_by(load => (load.kilobytes, load.server))
    else panic("the server that just reported is reachable")
  [emptiest.server]
}

// Gives each shard to the quietest server, counting the traffic that its new shards will bring.
fn choose_hosts(take candidates: List<Candidate>, count: Int, ads_per_day: Int) -> List<NodeId> {
  var hosts = List<NodeId>()
  for _ in 0..count {
    at = candidates.find_min_by(each => (each.writes, each.server))
      else panic("there's a place for every shard")
    edit quietest = candidates[at]
    hosts.push(quietest.server)
    quietest.writes += max(ads_per_day / count, 1)
    quietest.places -= 1
    if quietest.places == 0 { candidates.swap_remove(at) }
  }

  hosts
}
