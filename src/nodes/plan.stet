// A posting period's shards, and how a sender spreads ads among them.
import random
import ./ids { NodeId, ShardId }

pub data Plan { period: Int, hosts: List<NodeId> }  // There's one host for each shard.

pub fn Plan.shards(self) -> List<ShardId> {
  List.filled_by(@hosts.size, at => ShardId { period: @period, number: at + 1, host: @hosts[at] })
}

// The shards of the newest period that a node knows of, less those that have refused it.
pub type Router { period: Int = 0, open: Deque<ShardId> = Deque() }

pub fn Router.new() -> Router { Router {} }

// If every server went through the shards in the same order, one that had fallen behind would meet
// only those that the others had filled. So each shuffles them. The time is in its seed so that
// after a crash it doesn't follow its own trail either.
pub type Order = as_planned | shuffled(server: NodeId, now: Moment)

pub fn Router.learn(edit self, plan: Plan, order: Order = :as_planned) {
  if plan.period <= @period { return }
  var shards = plan.shards()
  if order is :shuffled(server, now) {
    var rng = random.stream(now.ms(), server)
    rng.shuffle(edit shards)
  }

  self = Router { period: plan.period, open: Deque.of(shards) }
}

pub fn Router.avoid(edit self, closed: ShardId) { @open.retain(shard => shard != closed) }

pub fn Router.open_count(self) -> Int { @open.size }

// Ads only move forward, because a shard can't take the same ad twice.
pub fn Router.is_past(self, source: ShardId) -> Bool { @period > source.period }

pub fn Router.has_target(self, except: Set<NodeId>) -> Bool {
  @open.any(shard => not except.has(shard.host))
}

// Takes the open shards in turn, except those on some servers. Returns none if the ad has to wait.
pub fn Router.next_target(edit self, source: ShardId, except: Set<NodeId> = Set()) -> ShardId? {
  if not @is_past(source) { return none }
  for _ in 0..@open.size {
    target = try @open.pop_front()
    @open.push_back(target)
    if not except.has(target.host) { return target }
  }

  none
}
