// A posting period's shards, and how a sender spreads ads among them.
import ./ids { NodeId, ShardId }

pub data Plan { period: Int, hosts: List<NodeId> }  // There's one host for each shard.

pub fn Plan.shards(self) -> List<ShardId> {
  List.filled_by(@hosts.size, at => ShardId { period: @period, number: at + 1, host: @hosts[at] })
}

// The shards of the newest period that a node knows of, less those that have refused it.
pub type Router { period: Int = 0, open: Deque<ShardId> = Deque() }

pub fn Router.new() -> Router { Router {} }

pub fn Router.learn(edit self, plan: Plan) {
  if plan.period > @period {
    self = Router { period: plan.period, open: Deque.of(plan.shards()) }
  }
}

pub fn Router.avoid(edit self, closed: ShardId) { @open.retain(shard => shard != closed) }

// Takes the open shards in turn. Returns none if the ad has to wait for another period.
pub fn Router.next_target(edit self, source: ShardId) -> ShardId? {
  // Ads only move forward, because a shard can't take the same ad twice.
  if @period <= source.period { return none }
  target = try @open.pop_front()
  @open.push_back(target)
  target
}
