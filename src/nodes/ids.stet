// Names for nodes and shards.

// Servers are numbered from 1. Node 0 is the front end, which sellers and buyers talk to.
pub type NodeId = Int

pub const front_end: NodeId = 0

// A shard never changes its host, so its name says where to send its messages.
pub data ShardId { period: Int, number: Int, host: NodeId }

pub ShardId is Ordered

pub ShardId is Shown {
  fn text(self) -> Text { "{@period}.{@number}" }
}

// Where a new ad waits on the front end. Posting an ad is a transfer from here.
pub const inbox = ShardId { period: 0, number: 0, host: front_end }

// How an ad comes to a shard.
pub type Arrival = new | moved

pub fn arrival_from(source: ShardId) -> Arrival {
  if source == inbox { :new } else { :moved }
}
