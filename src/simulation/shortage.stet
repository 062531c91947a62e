// The audit's own count of the space on each server, and of when lack of room is in the way of
// posting. Like the rest of the audit, it calls none of the nodes' rules.
import /src/nodes/ads { Ad, AdId }
import /src/nodes/disk { Disk }
import /src/nodes/ids { NodeId, ShardId, inbox }
import ./cluster { Happening }

// How long lack of room excuses the posts that are waiting.
pub type Excuse = while_no_room | until(Moment)

pub const no_excuse = Excuse.until(Moment.epoch())

pub fn Excuse.end(self, now: Moment) -> Moment {
  match self {
    :while_no_room => now
    :until(end) => end
  }
}

// Once a post has expired it needs no room, since it can be turned away.
pub fn Excuse.end_for(self, post: Ad, now: Moment) -> Moment {
  min(@end(now), post.listed_at + post.lifetime)
}

pub type Shortage {
  disk: Disk,
  used: Map<NodeId, Int> = Map(),  // These two are in kilobytes.
  sizes: Map<ShardId, Int> = Map(),
  full: Set<NodeId> = Set(),
  postings: Set<AdId> = Set(),  // submitted, and not yet released or turned away
  is_on: Bool = false,          // from when a server is full until none is and no post is waiting
  pub readonly excuse: Excuse = no_excuse,
}

pub fn Shortage.new(disk: Disk) -> Shortage { Shortage { disk } }

pub fn Shortage.has_room(self, server: NodeId, is_new: Bool) -> Bool {
  size = 1000 * @disk.megabytes
  reserved = if is_new { size * @disk.reserve / 100 } else { 0 }
  size - reserved - @used[server] >= 1000
}

// Lack of room excuses the waiting posts for as long as no server has room. It also does at each
// moment when they're taking turns for what there is, and one of them gets in or is held up.
pub fn Shortage.observe(edit self, happening: Happening, now: Moment) {
  @count(happening)
  if not @full.is_empty() and @full.size == @used.size {
    @excuse = :while_no_room
  } else if @excuse is :while_no_room or @is_turn(happening) {
    @excuse = :until(now)
  }
}

fn Shortage.is_turn(self, happening: Happening) -> Bool {
  @is_on and match happening {
    :held_up(ad) => @postings.has(ad)
    :told(:stored(_, source, _)) => source == inbox
    else => false
  }
}

fn Shortage.count(edit self, happening: Happening) {
  match happening {
    :asked(:post(ad)) => @postings.add(ad.id)
    :told(:arrived(_, ad) | :turned_away(ad)) => @postings.swap_remove(ad)
    :told(:shard_opened(shard) | :shard_dropped(shard, _)) => @resize(shard, 0)
    :told(:stored(shard, _, ad)) => @resize(shard, @sizes[shard] + ad.kilobytes)
    else => {}
  }

  @is_on = not @full.is_empty() or (@is_on and not @postings.is_empty())
}

fn Shortage.resize(edit self, shard: ShardId, kilobytes: Int) {
  before = replace(edit @sizes.get_or_insert(shard, 0), kilobytes)
  @used.get_or_insert(shard.host, 0) += kilobytes - before
  if @has_room(shard.host, is_new: true) {
    @full.swap_remove(shard.host)
  } else {
    @full.add(shard.host)
  }
}
