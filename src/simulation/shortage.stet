// The audit's own count of the space on each server, and of when lack of room is in the way of
// posting. Like the rest of the audit, it calls none of the nodes' rules.
import /src/nodes/ads { AdId }
import /src/nodes/disk { Disk }
import /src/nodes/ids { NodeId, ShardId, inbox }
import ./cluster { Happening }

pub type Shortage {
  disk: Disk,
  used: Map<NodeId, Int> = Map(),  // These two are in kilobytes.
  sizes: Map<ShardId, Int> = Map(),
  full: Set<NodeId> = Set(),
  postings: Set<AdId> = Set(),  // submitted, and not yet released or turned away
  is_on: Bool = false,          // from when a server is full until none is and no post is waiting
}

pub fn Shortage.new(disk: Disk) -> Shortage { Shortage { disk } }

pub fn Shortage.has_room(self, server: NodeId, is_new: Bool) -> Bool {
  size = 1000 * @disk.megabytes
  reserved = if is_new { size * @disk.reserve / 100 } else { 0 }
  size - reserved - @used[server] >= 1000
}

// No server has room for a new ad.
pub fn Shortage.is_total(self) -> Bool { not @full.is_empty() and @full.size == @used.size }

// Returns whether this excuses the posts that are waiting: no server had room, or they're taking
// turns for what there is, and one of them has just got in or been held up.
pub fn Shortage.observe(edit self, happening: Happening) -> Bool {
  var is_excuse = @is_total()
  match happening {
    :asked(:post(ad)) => @postings.add(ad.id)
    :held_up(ad) => if @is_on and @postings.has(ad) { is_excuse = true }
    :told(:arrived(_, ad) | :turned_away(ad)) => @postings.swap_remove(ad)
    :told(:shard_opened(shard)) => @resize(shard, 0)
    :told(:shard_dropped(shard, _)) => @resize(shard, 0)
    :told(:stored(shard, source, ad)) => {
      @resize(shard, @sizes[shard] + ad.kilobytes)
      if source == inbox and (@is_on or not @full.is_empty()) { is_excuse = true }
    }
    else => {}
  }

  @is_on = not @full.is_empty() or (@is_on and not @postings.is_empty())
  is_excuse or @is_total()
}

fn Shortage.resize(edit self, shard: ShardId, kilobytes: Int) {
  before = replace(edit @sizes.get_or_insert(shard, 0), kilobytes)
  @used.get_or_insert(shard.host, 0) += kilobytes - before
  if @has_room(shard.host, is_new: true) {
    @full.swap_remove(shard.host)
  } else {
    @full.add(shard.host)
  }
}
