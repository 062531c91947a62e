// The ads that a server's sweeps have failed to move. One try an hour can lose to other ads for
// ever, so these take turns to be tried again at once.
import ./ads { AdId }
import ./ids { ShardId }

pub type Stragglers {
  sweeps: Map<(ShardId, AdId), Int> = Map(),  // that found it due, with a newer period open
  line: Deque<(ShardId, AdId)> = Deque(),
}

pub fn Stragglers.new() -> Stragglers { Stragglers {} }

// One refusal is usually just a stale plan, which the next sweep gets past. So an ad joins the line
// only at its second sweep.
pub fn Stragglers.note_due(edit self, shard: ShardId, ad: AdId) {
  @sweeps.increment((shard, ad))
  if @sweeps[(shard, ad)] == 2 { @line.push_back((shard, ad)) }
}

// Whose turn it is. It lasts until the ad has moved or ended.
pub fn Stragglers.first(edit self, is_held: fn(ShardId, AdId) -> Bool) -> (ShardId, AdId)? {
  while @line.first() is some((shard, ad)) and not is_held(shard, ad) { @line.pop_front() }
  @line.first()
}

pub fn Stragglers.retain(edit self, is_held: fn(ShardId, AdId) -> Bool) {
  @sweeps.retain(((shard, ad), _) => is_held(shard, ad))
  @line.retain(((shard, ad)) => is_held(shard, ad))
}
