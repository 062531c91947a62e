// The shards on one server's disk. Its claims hold it to the steps that custody.stet allows.
import ./ads { Ad, AdId, Query }
import ./handoff { Input, Slot }
import ./ids { ShardId }
import ./shard { Capacity, Percent, Shard }

pub type Store {
  pub readonly period: Int = 0,  // the newest that has begun here
  pub readonly shards: Map<ShardId, Shard> = Map(),
}
  claim every id, _ in @shards { id.period <= @period }

  // A shard that's sealed or dropped never opens again.
  claim every method {
    every id: ShardId { not (old self).is_closed(id) or @is_closed(id) }
  }

  // Only the handoff's rules change or remove an ad, whether it's live or being transferred.
  claim every method except [apply] {
    every id: ShardId, ad: AdId {
      @slot(id, ad) == (old self).slot(id, ad)
        or ((old self).slot(id, ad) is :moved | :sold(_) | :expired and not @shards.has(id))
    }
  }

pub fn Store.new() -> Store { Store {} }

pub fn Store.slot(self, id: ShardId, ad: AdId) -> Slot {
  if @shards.get(id) is some(shard) { shard.slot(ad) } else { :vacant }
}

pub spec fn Store.holds(self, ad: Ad) -> Bool {
  any _, shard in @shards { shard.slot(ad.id).ad() == ad }
}

// This includes ads that are arriving or leaving.
pub fn Store.matching(self, query: Query, now: Moment) -> List<Ad> {
  claim every ad: Ad { result.has(ad) == (@holds(ad) and query.matches(ad, now)) }

  var found = List<Ad>()
  for _, shard in @shards { found.append(shard.ads(ad => query.matches(ad, now))) }
  found
}

// A dropped shard leaves no record. It's known by being absent from a period that has begun.
pub spec fn Store.is_closed(self, id: ShardId) -> Bool {
  if @shards.get(id) is some(shard) { not shard.is_open() } else { id.period <= @period }
}

pub fn Store.begin_period(
  edit self,
  period: Int,
  hosted: [ShardId],
  capacity: Capacity,
  threshold: Percent,
) {
  require period > @period and hosted.all(id => id.period == period)

  @period = period
  for id in hosted { @shards[id] = Shard(capacity, threshold) }
}

pub fn Store.seal(edit self, id: ShardId, now: Moment) { @shards[id].seal(now) }

pub fn Store.apply(edit self, id: ShardId, ad: AdId, input: Input, now: Moment) {
  require id.period <= @period
  claim @slot(id, ad) == (old self).slot(id, ad).after(input, not (old self).is_closed(id), now)
    or (input is :move_to(_) and @slot(id, ad) == (old self).slot(id, ad))
  claim every shard: ShardId, other: AdId {
    (shard == id and other == ad) or @slot(shard, other) == (old self).slot(shard, other)
  }

  if edit @shards.get(id) is some(shard) { shard.apply(ad, input, now) }
}

// Returns the shard if it was dropped.
pub fn Store.drop_if_finished(edit self, id: ShardId) -> Shard? {
  if @shards[id].can_be_dropped() { @shards.swap_remove(id) } else { none }
}
