// The shards on one server's disk. Its claims hold it to the steps that custody.stet allows.
import ./ads { Ad, AdId, Query }
import ./directory { Directory }
import ./handoff { Input, Slot }
import ./ids { ShardId }
import ./shard { Capacity, Percent, Shard }

pub type Store {
  pub readonly period: Int = 0,  // the newest that has begun here
  pub readonly shards: Map<ShardId, Shard> = Map(),
  directory: Directory = Directory(),
}
  claim every id, _ in @shards { id.period <= @period }
  claim every id: ShardId, ad: AdId { @directory.has(ad, id) == (@slot(id, ad) is not :vacant) }

  // A shard that's sealed or dropped never opens again.
  claim every method {
    every id: ShardId { not (old self).is_closed(id) or @is_closed(id) }
  }

  // Only the handoff's rules change or remove an ad, whether it's live or being transferred.
  claim every method except [apply] {
    every id: ShardId, ad: AdId {
      @slot(id, ad) == (old self).slot(id, ad)
        or ((old self).slot(id, ad) is :moved | :sold(_) | :expired and not @shards.has(id))
    }
  }

pub fn Store.new() -> Store { Store {} }

pub fn Store.slot(self, id: ShardId, ad: AdId) -> Slot {
  if @shards.get(id) is some(shard) { shard.slot(ad) } else { :vacant }
}

// The shards that took the ad, even if it has since left or ended.
pub fn Store.takers(self, ad: AdId) -> List<ShardId> {
  claim every id: ShardId { result.has(id) == (@slot(id, ad) is not :vacant) }
  claim every i in 0..result.size, j in 0..i { result[i] != result[j] }

  @directory.shards_of(ad)
}

pub spec fn Store.holds(self, ad: Ad) -> Bool {
  any _, shard in @shards { shard.slot(ad.id).ad() == ad }
}

// This includes ads that are arriving or leaving.
pub fn Store.matching(self, query: Query, now: Moment) -> List<Ad> {
  claim every ad: Ad { result.has(ad) == (@holds(ad) and query.matches(ad, now)) }

  var found = List<Ad>()
  for _, shard in @shards { found.append(shard.ads(ad => query.matches(ad, now))) }
  found
}

// A dropped shard leaves no record. It's known by being absent from a period that has begun.
pub spec fn Store.is_closed(self, id: ShardId) -> Bool {
  if @shards.get(id) is some(shard) { not shard.is_open() } else { id.period <= @period }
}

pub fn Store.begin_period(
  edit self,
  period: Int,
  hosted: [ShardId],
  capacity: Capacity,
  threshold: Percent,
) {
  require period > @period and hosted.all(id => id.period == period)

  @period = period
  for id in hosted { @shards[id] = Shard(capacity, threshold) }
}

pub fn Store.seal(edit self, id: ShardId, now: Moment) { @shards[id].seal(now) }

pub fn Store.apply(edit self, id: ShardId, ad: AdId, input: Input, now: Moment) {
  require id.period <= @period
  claim @slot(id, ad) == (old self).slot(id, ad).after(input, not (old self).is_closed(id), now)
    or (input is :move_to(_) and @slot(id, ad) == (old self).slot(id, ad))
  claim every shard: ShardId, other: AdId {
    (shard == id and other == ad) or @slot(shard, other) == (old self).slot(shard, other)
  }

  edit shard = @shards.get(id) else return
  shard.apply(ad, input, now)
  if shard.slot(ad) is not :vacant { @directory.add(ad, id) }
}

// Returns the shard if it was dropped.
pub fn Store.drop_if_finished(edit self, id: ShardId) -> Shard? {
  if not @shards[id].can_be_dropped() { return none }
  @directory.remove(@shards[id].slots.keys(), id)
  @shards.swap_remove(id)
}
