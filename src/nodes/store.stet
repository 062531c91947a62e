// The shards on one server's disk. Its claims hold it to the steps that custody.stet allows.
import ./ads { Ad, AdId, Query }
import ./directory { Directory }
import ./disk { Disk }
import ./handoff { Input, Slot }
import ./ids { Arrival, ShardId, inbox }
import ./shard { Capacity, Percent, Shard, space_taken }

pub type Store {
  pub readonly disk: Disk?,
  pub readonly kilobytes: Int = 0,
  pub readonly period: Int = 0,  // the newest that has begun here
  pub readonly shards: Map<ShardId, Shard> = Map(),
  directory: Directory = Directory(),
}
  claim every id, _ in @shards { id.period <= @period }
  claim every id: ShardId, ad: AdId { @directory.has(ad, id) == (@slot(id, ad) is not :vacant) }

  // It never stores more than its disk holds.
  claim @kilobytes == @shards.values().sum(shard => shard.kilobytes)
  claim if @disk is some(limit) { @kilobytes <= 1000 * limit.megabytes }
  claim every method { @disk == old @disk }

  // A shard that's sealed or dropped never opens again, nor does one that has refused new ads.
  claim every method {
    every id: ShardId { not (old self).is_closed(id) or @is_closed(id) }
  }

  claim every method {
    every id: ShardId {
      not (old self).is_closed_to(id, :new) or @is_closed_to(id, :new)
    }
  }

  // Only the handoff's rules change or remove an ad, whether it's live or being transferred.
  claim every method except [apply] {
    every id: ShardId, ad: AdId {
      @slot(id, ad) == (old self).slot(id, ad)
        or ((old self).slot(id, ad) is :moved | :sold(_) | :expired and not @shards.has(id))
    }
  }

pub fn Store.new(disk: Disk? = none) -> Store { Store { disk } }

pub fn Store.has_room(self, arrival: Arrival) -> Bool { disk.has_room(@disk, arrival, @kilobytes) }

// Whatever takes new ads takes moved ones too.
pub type Takes = any_ads | moved_ads | no_ads

// Which ads a shard is still open to, and which its disk has room for. It takes an ad if both do.
pub data Intake { shard: Takes, disk: Takes }

pub fn Store.intake(self, id: ShardId) -> Intake {
  room = takes_which(arrival => @has_room(arrival))
  hosted = @shards.get(id) else return Intake { shard: :no_ads, disk: room }
  Intake { shard: takes_which(arrival => hosted.takes(arrival)), disk: room }
}

fn takes_which(takes: fn(Arrival) -> Bool) -> Takes {
  if takes(:new) { :any_ads } else if takes(:moved) { :moved_ads } else { :no_ads }
}

// Whether lack of room, now or earlier, keeps new ads out of this shard.
pub fn Store.is_full_for(self, id: ShardId) -> Bool {
  not @has_room(:new) or (@shards.get(id) is some(shard) and shard.refuses_new)
}

pub fn Store.slot(self, id: ShardId, ad: AdId) -> Slot {
  if @shards.get(id) is some(shard) { shard.slot(ad) } else { :vacant }
}

// The shards that took the ad, even if it has since left or ended.
pub fn Store.takers(self, ad: AdId) -> List<ShardId> {
  claim every id: ShardId { result.has(id) == (@slot(id, ad) is not :vacant) }
  claim every i in 0..result.size, j in 0..i { result[i] != result[j] }

  @directory.shards_of(ad)
}

pub spec fn Store.holds(self, ad: Ad) -> Bool {
  any _, shard in @shards { shard.slot(ad.id).ad() == ad }
}

// This includes ads that are arriving or leaving.
pub fn Store.matching(self, query: Query, now: Moment) -> List<Ad> {
  claim every ad: Ad { result.has(ad) == (@holds(ad) and query.matches(ad, now)) }

  // It never reads through a shard that was sealed before the cutoff.
  claim before Shard.ads(shard, _) {
    if query.cutoff is some(cutoff) and shard.sealed_at is some(sealed_at) { sealed_at >= cutoff }
  }

  var found = List<Ad>()
  for _, shard in @shards { found.append(shard.matching(query, now)) }
  found
}

// A dropped shard leaves no record. It's known by being absent from a period that has begun.
pub spec fn Store.is_closed(self, id: ShardId) -> Bool {
  if @shards.get(id) is some(shard) { not shard.is_open() } else { id.period <= @period }
}

pub spec fn Store.is_closed_to(self, id: ShardId, arrival: Arrival) -> Bool {
  @is_closed(id) or (arrival is :new and @shards.get(id) is some(shard) and shard.refuses_new)
}

// The slot as this input would leave it.
pub spec fn Store.slot_after(self, id: ShardId, ad: AdId, input: Input, now: Moment) -> Slot {
  is_open = not @is_closed_to(id, input.arrival()) and @has_room(input.arrival())
  @slot(id, ad).after(input, is_open, now)
}

pub fn Store.begin_period(
  edit self,
  period: Int,
  hosted: [ShardId],
  capacity: Capacity,
  threshold: Percent,
) {
  require period > @period and hosted.all(id => id.period == period)

  @period = period
  for id in hosted {
    invariant @kilobytes == @shards.values().sum(shard => shard.kilobytes)
    invariant every other, shard in @shards { other.period < period or shard.kilobytes == 0 }

    @shards[id] = Shard(capacity, threshold)
  }
}

pub fn Store.seal(edit self, id: ShardId, now: Moment) { @shards[id].seal(now) }

pub fn Store.apply(edit self, id: ShardId, ad: AdId, input: Input, now: Moment) {
  require id.period <= @period
  claim @slot(id, ad) == (old self).slot_after(id, ad, input, now)
    or (input is :move_to(_) and @slot(id, ad) == (old self).slot(id, ad))
  claim every shard: ShardId, other: AdId {
    (shard == id and other == ad) or @slot(shard, other) == (old self).slot(shard, other)
  }

  // A refusal is final, so a late copy of the offer is refused too.
  claim if input is :signal(_, :offer(_)) and @slot(id, ad) is :vacant {
    @is_closed_to(id, input.arrival())
  }

  // A new ad never uses the reserve.
  claim @kilobytes == old @kilobytes + space_taken((old self).slot(id, ad), @slot(id, ad))
  claim if @disk is some(limit)
      and input is :signal(sender, _)
      and sender == inbox
      and @kilobytes != old @kilobytes {
    100 * @kilobytes <= (100 - limit.reserve) * 1000 * limit.megabytes
  }

  lacks_room = input is :signal(_, :offer(_)) and not @has_room(input.arrival())
  edit shard = @shards.get(id) else return
  if lacks_room and shard.slot(ad) is :vacant { shard.stop_taking(input.arrival(), now) }
  before = shard.kilobytes
  shard.apply(ad, input, now)
  @kilobytes += shard.kilobytes - before
  if shard.slot(ad) is not :vacant { @directory.add(ad, id) }
}

// Returns the shard if it was dropped.
pub fn Store.drop_if_finished(edit self, id: ShardId) -> Shard? {
  if not @shards[id].can_be_dropped() { return none }
  @directory.remove(@shards[id].slots.keys(), id)
  @kilobytes -= @shards[id].kilobytes
  @shards.swap_remove(id)
}
