// A shard takes ads until it's sealed. Their space comes back only when it's dropped whole.
import ./ads { Ad, AdId, Query }
import ./handoff { Input, Slot }
import ./ids { Arrival }

pub type Percent = Int where 0 <= it <= 100
pub type Capacity = Int where it >= 1
pub type MoveReason = renewed | survivor

pub type Shard {
  pub readonly capacity: Capacity,
  pub readonly threshold: Percent,
  pub readonly sealed_at: Moment? = none,
  pub readonly refuses_new: Bool = false,       // It has refused a new ad for lack of room.
  pub readonly slots: Map<AdId, Slot> = Map(),  // one for every ad that it ever took
  pub readonly transfers: Set<AdId> = Set(),
  pub readonly held: Int = 0,
  pub readonly kilobytes: Int = 0,
  // The ads that it holds which are newer than its seal. The box keeps a shard small, since each
  // retry goes through them all.
  renewed: Box<Set<AdId>> = Box.of(Set()),
}
  claim @held == @slots.values().count(slot => slot.holds_ad())
  claim every ad: AdId {
    @transfers.has(ad) == (@slots.get(ad) else :vacant).is_in_transfer()
  }
  claim every ad: AdId {
    @renewed.has(ad) == is_newer(@slots.get(ad) else :vacant, @sealed_at)
  }
  claim every id, slot in @slots {
    if slot.ad() is some(ad) { ad.id == id }
  }
  claim @kilobytes >= 0
  claim @slots.size < @capacity or (@slots.size == @capacity and @sealed_at is not none)

pub fn Shard.new(capacity: Capacity, threshold: Percent) -> Shard { Shard { capacity, threshold } }

pub fn Shard.slot(self, ad: AdId) -> Slot { @slots.get(ad) else :vacant }

// This includes ads that are arriving or leaving.
pub fn Shard.ads(self, is_wanted: fn(Ad) -> Bool) -> List<Ad> {
  claim every ad: Ad {
    result.has(ad) == (@slot(ad.id).ad() == ad and is_wanted(ad))
  }

  @slots.filter_map((_, slot) => if slot.ad() is some(ad) and is_wanted(ad) { ad } else { none })
}

pub fn Shard.is_skipped_by(self, query: Query) -> Bool {
  @sealed_at is some(sealed_at) and query.is_too_old(sealed_at)
}

// An ad that's renewed after the seal stays until it can move, which may take weeks. So a search
// that skips the shard still has to check those ads, though no others.
pub fn Shard.matching(self, query: Query, now: Moment) -> List<Ad> {
  claim every ad: Ad {
    result.has(ad) == (@slot(ad.id).ad() == ad and query.matches(ad, now))
  }

  if not @is_skipped_by(query) { return @ads(ad => query.matches(ad, now)) }
  @renewed.filter_map(id => if @slot(id).ad() is some(ad) and query.matches(ad, now) {
    ad
  } else {
    none
  })
}

fn is_newer(slot: Slot, sealed_at: Moment?) -> Bool {
  sealed_at is some(at) and slot.ad() is some(ad) and ad.listed_at > at
}

pub fn Shard.is_open(self) -> Bool { @sealed_at is none }

pub fn Shard.seal(edit self, now: Moment) {
  if not @is_open() { return }
  @sealed_at = now
  @renewed = Box.of(newer_ads(@slots, now))
}

// There are none at a seal while all nodes read one clock, but searches needn't depend on that.
fn newer_ads(slots: Map<AdId, Slot>, sealed_at: Moment) -> Set<AdId> {
  Set.of(slots.filter_map((id, slot) => if is_newer(slot, sealed_at) { id } else { none }))
}

pub fn Shard.takes(self, arrival: Arrival) -> Bool {
  @is_open() and not (arrival is :new and @refuses_new)
}

// With no room for moved ads there's none for new ones either, so that seals it.
pub fn Shard.stop_taking(edit self, arrival: Arrival, now: Moment) {
  if arrival is :new { @refuses_new = true } else { @seal(now) }
}

// It's kept open only for moved ads, and all of its space is dead. Until it's sealed it can't be
// dropped, and so could keep its server full for the rest of the period.
pub fn Shard.is_spent(self) -> Bool {
  @is_open() and @refuses_new and @held == 0 and @kilobytes > 0
}

// Why this ad should go to a newer shard, or none if it should stay.
pub fn Shard.move_reason(self, ad: Ad) -> MoveReason? {
  sealed_at = try @sealed_at
  if ad.listed_at > sealed_at { return :renewed }
  if 100 * @held < @threshold * @slots.size { :survivor } else { none }
}

pub spec fn space_taken(before: Slot, after: Slot) -> Int {
  if before is :vacant and after.ad() is some(ad) { ad.kilobytes } else { 0 }
}

// The only way to change a slot. A move that has no reason does nothing.
pub fn Shard.apply(edit self, id: AdId, input: Input, now: Moment) {
  require if input is :signal(_, :offer(ad)) { ad.id == id } else { true }
  claim @slot(id) == (old self).slot(id).after(input, (old self).takes(input.arrival()), now)
    or (input is :move_to(_) and @slot(id) == (old self).slot(id))
  claim every other: AdId { other == id or @slot(other) == (old self).slot(other) }
  claim (old self).is_open() or @sealed_at == old @sealed_at

  // Each ad that it takes uses space, and nothing gives any back.
  claim @kilobytes == old @kilobytes + space_taken((old self).slot(id), @slot(id))

  // An ad leaves only if it was renewed after the seal, or the live share is below the threshold.
  claim if (old self).slot(id) is :live(ad) and @slot(id) is :leaving(_, _) {
    @sealed_at is some(sealed_at)
      and (ad.listed_at > sealed_at
        or 100 * @slots.values().count(slot => slot.holds_ad()) < @threshold * @slots.size)
  }

  before = @slot(id)
  if input is :move_to(_) and before is :live(ad) and @move_reason(ad) is none { return }
  after = before.after(input, @takes(input.arrival()), now)
  if after == before { return }

  // The seal comes before the last ad goes in, since a shard may never be both full and open.
  if after is :arriving(_, _) and @slots.size + 1 == @capacity { @seal(now) }

  @slots[id] = after
  if before.holds_ad() { @held -= 1 }
  if after.holds_ad() { @held += 1 }
  if after.is_in_transfer() { @transfers.add(id) } else { @transfers.swap_remove(id) }
  if is_newer(after, @sealed_at) { @renewed.add(id) } else { @renewed.swap_remove(id) }
  if after is :arriving(ad, _) { @kilobytes += ad.kilobytes }
}

pub fn Shard.can_be_dropped(self) -> Bool {
  claim if result {
    not @is_open() and every ad: AdId { @slot(ad) is :vacant | :moved | :sold(_) | :expired }
  }

  claim result or @is_open() or @slots.values().any(slot => slot.holds_ad())

  not @is_open() and @held == 0
}
