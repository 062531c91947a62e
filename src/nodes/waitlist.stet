// The new ads that are waiting for room. There can be very many, so nothing goes through them all.
import sorted { SortedMap }
import ./ads { Ad, AdId }

pub type Waitlist {
  by_age: SortedMap<(Moment, AdId), Ad> = SortedMap(),
  by_expiry: SortedMap<(Moment, AdId), Ad> = SortedMap(),
}

pub fn Waitlist.new() -> Waitlist { Waitlist {} }

pub fn Waitlist.is_empty(self) -> Bool { @by_age.is_empty() }

pub fn Waitlist.oldest(self) -> Ad? { @by_age.first()?.value }

pub fn Waitlist.add(edit self, ad: Ad) {
  _ = @by_age.put((ad.listed_at, ad.id), ad)
  _ = @by_expiry.put((ad.listed_at + ad.lifetime, ad.id), ad)
}

// Returns none if it came after `latest`.
pub fn Waitlist.pop_oldest(edit self, latest: Moment) -> AdId? {
  ad = try @oldest()
  if ad.listed_at > latest { return none }
  @remove(ad)
  ad.id
}

pub fn Waitlist.pop_expired(edit self, now: Moment) -> AdId? {
  ad = try @by_expiry.first()?.value
  if not ad.is_expired(now) { return none }
  @remove(ad)
  ad.id
}

fn Waitlist.remove(edit self, ad: Ad) {
  _ = @by_age.remove((ad.listed_at, ad.id))
  _ = @by_expiry.remove((ad.listed_at + ad.lifetime, ad.id))
}
