// Ads, what their sellers can do to them, and what buyers look for.
import ./disk { max_ad_kilobytes }

pub type AdId = Int
pub type AdSize = u16 where it <= max_ad_kilobytes
pub type Category = cars | homes | phones | furniture | fashion | pets

pub data Ad {
  id: AdId,
  category: Category,
  price: Int,         // in whole reais
  kilobytes: AdSize,  // the space that its text and photos take
  listed_at: Moment,  // when it was posted or last renewed
  lifetime: Duration,
  revision: Int = 0,  // that of the latest change
}

pub type Action = reprice(Int) | renew | sell

// A later change has a higher revision, which is how a repeated or overtaken one is recognized.
pub data Change { ad: AdId, revision: Int, action: Action }

pub data Query {
  category: Category,
  max_price: Int,
  cutoff: Moment? = none,  // Ads that were listed before this don't match.
}

pub fn Ad.is_expired(self, now: Moment) -> Bool { now >= @listed_at + @lifetime }

pub fn Ad.allows(self, change: Change, now: Moment) -> Bool {
  change.revision > @revision and not @is_expired(now)
}

// Returns the ad as the change leaves it, or none if it's sold.
pub fn Ad.changed(self, change: Change, now: Moment) -> Ad? {
  claim (result is none) == (change.action is :sell)

  // An edit changes only the price, and a renewal only when the lifetime began.
  claim if result is some(ad) {
    Ad { ..ad, price: @price, listed_at: @listed_at, revision: @revision } == self
      and ad.price == (if change.action is :reprice(price) { price } else { @price })
      and ad.listed_at == if change.action is :renew { now } else { @listed_at }
  }

  // No change takes effect twice.
  claim if result is some(ad) {
    ad.id == @id and every later: Moment { not ad.allows(change, later) }
  }

  match change.action {
    :reprice(price) => Ad { ..self, price, revision: change.revision }
    :renew => Ad { ..self, listed_at: now, revision: change.revision }
    :sell => none
  }
}

pub fn Query.matches(self, ad: Ad, now: Moment) -> Bool {
  // The proofs about searches mean this by "matches".
  claim result
    == (ad.category == @category
      and ad.price <= @max_price
      and now < ad.listed_at + ad.lifetime
      and if @cutoff is some(cutoff) { ad.listed_at >= cutoff } else { true })

  ad.category == @category
    and ad.price <= @max_price
    and not ad.is_expired(now)
    and not @is_too_old(ad.listed_at)
}

pub fn Query.is_too_old(self, moment: Moment) -> Bool {
  @cutoff is some(cutoff) and moment < cutoff
}
