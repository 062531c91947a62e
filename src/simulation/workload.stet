// Makes up each day's ads, what their sellers go on to do, the searches and the crashes.
import random { Rng }
import /src/nodes/ads { Action, Ad, AdId, Category, Query }
import /src/nodes/shard { Percent }
import ./cluster { Stimulus }
import ./dice { happens, up_to }

// Featured ads run much longer than the rest, and so end up as a shard's last survivors.
const featured_percent = 5
const featured_lifetimes = 4
const max_downtime = 4h

pub data Demand {
  days: Int,  // Sellers stop after this many. Searches and crashes go on.
  ads_per_day: Int,
  surge: Int,  // multiplies the ads in the middle third of the days
  ad_lifetime: Duration,
  edits: Percent,  // These three are chances in each of an ad's lifetimes.
  sales: Percent,
  renewals: Percent,
  searches_per_day: Int,
  max_ad_age: Duration? = none,  // how far back each search looks
  crashes: Percent,              // each server's chance each day
}

pub type Workload { demand: Demand, servers: Int, rng: Rng, pub readonly last_ad: AdId = 0 }

type Script = List<(Moment, Stimulus)>

table top_price(category: Category) -> Int {
  :cars      => 150_000
  :homes     => 900_000
  :phones    => 6000
  :furniture => 3000
  :fashion   => 500
  :pets      => 2000
}

pub fn Workload.new(demand: Demand, servers: Int, take rng: Rng) -> Workload {
  Workload { demand, servers, rng }
}

// Days count from 0. What happens to the day's ads on later days is included.
pub fn Workload.day(edit self, day: Int) -> Script {
  var script = Script()
  for _ in 0..@demand.ads_on(day) {
    ad = @new_ad(day)
    script.push((ad.listed_at, :command(:post(ad))))
    for (at, action) in @story(ad) {
      script.push((at, :command(:change(ad.id, ad.lifetime, action))))
    }
  }

  for _ in 0..@demand.searches_per_day {
    category = @category()
    max_price = @price(category)
    at = @moment_on(day)
    cutoff = @demand.max_ad_age.map(age => at - age)
    script.push((at, :command(:search(Query { category, max_price, cutoff }))))
  }

  for server in 1..=@servers {
    if not happens(edit @rng, @demand.crashes) { continue }
    downtime = up_to(edit @rng, max_downtime)
    script.push((@moment_on(day), :crash(server, downtime)))
  }

  script
}

fn Demand.ads_on(self, day: Int) -> Int {
  if day >= @days { return 0 }
  if @days <= 3 * day < 2 * @days { @ads_per_day * @surge } else { @ads_per_day }
}

fn Workload.new_ad(edit self, day: Int) -> Ad {
  @last_ad += 1
  category = @category()
  price = @price(category)
  kilobytes = u16(50 + @rng.below(950))
  lifetime = if happens(edit @rng, featured_percent) {
    @demand.ad_lifetime * featured_lifetimes
  } else {
    @demand.ad_lifetime / 2 + up_to(edit @rng, @demand.ad_lifetime)
  }

  Ad { id: @last_ad, category, price, kilobytes, lifetime, listed_at: @moment_on(day) }
}

// All that the seller will do with an ad.
fn Workload.story(edit self, ad: Ad) -> List<(Moment, Action)> {
  end = Moment.epoch() + 24h * @demand.days
  var story = List<(Moment, Action)>(), listed_at = ad.listed_at
  while listed_at < end {
    is_sold = happens(edit @rng, @demand.sales)

    // Sellers renew in the last fifth of a lifetime.
    term = if is_sold {
      up_to(edit @rng, ad.lifetime)
    } else {
      ad.lifetime - up_to(edit @rng, ad.lifetime / 5)
    }

    if happens(edit @rng, @demand.edits) {
      price = @price(ad.category)
      story.push((listed_at + up_to(edit @rng, term), :reprice(price)))
    }

    listed_at += term
    if is_sold { story.push((listed_at, :sell)) }
    if is_sold or not happens(edit @rng, @demand.renewals) { break }
    story.push((listed_at, :renew))
  }

  story.filter(((at, _)) => at < end)
}

fn Workload.category(edit self) -> Category { Category.all[@rng.below(Category.all.size)] }

fn Workload.price(edit self, category: Category) -> Int { 1 + @rng.below(top_price(category)) }

fn Workload.moment_on(edit self, day: Int) -> Moment {
  Moment.epoch() + 24h * (day + 1) - up_to(edit @rng, 24h)
}
