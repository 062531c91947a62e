// Values that the nodes' tests share.
import ./ads { Ad, AdId, Query }

pub const any_car = Query { category: :cars, max_price: 1_000_000 }

pub fn at(elapsed: Duration) -> Moment { Moment.epoch() + elapsed }

pub fn car(id: AdId) -> Ad {
  Ad { id, category: :cars, price: 30_000, kilobytes: 100, listed_at: at(0s), lifetime: 100h }
}
