// Values that the nodes' tests share.
import ./ads { Ad, AdId, Change, Query }
import ./ids { ShardId }
import ./search { Mark, Request, Scan }

pub const any_car = Query { category: :cars, max_price: 1_000_000 }
pub const older = ShardId { period: 1, number: 1, host: 1 }
pub const newer = ShardId { period: 2, number: 1, host: 2 }

pub fn at(elapsed: Duration) -> Moment { Moment.epoch() + elapsed }

pub fn cars_since(cutoff: Duration) -> Query { Query { ..any_car, cutoff: at(cutoff) } }

pub fn car(id: AdId) -> Ad {
  Ad { id, category: :cars, price: 30_000, kilobytes: 100, listed_at: at(0s), lifetime: 100h }
}

pub fn sale(ad: AdId) -> Change { Change { ad, revision: 9, action: :sell } }

pub fn first_ask(round: Int, query: Query, since: Mark) -> Request {
  :scan(Scan { round, query, since })
}

// A scan for a server that has said that it crashed.
pub fn second_ask(round: Int, query: Query, since: Mark) -> Request {
  :scan(Scan { round, query, since, may_read_disk: true })
}
