import /src/nodes/ads { Action, Ad, Query }
import /src/nodes/samples { any_car, at, car, cars_since }

// Ads 1 to 10 are posted at the start, and all but the first expire at 100h.
fn ten_ads() -> Cluster {
  policy = Policy { servers: 2, capacity: 10, threshold: 25, period_length: 48h }
  var cluster =
    Cluster(policy, Faults { lost: 0, repeated: 0, late: 0, max_delay: 1h }, random.new(1))
  for id in 1..=10 {
    var ad = car(id)
    if id == 1 { ad.lifetime = 1000h }
    cluster.schedule(at(0s), :command(:post(ad)))
  }

  cluster
}

// The hour in which each search finished, and the ads that it showed.
fn answers(log: [(Moment, Happening)]) -> List<(Int, List<Int>)> {
  log.filter_map(((time, happening)) => {
    :told(:search_finished(_, ads)) = happening else return none
    some(((time - at(0s)) / 1h, ads.map(ad => ad.id).sorted()))
  })
}

test "a survivor and a renewed ad move on, and the first period's shards are dropped" {
  var cluster = ten_ads()
  cluster.schedule(at(90h), :command(:change(2, 100h, :renew)))
  cluster.schedule(at(110h), :command(:search(any_car)))
  expect answers(cluster.run_for(120h)) == [(110, [1, 2])]
  expect cluster.servers.all((_, server) => server.store.shards.all((id, _) => id.period > 1))
}

test "a renewed ad is new before and after it moves, but a survivor that has moved isn't" {
  var cluster = ten_ads()
  cluster.schedule(at(90h), :command(:change(2, 100h, :renew)))
  for time in [90h + 1s, 110h] {
    cluster.schedule(at(time), :command(:search(cars_since(80h))))
  }

  expect answers(cluster.run_for(120h)) == [(90, [2]), (110, [2])]
}

test "a search and a sale wait for a crashed server" {
  var cluster = ten_ads()
  cluster.schedule(at(1h), :crash(2, 5h))
  cluster.schedule(at(2h), :command(:search(any_car)))
  expect answers(cluster.run_for(10h)) == [(6, [1, 2, 3, 4, 5, 6, 7, 8, 9, 10])]

  cluster.schedule(at(11h), :crash(2, 5h))
  cluster.schedule(at(12h), :command(:change(2, 100h, :sell)))
  cluster.schedule(at(18h), :command(:search(any_car)))
  expect answers(cluster.run_for(10h)) == [(18, [1, 3, 4, 5, 6, 7, 8, 9, 10])]
}

test "on a terrible network, every seller's changes take effect though their ads keep moving" {
  // At this threshold, each sale sends the shard's other ads on to a newer one.
  policy = Policy { servers: 3, capacity: 4, threshold: 100, period_length: 1h }
  faults = Faults { lost: 40, repeated: 40, late: 40, max_delay: 50h }
  var cluster = Cluster(policy, faults, random.new(each(0..20)))
  for id in 1..=10 {
    cluster.schedule(at(0s), :command(:post(car(id))))
    cluster.schedule(at(3h * id), :crash(1 + id % 3, 2h))
    for action in [Action.renew, if id % 2 == 0 { Action.sell } else { Action.reprice(id) }] {
      cluster.schedule(at(3h * id), :command(:change(id, 100h, action)))
    }
  }

  // By now, an ad that wasn't renewed has expired, and one that wasn't repriced is too dear.
  cluster.schedule(at(101h), :command(:search(any_car)))
  cluster.schedule(at(101h), :command(:search(Query { category: :cars, max_price: 10 })))
  expect answers(cluster.run_for(110h)).map(answer => answer.1)
    == [[1, 3, 5, 7, 9], [1, 3, 5, 7, 9]]
}

test "on a good network, only a crash excuses a wait" {
  var cluster = ten_ads()
  cluster.schedule(at(1h), :crash(2, 5h))
  cluster.schedule(at(2h), :command(:change(2, 100h, :sell)))
  log = cluster.run_for(24h)
  expect log.count(entry => entry.1 is :asked(:post(_))) == 10
  expect log.filter(entry => entry.1 is not :told(_) | :asked(:post(_)))
    == [(at(1h), :outage(2, at(6h))), (at(2h), :asked(:change(2, 100h, :sell)))]
}

test "a renewed ad finds a shard with room, though new ads fill several each hour" {
  policy = Policy { servers: 1, capacity: 1, threshold: 0, period_length: 168h }
  var cluster =
    Cluster(policy, Faults { lost: 0, repeated: 0, late: 0, max_delay: 1h }, random.new(1))
  for id in 1..=400 {
    ad = Ad { ..car(id), listed_at: at(15m * id) }
    cluster.schedule(ad.listed_at, :command(:post(ad)))
  }

  cluster.schedule(at(30h), :command(:change(1, 100h, :renew)))
  expect cluster.run_for(54h).any(entry => entry.1 is :told(:move_finished(_, 1, :renewed)))
}
