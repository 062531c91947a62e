import /src/nodes/samples { any_car, at, car }

// Ads 1 to 10 are posted at the start, and all but the first expire at 100h.
fn ten_ads() -> Cluster {
  policy = Policy { servers: 2, capacity: 10, threshold: 25, period_length: 48h }
  var cluster =
    Cluster(policy, Faults { lost: 0, repeated: 0, late: 0, max_delay: 1h }, random.new(1))
  for id in 1..=10 {
    var ad = car(id)
    if id == 1 { ad.lifetime = 1000h }
    cluster.schedule(at(0s), :command(:post(ad)))
  }

  cluster
}

// The hour in which each search finished, and the ads that it showed.
fn answers(events: [(Moment, Event)]) -> List<(Int, List<Int>)> {
  events.filter_map(((time, event)) => {
    :search_finished(_, ads) = event else return none
    some(((time - at(0s)) / 1h, ads.map(ad => ad.id).sorted()))
  })
}

test "a survivor and a renewed ad move on, and the first period's shards are dropped" {
  var cluster = ten_ads()
  cluster.schedule(at(90h), :command(:change(2, 100h, :renew)))
  cluster.schedule(at(110h), :command(:search(any_car)))
  expect answers(cluster.run_for(120h)) == [(110, [1, 2])]
  expect cluster.servers.all((_, server) => server.store.shards.all((id, _) => id.period > 1))
}

test "a search and a sale wait for a crashed server" {
  var cluster = ten_ads()
  cluster.schedule(at(1h), :crash(2, 5h))
  cluster.schedule(at(2h), :command(:search(any_car)))
  expect answers(cluster.run_for(10h)) == [(6, [1, 2, 3, 4, 5, 6, 7, 8, 9, 10])]

  cluster.schedule(at(11h), :crash(2, 5h))
  cluster.schedule(at(12h), :command(:change(2, 100h, :sell)))
  cluster.schedule(at(18h), :command(:search(any_car)))
  expect answers(cluster.run_for(10h)) == [(18, [1, 3, 4, 5, 6, 7, 8, 9, 10])]
}
