import ./samples { any_car, at, car, cars_since, first_ask, second_ask }

fn marked_search() -> Search {
  var search = Search(any_car, [1, 2])
  _ = search.hear(1, :marked(10))
  _ = search.hear(2, :marked(20))
  search
}

test "nobody is read until everybody has given a mark" {
  var search = Search(any_car, [1, 2])
  expect search.hear(1, :marked(10)) == :waiting and search.hear(1, :marked(11)) == :waiting
  expect search.requests() == [(2, :mark)]
  expect search.hear(2, :marked(20)) == :next_round
  expect search.requests() == [(1, first_ask(1, any_car, 10)), (2, first_ask(1, any_car, 20))]
}

test "an ad that two servers report is shown once, as last edited" {
  var search = marked_search()
  edited = Ad { ..car(1), price: 5, revision: 3 }
  (first, second) = each((car(1), edited), (edited, car(1)))
  expect search.hear(1, :found(1, [first])) == :waiting
  expect search.hear(2, :found(1, [second, car(2)])) == :finished
  expect search.results() == [edited, car(2)]
}

test "after a server has forgotten, answers from the earlier round don't count" {
  var search = marked_search()
  _ = search.hear(1, :found(1, [car(1)]))
  expect search.hear(2, :forgotten(1, 25)) == :next_round
  expect search.hear(1, :found(1, [car(1)])) == :waiting
  expect search.requests() == [(1, first_ask(2, any_car, 10)), (2, first_ask(2, any_car, 25))]
  expect search.results().is_empty()
}

test "a server that has crashed is asked again, and the others' answers still count" {
  var search = marked_search()
  expect search.hear(2, :crashed(0)) == :waiting
  expect search.requests() == [(1, first_ask(1, any_car, 10)), (2, first_ask(1, any_car, 20))]

  _ = search.hear(1, :found(1, [car(1)]))
  expect search.hear(2, :crashed(1)) == :waiting
  expect search.requests() == [(2, second_ask(1, any_car, 20))]
  expect search.hear(2, :found(1, [car(2)])) == :finished and search.results() == [car(1), car(2)]
}

test "a server knows when it has forgotten a departure" {
  var departures = Departures()
  departures.add(car(1), at(0h))
  departures.add(car(2), at(10h))
  expect departures.since(0, any_car) == [car(1), car(2)]

  departures.trim(at(25h))
  expect departures.since(0, any_car) is none and departures.since(1, any_car) == [car(2)]

  departures.crash()
  expect departures.since(0, any_car) is none and departures.since(1, any_car) == [car(2)]
  expect departures.since(2, any_car)?.size == 0
  expect [0, 1, 2].map(mark => departures.needs_disk(mark)) == [false, true, false]
}

test "an ad that has left is held to the cutoff by when it was listed, and not by when it left" {
  var departures = Departures()
  renewed = Ad { ..car(2), listed_at: at(5h) }
  for ad in [car(1), renewed] { departures.add(ad, at(10h)) }
  expect departures.since(0, cars_since(5h)) == [renewed]
}
