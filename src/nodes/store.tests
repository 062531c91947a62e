import ./ids { inbox }
import ./samples { at, car, older, sale }

test "a shard is dropped after its last sale, and a late offer finds nowhere to land" {
  var store = Store()
  store.begin_period(1, [older], 5, 25)
  offer = Input.signal(inbox, :offer(car(1)))
  store.apply(older, 1, offer, at(1h))
  store.seal(older, at(1h))
  expect store.drop_if_finished(older) is none

  store.apply(older, 1, :signal(inbox, :released), at(2h))
  expect store.drop_if_finished(older) is none

  store.apply(older, 1, :change(sale(1)), at(3h))
  expect store.drop_if_finished(older)?.kilobytes == 100

  store.apply(older, 1, offer, at(4h))
  expect store.shards.is_empty() and store.slot(older, 1) == :vacant
}
