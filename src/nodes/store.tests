import ./ads { AdSize }
import ./samples { at, car, newer, older, sale }

test "a shard is dropped after its last sale, and a late offer finds nowhere to land" {
  var store = Store()
  store.begin_period(1, [older], 5, 25)
  offer = Input.signal(inbox, :offer(car(1)))
  store.apply(older, 1, offer, at(1h))
  store.seal(older, at(1h))
  expect store.drop_if_finished(older) is none

  store.apply(older, 1, :signal(inbox, :released), at(2h))
  expect store.drop_if_finished(older) is none

  store.apply(older, 1, :change(sale(1)), at(3h))
  expect store.drop_if_finished(older)?.kilobytes == 100

  store.apply(older, 1, offer, at(4h))
  expect store.shards.is_empty() and store.slot(older, 1) == :vacant
}

fn Store.offer(edit self, source: ShardId, id: AdId, kilobytes: AdSize) -> Bool {
  @apply(older, id, :signal(source, :offer(Ad { ..car(id), kilobytes })), at(1h))
  @slot(older, id) is not :vacant
}

test "new ads stop short of the reserve, and moved ones short of the disk's end" {
  var store = Store(Disk { megabytes: 4, reserve: 50 })
  store.begin_period(1, [older], 100, 25)
  expect store.offer(inbox, 1, 1000) and store.offer(inbox, 2, 1) and not store.offer(inbox, 3, 1)
  expect store.offer(newer, 4, 999) and store.offer(newer, 5, 1000) and store.offer(newer, 6, 1)

  // A repeated offer needs no room.
  expect store.offer(newer, 6, 1) and store.shards[older].is_open()
  expect not store.offer(newer, 7, 1) and not store.shards[older].is_open()
  expect store.kilobytes == 3001
}
