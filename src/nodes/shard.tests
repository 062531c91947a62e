import ./ads { Change }
import ./ids { inbox }
import ./samples { any_car, at, car, cars_since, newer, sale }

// Holds ads 1 to 4, and was sealed at 1h.
fn full_shard(threshold: Percent) -> Shard {
  var shard = Shard(4, threshold)
  for id in 1..=4 {
    shard.apply(id, :signal(inbox, :offer(car(id))), at(1h))
    shard.apply(id, :signal(inbox, :released), at(1h))
  }

  shard
}

fn Shard.sell(edit self, ads: [AdId]) {
  for id in ads { @apply(id, :change(sale(id)), at(2h)) }
}

test "a full shard seals itself, and a sale frees no room" {
  var shard = full_shard(50)
  shard.sell([1])
  shard.apply(5, :signal(inbox, :offer(car(5))), at(3h))
  expect shard.sealed_at == at(1h) and shard.slot(5) == :vacant
  expect shard.held == 3 and shard.kilobytes == 400
}

test "survivors stay at the threshold, and leave below it" {
  var shard = full_shard(50)
  shard.sell([1, 2])
  shard.apply(4, :move_to(newer), at(3h))
  expect shard.slot(4) == :live(car(4))

  shard.sell([3])
  shard.apply(4, :move_to(newer), at(3h))
  expect shard.slot(4) == :leaving(car(4), newer)
}

test "a renewed ad moves on however many others are live" {
  var shard = full_shard(0)
  shard.apply(1, :change(Change { ad: 1, revision: 1, action: :renew }), at(2h))
  expect shard.slot(1) is :live(ad) and shard.move_reason(ad) == :renewed
}

test "an unfinished transfer keeps a shard, even after its ad has expired" {
  var shard = full_shard(50)
  shard.sell([1, 2, 3])
  shard.apply(4, :move_to(newer), at(3h))
  shard.apply(4, :expire, at(500h))
  expect not shard.can_be_dropped()

  shard.apply(4, :signal(newer, :accepted), at(500h))
  expect shard.can_be_dropped()
}

test "an open shard is kept even if it's empty" { expect not Shard(4, 50).can_be_dropped() }

test "a search skips only a shard that was sealed before its cutoff" {
  expect full_shard(50).is_skipped_by(cars_since(1h + 1ms))
  expect not full_shard(50).is_skipped_by(each(cars_since(1h), any_car))
  expect not Shard(4, 50).is_skipped_by(cars_since(1000h))
}

test "a skipped shard's renewed ad is found, as last edited, until it has left or ended" {
  var shard = full_shard(0)
  query = cars_since(2h)
  shard.apply(1, :change(Change { ad: 1, revision: 1, action: :renew }), at(2h))
  for id in [1, 2] {
    shard.apply(id, :change(Change { ad: id, revision: 2, action: :reprice(5) }), at(3h))
  }

  renewed = Ad { ..car(1), listed_at: at(2h), price: 5, revision: 2 }
  for input in [Input.move_to(newer), Input.signal(newer, :refused)] {
    shard.apply(1, input, at(4h))
    expect shard.is_skipped_by(query) and shard.matching(query, at(4h)) == [renewed]
  }

  expect shard.matching(cars_since(2h + 1ms), at(4h)) == []
  expect shard.matching(query, at(102h)) == []

  endings: List<List<Input>> = [
    [:move_to(newer), :signal(newer, :accepted)],
    [:change(sale(1))],
    [:expire],
  ]
  for input in each(endings) {
    shard.apply(1, input, at(if input is :expire { 102h } else { 5h }))
  }

  expect shard.matching(query, at(5h)) == [] and shard.renewed.is_empty()
}

test "an ad that's dated after its shard's seal is found, however the shard was sealed" {
  var shard = Shard(each(1, 2), 50)
  early = Ad { ..car(1), listed_at: at(9h) }
  shard.apply(1, :signal(inbox, :offer(early)), at(1h))
  shard.seal(at(1h))
  expect shard.matching(cars_since(5h), at(10h)) == [early]
}
