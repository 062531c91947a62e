import ./ads { Change }
import ./ids { inbox }
import ./samples { at, car, newer, sale }

// Holds ads 1 to 4, and was sealed at 1h.
fn full_shard(threshold: Percent) -> Shard {
  var shard = Shard(4, threshold)
  for id in 1..=4 {
    shard.apply(id, :signal(inbox, :offer(car(id))), at(1h))
    shard.apply(id, :signal(inbox, :released), at(1h))
  }

  shard
}

fn Shard.sell(edit self, ads: [AdId]) {
  for id in ads { @apply(id, :change(sale(id)), at(2h)) }
}

test "a full shard seals itself, and a sale frees no room" {
  var shard = full_shard(50)
  shard.sell([1])
  shard.apply(5, :signal(inbox, :offer(car(5))), at(3h))
  expect shard.sealed_at == at(1h) and shard.slot(5) == :vacant
  expect shard.held == 3 and shard.kilobytes == 400
}

test "survivors stay at the threshold, and leave below it" {
  var shard = full_shard(50)
  shard.sell([1, 2])
  shard.apply(4, :move_to(newer), at(3h))
  expect shard.slot(4) == :live(car(4))

  shard.sell([3])
  shard.apply(4, :move_to(newer), at(3h))
  expect shard.slot(4) == :leaving(car(4), newer)
}

test "a renewed ad moves on however many others are live" {
  var shard = full_shard(0)
  shard.apply(1, :change(Change { ad: 1, revision: 1, action: :renew }), at(2h))
  expect shard.slot(1) is :live(ad) and shard.move_reason(ad) == :renewed
}

test "an unfinished transfer keeps a shard, even after its ad has expired" {
  var shard = full_shard(50)
  shard.sell([1, 2, 3])
  shard.apply(4, :move_to(newer), at(3h))
  shard.apply(4, :expire, at(500h))
  expect not shard.can_be_dropped()

  shard.apply(4, :signal(newer, :accepted), at(500h))
  expect shard.can_be_dropped()
}

test "an open shard is kept even if it's empty" { expect not Shard(4, 50).can_be_dropped() }
