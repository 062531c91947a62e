import ./samples { at, car, newer, older, sale }

fn Slot.given(self, input: Input) -> Slot { @after(input, true, at(1h)) }

test "a transfer takes an offer, an acceptance and a release" {
  source = Slot.live(car(1)).given(:move_to(newer))
  expect source.reminder() == (newer, :offer(car(1)))

  target = Slot.vacant.given(:signal(older, :offer(car(1))))
  expect target.reply(older, :offer(car(1))) == :accepted
  expect source.given(:signal(newer, :accepted)) == :moved
  expect Slot.moved.reply(newer, :accepted) == :released
  expect target.given(:signal(older, :released)) == :live(car(1))
}

test "a closed shard refuses an offer, and the ad is live again at its source" {
  target = Slot.vacant.after(:signal(older, :offer(car(1))), false, at(1h))
  expect target == :vacant and target.reply(older, :offer(car(1))) == :refused
  expect Slot.leaving(car(1), newer).given(:signal(newer, :refused)) == :live(car(1))
}

test "a late answer from an earlier target is ignored" {
  source = Slot.leaving(car(1), ShardId { ..newer, number: 2 })
  expect source.given(:signal(newer, each(Signal.refused, Signal.accepted))) == source
}

test "a late offer doesn't bring back a sold ad" {
  target = Slot.live(car(1)).given(:change(sale(1)))
  expect target.confirms(sale(1))
  expect target.given(:signal(older, :offer(car(1)))) == :sold(9)
}

test "a sale has to wait until the transfer is finished" {
  slot = each(Slot.leaving(car(1), newer), Slot.arriving(car(1), older))
  expect slot.given(:change(sale(1))) == slot and not slot.confirms(sale(1))
}

test "a source that has been dropped still releases the ad" {
  expect Slot.vacant.reply(newer, :accepted) == :released
}
