// The other tests trust the audit's silence, so these show that it notices each kind of breach.
import /src/nodes/samples { any_car, at, car, newer, older, sale }

const search = Event.search_started(1, any_car)
const seal = Event.shard_sealed(older)
const renewal = Event.changed(Change { ad: 1, revision: 1, action: :renew })
const gather = Event.move_started(older, 1, :survivor)
const copied = Event.stored(newer, older, car(1))

// The events follow ads 1 and 2 being posted to the older shard.
fn breaches(events: [Event], threshold: Int = 50, time: Duration = 1h) -> List<Breach> {
  var audit = Audit(threshold)
  for shard in [older, newer] { audit.observe(:shard_opened(shard), at(0s)) }
  for id in [1, 2] {
    audit.observe(:stored(older, inbox, car(id)), at(0s))
    audit.observe(:arrived(older, id), at(0s))
  }

  for event in events { audit.observe(event, at(time)) }
  audit.violations.map(violation => violation.breach)
}

fn shows(ads: [AdId]) -> Event { :search_finished(1, ads.map(id => car(id))) }

expect breaches([search, shows([2, 1])]).is_empty()
expect breaches([search, shows([1])]) == [:search_missed]
expect breaches([search, shows([1, 2, 1])]) == [:search_repeated]
expect breaches([:changed(sale(1)), search, shows([1, 2])]) == [:search_wrong]
expect breaches([search, shows([1])], time: 100h) == [:search_wrong]

// An ad that's sold during a search may be shown or not.
expect breaches([search, :changed(sale(1)), shows([1, 2])]).is_empty()
expect breaches([search, :changed(sale(1)), shows([2])]).is_empty()

expect breaches([:changed(sale(1)), :stored(newer, inbox, car(1))]) == [:posted_twice]
expect breaches([seal, :stored(older, inbox, car(3))]) == [:stored_late]
expect breaches([:shard_dropped(newer, 0), :stored(newer, inbox, car(3))]) == [:stored_late]
expect breaches([:changed(sale(1)), :changed(sale(1))]) == [:stray_change]

expect breaches([:changed(sale(1)), :shard_dropped(older, 0)]) == [:dropped_live]
expect breaches([:shard_dropped(older, 0)], time: 100h).is_empty()

test "a move has to carry the current copy of an ad that's being offered" {
  thinned = [seal, Event.changed(sale(2)), gather]
  expect breaches(thinned + [copied], 51).is_empty()
  expect breaches(thinned + [:changed(sale(1)), copied], 51) == [:stale_move]
  expect breaches(thinned + [:stored(newer, older, Ad { ..car(1), price: 1 })], 51) == [:stale_move]
  expect breaches(thinned + [:move_refused(older, 1), copied], 51) == [:stale_move]
}

// In these two the ads have expired, so only the transfer keeps the shard.
test "a source is needed from its offer until it hears the answer" {
  drop = Event.shard_dropped(older, 0)
  expect breaches([seal, gather, drop], time: 100h) == [:dropped_moving]
  expect breaches([seal, gather, copied, drop], time: 100h) == [:dropped_moving]

  answer = each(Event.move_refused(older, 1), Event.move_finished(older, 1, :survivor))
  expect breaches([seal, gather, answer, drop], time: 100h).is_empty()
}

test "a target is needed until the ad is released, whether it was moved or posted" {
  drop = Event.shard_dropped(newer, 0)
  moved = [seal, gather, copied, Event.move_finished(older, 1, :survivor)]
  expect breaches(moved + [drop], time: 100h) == [:dropped_moving]
  expect breaches(moved + [:arrived(newer, 1), drop], time: 100h).is_empty()

  posted = Event.stored(newer, inbox, car(3))
  expect breaches([posted, drop], time: 100h) == [:dropped_moving]
  expect breaches([posted, :arrived(newer, 3), drop], time: 100h).is_empty()
}

test "survivors leave only a sealed shard that's below the threshold" {
  expect breaches([seal, :changed(sale(2)), gather], threshold: 51).is_empty()
  expect breaches([seal, :changed(sale(2)), gather], threshold: 50) == [:emptied_early]
  expect breaches([:changed(sale(2)), gather], threshold: 51) == [:emptied_early]
}

test "an ad leaves as a renewal only if it was renewed after the seal" {
  move = Event.move_started(older, 1, :renewed)
  expect breaches([seal, renewal, move]).is_empty()
  expect breaches([renewal, seal, move]) == [:not_renewed]
  expect breaches([seal, move]) == [:not_renewed]
}

test "an ad that's posted or repriced during a search may be shown only as it matched" {
  expect breaches([search, :stored(older, inbox, car(3)), shows([1, 2, 3])]).is_empty()

  raise = Event.changed(Change { ad: 1, revision: 1, action: :reprice(2_000_000) })
  too_dear = Ad { ..car(1), price: 2_000_000, revision: 1 }
  expect breaches([search, raise, shows([2])]).is_empty()
  expect breaches([search, raise, :search_finished(1, [too_dear, car(2)])]) == [:search_wrong]
}
