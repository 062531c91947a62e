// The other tests trust the audit's silence, so these show that it notices each kind of breach.
import /src/nodes/samples { any_car, at, car, newer, older, sale }

const search = Event.search_started(1, any_car)

// The events follow ads 1 and 2 being posted to the older shard.
fn breaches(events: [Event], threshold: Int = 50, time: Duration = 1h) -> List<Breach> {
  var audit = Audit(threshold)
  for shard in [older, newer] { audit.observe(:shard_opened(shard), at(0s)) }
  for id in [1, 2] { audit.observe(:stored(older, inbox, car(id)), at(0s)) }
  for event in events { audit.observe(event, at(time)) }
  audit.violations.map(violation => violation.breach)
}

fn shows(ads: [AdId]) -> Event { :search_finished(1, ads.map(id => car(id))) }

expect breaches([search, shows([2, 1])]).is_empty()
expect breaches([search, shows([1])]) == [:search_missed]
expect breaches([search, shows([1, 2, 1])]) == [:search_repeated]
expect breaches([:changed(sale(1)), search, shows([1, 2])]) == [:search_wrong]
expect breaches([search, shows([1])], time: 100h) == [:search_wrong]

// An ad that's sold during a search may be shown or not.
expect breaches([search, :changed(sale(1)), shows([1, 2])]).is_empty()
expect breaches([search, :changed(sale(1)), shows([2])]).is_empty()

expect breaches([:changed(sale(1)), :stored(newer, inbox, car(1))]) == [:posted_twice]
expect breaches([:changed(sale(1)), :stored(newer, older, car(1))]) == [:stale_move]
expect breaches([:stored(newer, older, Ad { ..car(1), price: 1 })]) == [:stale_move]
expect breaches([:changed(sale(1)), :changed(sale(1))]) == [:stray_change]

expect breaches([:changed(sale(1)), :shard_dropped(older, 0)]) == [:dropped_live]
expect breaches([:shard_dropped(older, 0)], time: 100h).is_empty()

expect breaches([:stored(newer, older, car(1)), :shard_dropped(newer, 0)], time: 100h)
  == [:dropped_moving]

expect breaches([:changed(sale(1)), :move_started(older, 2, :survivor)]) == [:emptied_early]
expect breaches([:changed(sale(1)), :move_started(older, 2, :survivor)], threshold: 51).is_empty()
expect breaches([:move_started(older, 2, :renewed)]) == [:emptied_early]

test "an ad that's posted or repriced during a search may be shown only as it matched" {
  expect breaches([search, :stored(older, inbox, car(3)), shows([1, 2, 3])]).is_empty()

  raise = Event.changed(Change { ad: 1, revision: 1, action: :reprice(2_000_000) })
  too_dear = Ad { ..car(1), price: 2_000_000, revision: 1 }
  expect breaches([search, raise, shows([2])]).is_empty()
  expect breaches([search, raise, :search_finished(1, [too_dear, car(2)])]) == [:search_wrong]
}
