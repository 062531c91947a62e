// The other tests trust the audit's silence, so these show that it notices each kind of breach.
import random
import /src/nodes/ads { AdSize }
import /src/nodes/planner { Policy }
import /src/nodes/samples { any_car, at, car, cars_since, newer, older, sale }
import ./cluster { Cluster }
import ./network { Faults }

const search = Event.search_started(1, any_car)
const seal = Event.shard_sealed(older)
const renewal = Event.changed(Change { ad: 1, revision: 1, action: :renew })
const gather = Event.move_started(older, 1, :survivor)
const copied = Event.stored(newer, older, car(1))

// Observes the event, just after its seller has asked for it.
fn Audit.observe_as_asked(edit self, event: Event, now: Moment) {
  match event {
    :stored(_, source, ad) if source == inbox => @observe(:asked(:post(ad)), now)
    :changed(change) => @observe(:asked(:change(change.ad, 100h, change.action)), now)
    else => {}
  }

  @observe(:told(event), now)
}

// Ads 1 and 2 have been posted to the older shard.
fn two_ads(threshold: Int, disk: Disk? = none) -> Audit {
  var audit = Audit(threshold, disk)
  for shard in [older, newer] { audit.observe(:told(:shard_opened(shard)), at(0s)) }
  for id in [1, 2] {
    audit.observe_as_asked(:stored(older, inbox, car(id)), at(0s))
    audit.observe(:told(:arrived(older, id)), at(0s))
  }

  audit
}

fn breaches(events: [Event], threshold: Int = 50, time: Duration = 1h) -> List<Breach> {
  var audit = two_ads(threshold)
  for event in events { audit.observe_as_asked(event, at(time)) }
  audit.violations.map(violation => violation.breach)
}

// Each happening comes at its own time, and the audit takes stock at the end.
fn breaches_by(end: Duration, log: [(Duration, Happening)], disk: Disk? = none) -> List<Breach> {
  var audit = two_ads(100, disk)
  for (time, happening) in log { audit.observe(happening, at(time)) }
  _ = audit.take_stock(at(end))
  audit.violations.map(violation => violation.breach)
}

fn shows(ads: [AdId]) -> Event { :search_finished(1, ads.map(id => car(id))) }

expect breaches([search, shows([2, 1])]).is_empty()
expect breaches([search, shows([1])]) == [:search_missed]
expect breaches([search, shows([1, 2, 1])]) == [:search_repeated]
expect breaches([:changed(sale(1)), search, shows([1, 2])]) == [:search_wrong]
expect breaches([search, shows([1])], time: 100h) == [:search_wrong]

// An ad that's sold during a search may be shown or not.
expect breaches([search, :changed(sale(1)), shows([1, 2])]).is_empty()
expect breaches([search, :changed(sale(1)), shows([2])]).is_empty()

expect breaches([:changed(sale(1)), :stored(newer, inbox, car(1))]) == [:posted_twice]
expect breaches([seal, :stored(older, inbox, car(3))]) == [:stored_late]
expect breaches([:shard_dropped(newer, 0), :stored(newer, inbox, car(3))]) == [:stored_late]
expect breaches([:changed(sale(1)), :changed(sale(1))]) == [:stray_change]

expect breaches([:changed(sale(1)), :shard_dropped(older, 0)]) == [:dropped_live]
expect breaches([:shard_dropped(older, 0)], time: 100h).is_empty()

test "a move has to carry the current copy of an ad that's being offered" {
  thinned = [seal, Event.changed(sale(2)), gather]
  expect breaches(thinned + [copied], 51).is_empty()
  expect breaches(thinned + [:changed(sale(1)), copied], 51) == [:stale_move]
  expect breaches(thinned + [:stored(newer, older, Ad { ..car(1), price: 1 })], 51) == [:stale_move]
  expect breaches(thinned + [:move_refused(older, 1), copied], 51) == [:stale_move]
}

// In these two the ads have expired, so only the transfer keeps the shard.
test "a source is needed from its offer until it hears the answer" {
  drop = Event.shard_dropped(older, 0)
  expect breaches([seal, gather, drop], time: 100h) == [:dropped_moving]
  expect breaches([seal, gather, copied, drop], time: 100h) == [:dropped_moving]

  answer = each(Event.move_refused(older, 1), Event.move_finished(older, 1, :survivor))
  expect breaches([seal, gather, answer, drop], time: 100h).is_empty()
}

test "a target is needed until the ad is released, whether it was moved or posted" {
  drop = Event.shard_dropped(newer, 0)
  moved = [seal, gather, copied, Event.move_finished(older, 1, :survivor)]
  expect breaches(moved + [drop], time: 100h) == [:dropped_moving]
  expect breaches(moved + [:arrived(newer, 1), drop], time: 100h).is_empty()

  posted = Event.stored(newer, inbox, car(3))
  expect breaches([posted, drop], time: 100h) == [:dropped_moving]
  expect breaches([posted, :arrived(newer, 3), drop], time: 100h).is_empty()
}

test "survivors leave only a sealed shard that's below the threshold" {
  expect breaches([seal, :changed(sale(2)), gather], threshold: 51).is_empty()
  expect breaches([seal, :changed(sale(2)), gather], threshold: 50) == [:emptied_early]
  expect breaches([:changed(sale(2)), gather], threshold: 51) == [:emptied_early]
}

test "an ad leaves as a renewal only if it was renewed after the seal" {
  move = Event.move_started(older, 1, :renewed)
  expect breaches([seal, renewal, move]).is_empty()
  expect breaches([renewal, seal, move]) == [:not_renewed]
  expect breaches([seal, move]) == [:not_renewed]
}

test "an ad that's posted or repriced during a search may be shown only as it matched" {
  expect breaches([search, :stored(older, inbox, car(3)), shows([1, 2, 3])]).is_empty()

  raise = Event.changed(Change { ad: 1, revision: 1, action: :reprice(2_000_000) })
  too_dear = Ad { ..car(1), price: 2_000_000, revision: 1 }
  expect breaches([search, raise, shows([2])]).is_empty()
  expect breaches([search, raise, :search_finished(1, [too_dear, car(2)])]) == [:search_wrong]
}

test "a search has to show an ad that's as new as its cutoff, and none that's older" {
  expect breaches([:search_started(1, cars_since(0s)), shows([1])]) == [:search_missed]
  expect breaches([:search_started(1, cars_since(1ms)), shows([])]).is_empty()
  expect breaches([:search_started(1, cars_since(1ms)), shows([1])]) == [:search_wrong]
}

test "an old ad has to be shown if it was renewed before a search, and may be if during it" {
  fresh = Event.search_started(1, cars_since(1h))
  shows_renewed = Event.search_finished(1, [Ad { ..car(1), listed_at: at(1h), revision: 1 }])
  expect breaches([seal, renewal, fresh, shows_renewed]).is_empty()
  expect breaches([seal, renewal, fresh, shows([])]) == [:search_missed]
  expect breaches([fresh, renewal, each(shows_renewed, shows([]))]).is_empty()
  expect breaches([fresh, renewal, shows([1])]) == [:search_wrong]
}

const asks_to_sell = Happening.asked(:change(1, 100h, :sell))
const asks_to_renew = Happening.asked(:change(1, 100h, :renew))
const asks_to_post = Happening.asked(:post(car(3)))
const sold = Happening.told(:changed(sale(1)))

test "only what a seller asked for may take effect, in the order asked" {
  expect breaches_by(2h, [(1h, sold)]) == [:stray_change]
  expect breaches_by(2h, [(1h, asks_to_renew), (1h, asks_to_sell), (1h, sold)]) == [:stray_change]

  altered = Happening.told(:stored(older, inbox, Ad { ..car(3), price: 1 }))
  expect breaches_by(2h, [(1h, altered)]) == [:stray_post]
  expect breaches_by(2h, [(1h, asks_to_post), (1h, altered)]) == [:stray_post]
}

test "a post, a sale or a renewal that never takes effect is noticed, even once the ad is gone" {
  request = each(asks_to_post, asks_to_sell, asks_to_renew)
  expect breaches_by(4h - 1ms, [(1h, request)]).is_empty()
  expect breaches_by(each(4h, 200h), [(1h, request)]) == [:ignored]
}

// Ad 1 is free to move, and its seller has asked to sell it.
const selling: List<(Duration, Happening)> = [
  (0s, :told(seal)),
  (0s, :asked(:change(2, 100h, :sell))),
  (0s, :told(:changed(sale(2)))),
  (1h, asks_to_sell),
]

test "a setback restarts the wait, but doesn't excuse one that was already too long" {
  setback = each(
    Happening.held_up(1),
    Happening.change_held_up(1, older.host),
    Happening.outage(older.host, at(3h)),
    Happening.told(gather),
  )
  expect breaches_by(6h - 1ms, selling + [(3h, setback)]).is_empty()
  expect breaches_by(6h, selling + [(3h, setback)]) == [:ignored]
  expect breaches_by(5h, selling + [(4h, setback)]) == [:ignored]
}

test "a change waits out a crash, and may lapse with its ad, but not for another ad's setback" {
  expect breaches_by(200h, [(1h, asks_to_sell), (2h, :outage(older.host, at(97h)))]).is_empty()
  expect breaches_by(200h, [(1h, asks_to_sell), (2h, :outage(older.host, at(96h)))]) == [:ignored]
  expect breaches_by(4h, [(1h, asks_to_sell), (3h, :held_up(2))]) == [:ignored]
}

const trouble_elsewhere: List<Happening> = [:planning_held_up, :outage(newer.host, at(3h))]

test "an ad that's at rest isn't excused by the planning, or by another server's troubles" {
  trouble = each(trouble_elsewhere + [:change_held_up(1, newer.host)])
  expect breaches_by(4h, [(1h, asks_to_sell), (3h, trouble)]) == [:ignored]
}

test "an ad that's being posted is excused by the planning, and by any server's crash" {
  trouble = each(trouble_elsewhere)
  expect breaches_by(6h - 1ms, [(1h, asks_to_post), (3h, trouble)]).is_empty()
  expect breaches_by(6h, [(1h, asks_to_post), (3h, trouble)]) == [:ignored]
  expect breaches_by(5h, [(0s, asks_to_post), (3h, trouble)]) == [:ignored]
}

test "so is an ad that's moving, but only until it comes to rest" {
  trouble = each(trouble_elsewhere)
  moving = selling + [(1h, Happening.told(gather)), (3h, trouble)]
  expect breaches_by(6h - 1ms, moving).is_empty()
  expect breaches_by(6h, moving) == [:ignored]

  endings: List<List<Event>> = [
    [:move_refused(older, 1)],
    [copied, :move_finished(older, 1, :survivor), :arrived(newer, 1)],
  ]
  at_rest = moving + each(endings).map(event => (5h, Happening.told(event)))
  expect breaches_by(8h - 1ms, at_rest).is_empty()
  expect breaches_by(8h, at_rest + [(7h, :planning_held_up)]) == [:ignored]
}

test "a change that takes effect too late is noticed" {
  expect breaches_by(9h, [(1h, asks_to_sell), (3h, sold)]).is_empty()
  expect breaches_by(9h, [(1h, asks_to_sell), (4h, sold)]) == [:ignored]
}

// The audit isn't told of the sale, so it takes the server for one that ignores the later edit.
test "the audit catches a server that ignores a change, though other servers' copies are lost" {
  policy = Policy { servers: 100, capacity: 10, threshold: 25, period_length: 168h }
  faults = Faults { lost: 30, repeated: 0, late: 0, max_delay: 1h }
  var cluster = Cluster(policy, faults, random.new(each(0..5))), audit = Audit(policy.threshold)
  cluster.schedule(at(0s), :command(:post(car(1))))
  cluster.schedule(at(10h), :command(:change(1, 100h, :sell)))
  cluster.schedule(at(20h), :command(:change(1, 100h, :reprice(5))))
  for (now, happening) in cluster.run_for(90h) {
    if happening is not :asked(:change(_, _, :sell)) | :told(:changed(_)) {
      audit.observe(happening, now)
    }
  }

  _ = audit.take_stock(cluster.now)
  expect audit.violations.map(violation => violation.breach) == [:ignored]
}

const roomy = Disk { megabytes: 100, reserve: 10 }

test "only an expired ad that's waiting may be turned away, and it may never be stored" {
  waits = [(1h, asks_to_post), (2h, Happening.outage(older.host, at(100h)))]
  turned_away = Happening.told(:turned_away(3))
  expect breaches_by(200h, waits + [(100h, turned_away)], roomy).is_empty()
  expect breaches_by(200h, waits + [(100h - 1ms, turned_away)], roomy) == [:turned_away]
  expect breaches_by(200h, waits + [(100h, turned_away), (101h, turned_away)], roomy)
    == [:turned_away]
  expect breaches_by(200h, [(100h, :told(:turned_away(1)))], roomy) == [:turned_away]
  expect breaches_by(200h, waits + [(100h, turned_away)]) == [:turned_away]

  stored = Happening.told(:stored(older, inbox, car(3)))
  expect breaches_by(200h, waits + [(100h, turned_away), (101h, stored)], roomy) == [:stray_post]
}

// 1,100 kB are outside the reserve, so ads 1 and 2 fill the older shard's server.
const tight = Disk { megabytes: 2, reserve: 45 }

fn posting(
  time: Duration,
  shard: ShardId,
  id: AdId,
  kilobytes: AdSize,
) -> List<(Duration, Happening)> {
  ad = Ad { ..car(id), kilobytes }
  [
    (time, :asked(:post(ad))),
    (time, :told(:stored(shard, inbox, ad))),
    (time, :told(:arrived(shard, id))),
  ]
}

test "a server may take a new ad only with 1 MB free outside its reserve" {
  expect breaches_by(1h, posting(0s, newer, 4, 100) + posting(0s, newer, 5, 999), tight).is_empty()
  expect breaches_by(1h, posting(0s, newer, 4, 101) + posting(0s, newer, 5, 1), tight) == [:no_room]
}

test "a moved ad may use the reserve, but needs 1 MB free too" {
  move = [seal, Event.changed(sale(2)), gather, copied]
  last = each(900, 901)
  var audit = two_ads(100, tight)
  for (_, happening) in posting(0s, newer, 4, 100) + posting(0s, newer, 5, u16(last)) {
    audit.observe(happening, at(0s))
  }

  for event in move { audit.observe_as_asked(event, at(1h)) }
  expect audit.violations.any(violation => violation.breach is :no_room) == (last == 901)
}

// Both servers are full, and ad 3 is waiting.
fn no_room() -> List<(Duration, Happening)> { posting(0s, newer, 4, 500) + [(1h, asks_to_post)] }

const frees_room: List<(Duration, Happening)> = [
  (50h, :asked(:change(4, 100h, :sell))),
  (50h, :told(:changed(sale(4)))),
  (50h, :told(:shard_dropped(newer, 500))),
]

test "while no server has room a post may wait, but only until it can be turned away" {
  expect breaches_by(103h - 1ms, no_room(), tight).is_empty()
  expect breaches_by(103h, no_room(), tight) == [:ignored]
}

test "once a server has room, posting mustn't stand still for three hours" {
  expect breaches_by(53h - 1ms, no_room() + frees_room, tight).is_empty()
  expect breaches_by(53h, no_room() + frees_room, tight) == [:ignored]
}

test "while one server is full, a post may wait as long as others get in or are held up" {
  others = each([posting(3h, newer, 4, 1), [(2h, :asked(:post(car(4)))), (3h, :held_up(4))]])
  waits = [(1h, asks_to_post)] + others
  expect breaches_by(6h - 1ms, waits, tight).is_empty()
  expect breaches_by(6h, waits, tight).has(:ignored)

  // With no server full, that's no excuse.
  expect breaches_by(4h, waits, roomy) == [:ignored]
}

test "a standstill is noticed, though posting resumes or the room runs out afterward" {
  expect breaches_by(5h, [(1h, asks_to_post)] + posting(4h, newer, 4, each(1, 500)), tight)
    == [:ignored]
}

test "lack of room never excuses a change" {
  expect breaches_by(4h, no_room() + [(1h, asks_to_sell)], tight) == [:ignored]
}

// Ad 3 came at 1h, and its offer was refused.
fn refused(lacks_room: Bool) -> List<(Duration, Happening)> {
  [
    (1h, :asked(:post(Ad { ..car(3), listed_at: at(1h), lifetime: 2h }))),
    (1h, :offered(3, older)),
    (1h, :refusal_heard(3, older, lacks_room)),
  ]
}

fn offering(time: Duration) -> List<(Duration, Happening)> {
  [(time, :asked(:post(Ad { ..car(4), listed_at: at(time) }))), (time, :offered(4, newer))]
}

test "no ad may be offered while an unexpired one that came over an hour earlier waits for room" {
  expect breaches_by(3h, refused(true) + offering(2h + 1ms), roomy) == [:jumped_line]
  expect breaches_by(3h, refused(true) + offering(each(2h, 3h)), roomy).is_empty()
  expect breaches_by(3h, refused(false) + offering(2h + 1ms), roomy).is_empty()
}

test "an ad holds up the others until its offer's answer is overdue, and again once it's refused" {
  offered = refused(true) + [(2h, Happening.offered(3, newer))]
  expect breaches_by(3h, offered + offering(2h + 200ms), roomy) == [:jumped_line]
  expect breaches_by(3h, offered + offering(2h + 201ms), roomy).is_empty()

  // A late copy of the first refusal answers nothing.
  shard = each(older, newer)
  log = offered + offering(2h + 1m) + [(2h + 2m, Happening.refusal_heard(3, shard, false))]
  expect breaches_by(3h, log + [(2h + 3m, :offered(4, newer))], roomy).has(:jumped_line)
    == (shard == newer)
}
