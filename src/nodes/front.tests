import ./disk { Disk }
import ./handoff { Signal }
import ./ids { ShardId }
import ./messages { Event }
import ./plan { Plan }
import ./samples { at, car, older }

const policy = Policy { servers: 2, capacity: 10, threshold: 25, period_length: 96h }

fn Front.retried(edit self, time: Duration) -> List<(NodeId, Message)> {
  var out = Outbox {}
  @retry(at(time), edit out)
  out.messages
}

test "a new ad is offered to one shard until that refuses it" {
  var front = Front(policy), out = Outbox {}
  front.submit(:post(car(1)), at(0s), edit out)
  offer = Transfer { ad: 1, from: inbox, to: older, signal: :offer(car(1)) }
  expect front.retried(1m) == [(1, :transfer(offer))]

  front.receive(
    :transfer(Transfer { ad: 1, from: older, to: inbox, signal: :refused }),
    at(1m),
    edit out,
  )
  other = ShardId { period: 1, number: 2, host: 2 }
  expect front.retried(2m) == [(2, :transfer(Transfer { ..offer, to: other }))]
}

test "changes go one at a time, and are tried for as long as the ad could be live" {
  var front = Front(policy), out = Outbox {}
  front.submit(:change(1, 100h, :renew), at(0s), edit out)
  front.submit(:change(1, 100h, :sell), at(0s), edit out)
  renewal = Change { ad: 1, revision: 1, action: :renew }
  expect front.retried(1m) == [(1, :change(renewal)), (2, :change(renewal))]

  for _ in 0..2 { front.receive(:confirmed(renewal), at(10h), edit out) }
  sale = Change { ad: 1, revision: 2, action: :sell }
  expect front.retried(110h) == [(1, :change(sale)), (2, :change(sale))]
  expect front.retried(111h).is_empty() and front.backlogs.is_empty()
}

const one_disk = Policy { ..policy, servers: 1, disk: Disk { megabytes: 1, reserve: 0 } }

fn Front.events_at(edit self, time: Duration) -> List<Event> {
  var out = Outbox {}
  @retry(at(time), edit out)
  out.events
}

fn Front.hear(edit self, transfer: Transfer, time: Duration) {
  var out = Outbox {}
  @receive(:transfer(transfer), at(time), edit out)
}

const refusal = Transfer { ad: 1, from: older, to: inbox, signal: :refused }

test "a waiting ad is turned away when it expires, but only if there are disks" {
  disk = each(one_disk.disk, none)
  var front = Front(Policy { ..one_disk, disk }), out = Outbox {}
  front.submit(:post(car(1)), at(0s), edit out)
  front.hear(refusal, 1m)
  expect front.events_at(100h - 1ms) == []
  expect front.events_at(100h).has(:turned_away(1)) == (disk is not none)
}

test "an expired ad stays until its offer is answered, and is then turned away only if refused" {
  var front = Front(one_disk), out = Outbox {}
  front.submit(:post(car(1)), at(0s), edit out)
  expect front.events_at(200h) == []

  signal = each(Signal.refused, Signal.accepted)
  front.hear(Transfer { ..refusal, signal }, 200h)
  expect front.events_at(201h).has(:turned_away(1)) == (signal is :refused)
}

test "nothing is sent about an ad that was turned away, whatever its seller asks" {
  var front = Front(one_disk), out = Outbox {}
  front.submit(:post(car(1)), at(0s), edit out)
  front.hear(refusal, 1m)
  front.submit(:change(1, 100h, :renew), at(90h), edit out)
  expect front.retried(100h) == []

  out = Outbox {}
  front.submit(:change(1, 100h, :sell), at(110h), edit out)
  front.receive(:plan(Plan { period: 2, hosts: [1] }), at(110h), edit out)
  expect out.messages == [] and front.retried(111h) == []
}

const next_shard = ShardId { period: 2, number: 1, host: 1 }

fn offered(messages: [(NodeId, Message)]) -> List<AdId> {
  messages.filter_map(sent => if sent.1 is :transfer(transfer) { transfer.ad } else { none })
}

// Ad 1 was refused for lack of room, and ads 4, 3 and 2 came after it. Its seller has sold it.
fn with_four_waiting() -> Front {
  var front = Front(Policy { ..one_disk, capacity: 2 }), out = Outbox {}
  front.submit(:post(car(1)), at(0s), edit out)
  front.submit(:change(1, 100h, :renew), at(0s), edit out)
  front.hear(Transfer { ..refusal, lacks_room: true }, 1s)
  for id in [4, 3, 2] {
    front.submit(:post(Ad { ..car(id), listed_at: at(5h - 1h * id) }), at(5h - 1h * id), edit out)
  }

  front.submit(:change(1, 100h, :sell), at(3h), edit out)
  expect front.retried(4h) == []

  front.receive(:plan(Plan { period: 2, hosts: [1] }), at(5h), edit out)
  front
}

test "ads that wait for room are offered oldest first, and no more at once than could be taken" {
  var front = with_four_waiting()
  expect offered(front.retried(5h)) == [1, 4] and offered(front.retried(6h)) == [1, 4]

  front.hear(Transfer { ad: 4, from: next_shard, to: inbox, signal: :accepted }, 6h)
  expect offered(front.retried(7h)) == [1, 3]
}

test "a waiting ad's changes are sent once it's posted, in order" {
  var front = with_four_waiting(), out = Outbox {}
  expect front.retried(5h).all(sent => sent.1 is :transfer(_))

  front.hear(Transfer { ad: 1, from: next_shard, to: inbox, signal: :accepted }, 5h)
  renewal = Change { ad: 1, revision: 1, action: :renew }
  expect front.retried(5h + 1m).has((1, :change(renewal)))
  front.receive(:confirmed(renewal), at(5h + 1m), edit out)
  expect out.messages == [(1, :change(Change { ad: 1, revision: 2, action: :sell }))]
}

test "an ad that expires on the waitlist is turned away, even if there's room by then" {
  var front = with_four_waiting()
  expect front.events_at(101h) == [:turned_away(1), :turned_away(4)]
  expect offered(front.retried(101h + 1m)) == [3, 2]
}

fn Front.post(edit self, id: AdId, time: Duration) -> List<AdId> {
  var out = Outbox {}
  @submit(:post(Ad { ..car(id), listed_at: at(time) }), at(time), edit out)
  offered(out.messages)
}

fn Front.hear_from(edit self, from: ShardId, ad: AdId, signal: Signal, time: Duration) {
  @hear(Transfer { ad, from, to: inbox, signal, lacks_room: signal is :refused }, time)
}

const other_shard = ShardId { period: 2, number: 2, host: 2 }

// Ads 1 to 3 came two hours apart, and are in line. At 5h, there's a shard on each of the hosts.
fn with_spaced_line(hosts: List<NodeId>) -> Front {
  var front = Front(Policy { ..one_disk, disk: Disk { megabytes: 100, reserve: 0 } })
  var out = Outbox {}
  _ = front.post(1, 0s)
  front.hear_from(older, 1, :refused, 1s)
  for id in [2, 3] { _ = front.post(id, 2h * (id - 1)) }
  front.receive(:plan(Plan { period: 2, hosts }), at(5h), edit out)
  front
}

test "an ad waits for those that came over an hour earlier, though there's room for all" {
  var front = with_spaced_line([1])
  for id in 1..=3 {
    expect offered(front.retried(5h + 1m * id)) == [id]
    if id == 3 { expect front.post(4, 5h + 3m) == [] }
    front.hear_from(next_shard, id, :accepted, 5h + 1m * id)
  }

  expect offered(front.retried(5h + 4m)) == [4]
  front.hear_from(next_shard, 4, :accepted, 5h + 4m)
  expect front.post(5, 5h + 4m) == [5]
}

test "an unanswered offer holds up the line for one repeat, and then only its own server" {
  var front = with_spaced_line([1, 2])
  for time in [5h, 5h + 1m] { expect offered(front.retried(time)) == [1] }
  for id in [2, 3] {
    messages = front.retried(5h + 1m * id)
    expect offered(messages) == [1, id] and messages.map(sent => sent.0) == [1, 2]
    front.hear_from(other_shard, id, :accepted, 5h + 1m * id)
  }
}

test "an ad that's refused after it was passed has its place back, even ahead of a repeated offer" {
  var front = with_spaced_line([1, 2])
  for minutes in 0..3 { _ = front.retried(5h + 1m * minutes) }
  front.hear_from(next_shard, 1, :refused, 6h)
  expect offered(front.retried(6h)) == []
  expect offered(front.retried(6h + 1m)) == [1]
}

test "ads that come while no shard is open are lined up, though the last line has all expired" {
  var front = Front(one_disk), out = Outbox {}
  _ = front.post(1, 0s)
  front.hear_from(older, 1, :refused, 1s)
  expect front.events_at(100h) == [:turned_away(1)]

  for id in [2, 3] { _ = front.post(id, 100h + 2h * id) }
  front.receive(:plan(Plan { period: 2, hosts: [1] }), at(110h), edit out)
  expect offered(front.retried(110h)) == [2]
}
