import ./ids { ShardId }
import ./samples { at, car, older }

const policy = Policy { servers: 2, capacity: 10, threshold: 25, period_length: 96h }

fn Front.retried(edit self, time: Duration) -> List<(NodeId, Message)> {
  var out = Outbox {}
  @retry(at(time), edit out)
  out.messages
}

test "a new ad is offered to one shard until that refuses it" {
  var front = Front(policy), out = Outbox {}
  front.submit(:post(car(1)), at(0s), edit out)
  offer = Transfer { ad: 1, from: inbox, to: older, signal: :offer(car(1)) }
  expect front.retried(1m) == [(1, :transfer(offer))]

  front.receive(
    :transfer(Transfer { ad: 1, from: older, to: inbox, signal: :refused }),
    at(1m),
    edit out,
  )
  other = ShardId { period: 1, number: 2, host: 2 }
  expect front.retried(2m) == [(2, :transfer(Transfer { ..offer, to: other }))]
}

test "changes go one at a time, and are tried for as long as the ad could be live" {
  var front = Front(policy), out = Outbox {}
  front.submit(:change(1, 100h, :renew), at(0s), edit out)
  front.submit(:change(1, 100h, :sell), at(0s), edit out)
  renewal = Change { ad: 1, revision: 1, action: :renew }
  expect front.retried(1m) == [(1, :change(renewal)), (2, :change(renewal))]

  for _ in 0..2 { front.receive(:confirmed(renewal), at(10h), edit out) }
  sale = Change { ad: 1, revision: 2, action: :sell }
  expect front.retried(110h) == [(1, :change(sale)), (2, :change(sale))]
  expect front.retried(111h).is_empty() and front.backlogs.is_empty()
}
