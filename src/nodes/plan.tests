import ./ids { inbox }
import ./samples { at, newer }

test "a router takes turns, skips shards that refused, and ignores late plans" {
  var router = Router()
  router.learn(Plan { period: 2, hosts: [2, 3] })
  expect List.filled_by(3, _ => router.next_target(inbox)?.host else 0) == [2, 3, 2]

  router.avoid(ShardId { period: 2, number: 2, host: 3 })
  router.learn(Plan { period: each(1, 2), hosts: [2, 3] })
  expect router.next_target(inbox) == newer and router.next_target(inbox) == newer

  router.avoid(newer)
  expect router.next_target(inbox) is none
}

test "an ad never moves within its own period" {
  var router = Router()
  router.learn(Plan { period: 2, hosts: [2, 3] })
  expect router.next_target(newer) is none
}

test "each server takes all the shards in turn, in an order of its own that's new after a crash" {
  plan = Plan { period: 2, hosts: List.filled(20, 1) }
  orders = [(1, 0s), (2, 0s), (1, 1h)].map(((server, time)) => {
    var router = Router()
    router.learn(plan, :shuffled(server, at(time)))
    List.filled_by(20, _ => {
      // Hearing the plan again doesn't start the turns again.
      router.learn(plan, :shuffled(server, at(2h)))
      router.next_target(inbox) else panic("no shard has refused")
    })
  })

  expect orders.all(order => order.sorted() == plan.shards())
  expect orders[0] != orders[1] and orders[0] != orders[2]
}
