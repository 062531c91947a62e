import ./ids { inbox }
import ./samples { newer }

test "a router takes turns, skips shards that refused, and ignores late plans" {
  var router = Router()
  router.learn(Plan { period: 2, hosts: [2, 3] })
  expect List.filled_by(3, _ => router.next_target(inbox)?.host else 0) == [2, 3, 2]

  router.avoid(ShardId { period: 2, number: 2, host: 3 })
  router.learn(Plan { period: each(1, 2), hosts: [2, 3] })
  expect router.next_target(inbox) == newer and router.next_target(inbox) == newer

  router.avoid(newer)
  expect router.next_target(inbox) is none
}

test "an ad never moves within its own period" {
  var router = Router()
  router.learn(Plan { period: 2, hosts: [2, 3] })
  expect router.next_target(newer) is none
}
