import ./disk { Disk }
import ./handoff { Signal }
import ./ids { inbox }
import ./samples { any_car, at, car, cars_since, first_ask, newer, older, sale, second_ask }
import ./shard { Percent }

const policy = Policy { servers: 2, capacity: 10, threshold: 25, period_length: 96h }
const second_plan = Message.plan(Plan { period: 2, hosts: [2] })

fn started(id: NodeId) -> Server {
  var out = Outbox {}
  Server(id, policy, at(0s), edit out)
}

fn signal(from: ShardId, to: ShardId, signal: Signal) -> Message {
  :transfer(Transfer { ad: 1, from, to, signal })
}

// Returns what the server sends in response.
fn Server.given(edit self, message: Message, time: Duration = 1h) -> List<Message> {
  var out = Outbox {}
  @receive(message, at(time), edit out)
  out.messages.map(sent => sent.1)
}

fn Server.swept(edit self, time: Duration) -> List<Message> {
  var out = Outbox {}
  @sweep(at(time), edit out)
  out.messages.map(sent => sent.1)
}

test "an offer that overtakes its plan is neither taken nor refused" {
  var server = started(2)
  offer = signal(older, newer, :offer(car(1)))
  expect server.given(offer).is_empty()

  _ = server.given(second_plan)
  expect server.given(offer) == [signal(newer, older, :accepted)]
}

test "a move that's delayed past a sale, a drop, a crash and its own plan brings nothing back" {
  var server = started(2)
  offer = signal(older, newer, :offer(car(1)))
  for message in [second_plan, offer, signal(older, newer, :released)] { _ = server.given(message) }
  expect server.given(:change(sale(1))) == [:confirmed(sale(1))]
  expect server.given(offer).is_empty()

  _ = server.given(:plan(Plan { period: 3, hosts: [1] }))
  _ = server.swept(2h)
  server.crash()
  _ = server.given(second_plan, 3h)
  expect server.given(offer, 3h) == [signal(newer, older, :refused)]
  expect server.store.shards.is_empty()
}

test "a search still finds an ad that left after its mark, though the shard has been dropped" {
  var server = started(1)
  _ = server.given(signal(inbox, older, :offer(car(1))))
  _ = server.given(signal(inbox, older, :released))
  _ = server.given(second_plan)
  _ = server.given(:change(Change { ad: 1, revision: 1, action: :renew }), 2h)
  expect server.answer(:mark, at(2h)) == :marked(0)

  renewed = Ad { ..car(1), listed_at: at(2h), revision: 1 }
  expect server.swept(3h).has(signal(older, newer, :offer(renewed)))
  expect server.given(signal(newer, older, :accepted), 3h) == [signal(older, newer, :released)]
  _ = server.swept(4h)
  expect server.store.shards.is_empty()
  expect server.answer(first_ask(1, any_car, 0), at(4h)) == :found(1, [renewed])
  expect server.answer(first_ask(1, any_car, 1), at(4h)) == :found(1, [])

  server.crash()
  expect server.answer(first_ask(1, any_car, 0), at(5h)) == :crashed(1)
  expect server.answer(second_ask(1, any_car, 0), at(5h)) == :found(1, [renewed])

  _ = server.swept(28h)
  request = each(first_ask(1, any_car, 0), second_ask(1, any_car, 0))
  expect server.answer(request, at(28h)) == :forgotten(1, 1)
}

// The ad may have been renewed at its target, which the search read before the ad got there.
test "a search still finds an ad that left after its mark, though that copy has since expired" {
  var server = with_ad_leaving()
  renewed = Ad { ..car(1), listed_at: at(2h), revision: 1 }
  _ = server.given(signal(newer, older, :accepted), 102h - 1ms)
  expect server.answer(first_ask(1, any_car, 0), at(103h)) == :found(1, [renewed])
}

test "an ad that expired before it left isn't found" {
  var server = with_ad_leaving()
  _ = server.given(signal(newer, older, :accepted), 102h)
  expect server.answer(first_ask(1, any_car, 0), at(103h)) == :found(1, [])
}

test "a crash doesn't hide a renewed ad that has yet to leave a skipped shard" {
  var server = with_ad_leaving()
  server.crash()
  renewed = Ad { ..car(1), listed_at: at(2h), revision: 1 }
  expect server.answer(first_ask(1, cars_since(2h), 0), at(50h)) == :found(1, [renewed])
}

// The shards read and skipped, for each count that the request gives rise to.
fn Server.reads(edit self, request: Request) -> List<(Int, Int)> {
  var out = Outbox {}
  @receive(:search_request(1, request), at(5h), edit out)
  out.events.filter_map(event => {
    :shards_read(_, _, read, skipped) = event else return none
    some((read, skipped))
  })
}

test "each answer counts every shard once, even if it's repeated or has no ads" {
  var server = started(2)
  _ = server.given(second_plan)
  for _ in 0..2 {
    expect server.reads(first_ask(1, cars_since(2h), 0)) == [(1, 1)]
  }

  expect server.reads(first_ask(1, cars_since(1h), 0)) == [(2, 0)]
}

test "giving a mark, or having crashed or forgotten, reads no shard" {
  var server = with_ad_leaving()
  _ = server.given(signal(newer, older, :accepted), 3h)
  server.crash()
  expect server.reads(each(Request.mark, first_ask(1, cars_since(2h), 0))) == []
  expect server.reads(second_ask(1, cars_since(2h), 0)) == [(0, 1)]

  _ = server.swept(28h)
  expect server.reads(second_ask(1, cars_since(2h), 0)) == []
}

// Ad 1 expires at 102h, and has been offered to the newer shard.
fn with_ad_leaving() -> Server {
  var server = started(1)
  for sent in [Signal.offer(car(1)), Signal.released] {
    _ = server.given(signal(inbox, older, sent))
  }

  _ = server.given(second_plan)
  _ = server.given(:change(Change { ad: 1, revision: 1, action: :renew }), 2h)
  _ = server.swept(3h)
  server
}

test "a shard that fills and is dropped within its period still counts in the load" {
  var out = Outbox {}
  var server = Server(1, Policy { ..policy, capacity: 1 }, at(0s), edit out)
  for sent in [Signal.offer(car(1)), Signal.released] {
    _ = server.given(signal(inbox, older, sent))
  }

  _ = server.given(:change(sale(1)))
  load = Load {
    server: 1,
    measured_at: at(2h),
    period: 1,
    filled: 1,
    writes: 2,
    takes_new: false,
    takes_moved: false,
  }

  expect server.swept(2h).has(:load(load)) and server.store.shards.is_empty()

  // A crash loses neither count, and `filled` starts again with each period.
  server.crash()
  expect server.swept(2h).has(:load(load))
  _ = server.given(second_plan, 2h)
  expect server.swept(2h).has(:load(Load { ..load, period: 2, filled: 0 }))
}

test "a load counts the ads that were taken or changed in the last day" {
  var server = with_ad_leaving()
  writes = [25h - 1ms, 25h, 26h].flat_map(time => {
    server.swept(time).filter_map(sent => if sent is :load(load) { load.writes } else { none })
  })

  expect writes == [2, 1, 0]
}

type Hours = Int where 0 <= it <= 30
type Episode = post | edit_last | wait(Hours) | crash

fn Server.take_post(edit self, ad: Ad, time: Duration) {
  for signal in [Signal.offer(ad), Signal.released] {
    _ = @given(:transfer(Transfer { ad: ad.id, from: inbox, to: older, signal }), time)
  }
}

test "each load counts the real writes, whatever came between" (episodes: List<Episode>) {
  var out = Outbox {}, time = 0s, last_ad = 0, written_at = List<Duration>()
  var server = Server(1, Policy { ..policy, capacity: episodes.size + 1 }, at(0s), edit out)
  for index, episode in episodes {
    match episode {
      :post => {
        last_ad += 1
        server.take_post(Ad { ..car(last_ad), lifetime: 31h * episodes.size }, time)
        written_at.push(time)
      }
      :edit_last => if last_ad > 0 {
        change = Change { ad: last_ad, revision: index, action: :reprice(1) }
        _ = server.given(:change(change), time)
        written_at.push(time)
      }
      :wait(hours) => time += 1h * hours
      :crash => server.crash()
    }

    writes = written_at.count(written => written > time - 24h)
    load = Load {
      server: 1,
      measured_at: at(time),
      period: 1,
      filled: last_ad,
      writes,
      kilobytes: 100 * last_ad,
    }

    expect server.swept(time).has(:load(load))
  }
}

// Server 2's shard of period 1 has filled its disk, up to the reserve. It also hosts period 2.
fn full_server(reserve: Percent) -> Server {
  var out = Outbox {}
  var server =
    Server(2, Policy { ..policy, disk: Disk { megabytes: 2, reserve } }, at(0s), edit out)
  first = ShardId { period: 1, number: 2, host: 2 }
  for id in [8, 9] {
    for signal in [Signal.offer(Ad { ..car(id), kilobytes: 900 }), Signal.released] {
      _ = server.given(:transfer(Transfer { ad: id, from: inbox, to: first, signal }))
    }
  }

  _ = server.given(second_plan)
  server
}

fn signals(messages: [Message]) -> List<Signal> {
  messages.filter_map(message => if message is :transfer(sent) { sent.signal } else { none })
}

test "an offer that was refused for lack of room is still refused once there's room again" {
  var server = full_server(0)
  offer = signal(each(inbox, older), newer, :offer(car(1)))
  expect signals(server.given(offer)) == [:refused]

  _ = server.swept(100h)
  server.crash()
  expect server.store.kilobytes == 0
  expect signals(server.given(offer, 100h)) == [:refused]
}

test "a full server still takes a moved ad into its reserve" {
  var server = full_server(50)
  expect signals(server.given(signal(inbox, newer, :offer(car(1))))) == [:refused]
  expect signals(server.given(signal(older, newer, :offer(car(1))))) == [:accepted]
}

test "a full server still answers searches and makes changes" {
  var server = full_server(0)
  expect server.given(:change(sale(8))) == [:confirmed(sale(8))]
  expect server.answer(first_ask(1, any_car, 0), at(1h))
    == :found(1, [Ad { ..car(9), kilobytes: 900 }])
}

fn loads(messages: [Message]) -> List<(Int, Bool, Bool)> {
  messages.filter_map(message => {
    :load(load) = message else return none
    some((load.kilobytes, load.takes_new, load.takes_moved))
  })
}

test "a server reports at once when it becomes full, and again when its reserve runs out" {
  var out = Outbox {}
  var server =
    Server(1, Policy { ..policy, disk: Disk { megabytes: 3, reserve: 34 } }, at(0s), edit out)
  reports = [(1, inbox), (2, inbox), (3, newer), (4, newer)].map(((id, from)) => {
    offer = Signal.offer(Ad { ..car(id), kilobytes: 600 })
    loads(server.given(:transfer(Transfer { ad: id, from, to: older, signal: offer })))
  })

  expect reports == [[], [(1200, false, true)], [], [(2400, false, false)]]
}

test "a server that was already full reports at once when a shard first refuses a new ad" {
  var server = full_server(50)
  offer = signal(inbox, newer, :offer(car(1)))
  expect loads(server.given(offer)) == [(900, false, true)]
  expect loads(server.given(offer)) == []
}

test "a shard that has refused new ads doesn't count as taking them once there's room again" {
  var server = full_server(0)
  _ = server.given(signal(inbox, newer, :offer(car(1))))
  expect loads(server.swept(100h)) == [(0, false, true)]
}

test "a shard that filled the disk is dropped once its ads are gone, though its period goes on" {
  var out = Outbox {}
  disk = Disk { megabytes: 1, reserve: 0 }
  var server = Server(1, Policy { ..policy, period_length: 1000h, disk }, at(0s), edit out)
  for id in [1, 2] { server.take_post(car(id), 1h) }
  expect loads(server.swept(99h)) == [(100, false, false)]
  expect loads(server.swept(100h)) == [(0, false, false)] and server.store.shards.is_empty()
}

// The offers that the server makes once it has heard the message.
fn Server.offers_after(edit self, message: Message) -> List<(AdId, ShardId)> {
  var out = Outbox {}
  @receive(message, at(5h), edit out)
  out.messages.filter_map(sent => {
    :transfer(transfer) = sent.1 else return none
    if transfer.signal is :offer(_) { some((transfer.ad, transfer.to)) } else { none }
  })
}

fn answer_to(ad: AdId, from: ShardId, signal: Signal) -> Message {
  :transfer(Transfer { ad, from, to: older, signal })
}

// Ads 1 and 2 were renewed, and the second period's only shard has refused them.
fn with_two_refused() -> Server {
  var server = started(1)
  for id in [1, 2] { server.take_post(car(id), 1h) }
  _ = server.given(second_plan)
  for id in [1, 2] {
    _ = server.given(:change(Change { ad: id, revision: id, action: :renew }), 2h)
  }

  _ = server.swept(3h)
  for id in [1, 2] { _ = server.given(answer_to(id, newer, :refused), 3h) }
  server
}

const third_plan = Message.plan(Plan { period: 3, hosts: [2] })
const third = ShardId { period: 3, number: 1, host: 2 }

test "a refused move waits for the next sweep" {
  var server = with_two_refused()
  expect server.offers_after(third_plan) == []
}

test "ads that a second sweep fails to move are offered in turn, as soon as there's a shard" {
  var server = with_two_refused()
  _ = server.swept(4h)
  if each(true, false) { server.crash() }
  expect server.offers_after(third_plan) == [(1, third)]
  expect server.offers_after(third_plan) == []
  expect server.offers_after(answer_to(1, third, :accepted)) == [(2, third)]
  expect server.offers_after(answer_to(2, third, :refused)) == []
  expect server.offers_after(:plan(Plan { period: 4, hosts: [2] }))
    == [(2, ShardId { ..third, period: 4 })]
}

test "a straggler that's sold gives up its turn" {
  var server = with_two_refused()
  _ = server.swept(4h)
  expect server.offers_after(:change(sale(1))) == []
  expect server.offers_after(third_plan) == [(2, third)]
}
