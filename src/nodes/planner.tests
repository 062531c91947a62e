import ./samples { at }

fn three_servers() -> Planner {
  Planner(Policy { servers: 3, capacity: 100, threshold: 25, period_length: 96h }, at(0s))
}

fn Planner.report(
  edit self,
  server: NodeId,
  time: Duration,
  filled: Int,
  writes: Int = 0,
) -> Opening? {
  @hear(Load { server, measured_at: at(time), period: 1, filled, writes }, at(time))
}

test "shards that fill in half a period are followed by twice as many, on the quieter servers" {
  var planner = three_servers()
  expect planner.report(1, 48h, 80, writes: 500) is none
  expect planner.report(2, 48h, 80, writes: 50) is none
  expect planner.report(3, 48h, 79, writes: 10) is none
  expect planner.report(3, 48h, 80, writes: 10) == Opening {
    plan: Plan { period: 2, hosts: [3, 3, 2, 3, 2, 3] },
    cause: :filled,
    ads_per_day: 120,
  }

  // The old period's ads don't count against the new one.
  expect planner.report(1, 49h, 1000) is none
}

test "a period with no traffic is followed by one shard" {
  var planner = three_servers()
  expect planner.report(2, 95h, 0) is none
  expect planner.report(2, 96h, 0)
    == Opening { plan: Plan { period: 2, hosts: [2] }, cause: :aged, ads_per_day: 0 }
}

test "a silent server gets no shard" {
  var planner = three_servers()
  _ = planner.report(1, 90h, 0)
  expect planner.report(2, 96h, 90, writes: 500)?.plan == Plan { period: 2, hosts: [2, 2] }
}

test "a burst at the first instant only quadruples the shards" {
  var planner = three_servers()
  for server in 1..=3 { _ = planner.report(server, 0s, 100) }
  expect planner.plan.hosts.size == 12
}

test "an overtaken report doesn't replace a newer one" {
  var planner = three_servers()
  _ = planner.report(1, 48h, 100)
  _ = planner.hear(
    Load { server: 1, measured_at: at(47h), period: 1, filled: 0, writes: 0 },
    at(48h),
  )
  _ = planner.report(2, 48h, 100)
  expect planner.report(3, 48h, 40)?.cause == :filled
}

test "after its own crash, the planner hears from the others and remembers those that are down" {
  var planner = three_servers()
  for server in 1..=3 { _ = planner.report(server, 90h, 60) }
  planner.crash()
  expect planner.report(1, 96h, 60) is none and planner.report(2, 97h - 1ms, 74) is none
  expect planner.report(1, 97h, 60)
    == Opening { plan: Plan { period: 2, hosts: [1, 2, 1] }, cause: :aged, ads_per_day: 48 }
}

test "a period that fills just after the planner's crash isn't all given to the first to report" {
  var planner = three_servers()
  for server in 1..=3 { _ = planner.report(server, 44h, 75) }
  planner.crash()
  expect planner.report(2, 48h, 90, writes: 500)?.plan.hosts == [1, 3, 1, 3, 1, 3]
}

test "a period that fills before a server's first report doesn't pass that server over" {
  var planner =
    Planner(Policy { servers: 5, capacity: 1, threshold: 25, period_length: 1h }, at(0s))
  for server in 1..=3 { _ = planner.report(server, 48m, 1, writes: 1) }
  expect planner.report(4, 48m, 1, writes: 1)?.plan.hosts.has(5) == true
}

// Outside the reserve each disk has 150 MB, which is room for three shards.
const with_disks = Policy {
  servers: 3,
  capacity: 100,
  threshold: 25,
  period_length: 96h,
  disk: Disk { megabytes: 200, reserve: 25 },
}

// Server 1 is the quietest by far, and then server 2.
fn loads_storing(kilobytes: [Int]) -> List<Load> {
  List.filled_by(kilobytes.size, index => Load {
    server: index + 1,
    measured_at: at(0s),
    period: 1,
    filled: 0,
    writes: 1000 * index,
    kilobytes: kilobytes[index],
  })
}

test "the quietest server gets only the shards that fit outside its reserve" {
  expect with_disks.place(loads_storing([0, 0, 0]), 4, 100) == [1, 1, 1, 2]
  expect with_disks.place(loads_storing([50_000, 0, 0]), 4, 100) == [1, 1, 2, 2]
  expect with_disks.place(loads_storing([50_001, 100_001, 0]), 2, 100) == [1, 3]
}

test "a period gets no more shards than fit" {
  expect with_disks.place(loads_storing([100_000, 190_000, 1]), 9, 100) == [1, 3, 3]
}

test "if no shard fits, the server with most room gets one, even if all are into the reserve" {
  expect with_disks.place(loads_storing([120_000, 110_000, 110_000]).reversed(), 4, 100) == [2]
  expect with_disks.place(loads_storing([190_000, 180_000, 170_000]), 4, 100) == [3]
}

test "a shard for a single ad doesn't go to a full server while another has room" {
  expect Policy { ..with_disks, capacity: 1 }.place(loads_storing([149_001, 149_000]), 3, 100)
    == [2, 2]
}

test "a silent server gets no shard, though it has the most room" {
  var planner = Planner(with_disks, at(0s))
  load = Load {
    server: 2,
    measured_at: at(96h),
    period: 1,
    filled: 0,
    writes: 0,
    kilobytes: 140_000,
  }

  expect planner.hear(load, at(96h))?.plan.hosts == [2]
}

// None of its shards takes new ads. They take moved ones if it has room for those.
fn Planner.report_stopped(
  edit self,
  server: NodeId,
  time: Duration,
  kilobytes: Int,
  filled: Int = 10,
) -> Opening? {
  takes_moved = kilobytes <= 199_000
  load = Load {
    server,
    measured_at: at(time),
    period: @plan.period,
    filled,
    writes: 0,
    kilobytes,
    takes_new: false,
    takes_moved,
  }

  @hear(load, at(time))
}

test "a period opens for disk once no shard takes new ads and some server could" {
  var planner = Planner(with_disks, at(0s))
  expect planner.report_stopped(1, 1h, 0) is none and planner.report_stopped(2, 1h, 150_000) is none
  opening = planner.report_stopped(3, 1h, 150_000)
  expect opening?.cause == :disk and opening?.plan.hosts == [1, 1, 1]

  // Server 1's last report was about the old period.
  expect planner.report_stopped(2, 2h, 150_000) is none
}

test "while no server has room, no period opens for disk" {
  var planner = Planner(with_disks, at(0s))
  kilobytes = each(149_001, 199_001)
  for server in 1..=3 { expect planner.report_stopped(server, 1h, kilobytes) is none }
  expect planner.report_stopped(2, 2h, 149_000)?.plan == Plan { period: 2, hosts: [2] }
}

test "a period opens for moved ads, though every server is full" {
  var planner = Planner(with_disks, at(0s))
  for server in 1..=3 { _ = planner.report_stopped(server, 95h, 170_000) }
  expect planner.report_stopped(1, 96h, 170_000)?.plan.hosts == [1]
  expect planner.report_stopped(1, 97h, 199_000) is none
  opening = planner.report_stopped(1, 97h, 199_001)
  expect opening?.cause == :disk and opening?.plan.hosts == [2]
}

test "a silent server's room opens no period" {
  var planner = Planner(with_disks, at(0s))
  _ = planner.report_stopped(1, 1h, 0)
  for server in 2..=3 { expect planner.report_stopped(server, 5h, 150_000) is none }
}

test "filled and aged come before disk, even just after the planner's crash" {
  (time, filled, cause) = each((1h, 220, Cause.filled), (96h, 10, Cause.aged), (1h, 10, Cause.disk))
  var planner = Planner(with_disks, at(0s))
  for server in 1..=2 { _ = planner.report_stopped(server, time - 1m, 150_000) }
  if each(true, false) { planner.crash() }
  expect planner.report_stopped(3, time, 0, filled)?.cause == cause
}

test "a shard is expected to take its capacity, or what an empty disk would, but at least one ad" {
  expect with_disks.ads_per_shard() == 100
  expect Policy { ..with_disks, capacity: 100_000 }.ads_per_shard() == 300
  expect Policy { ..with_disks, disk: Disk { megabytes: 200, reserve: 100 } }.ads_per_shard() == 1
}
