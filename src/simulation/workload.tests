const demand = Demand {
  days: 6,
  ads_per_day: 10,
  surge: 3,
  ad_lifetime: 24h,
  edits: 0,
  sales: 0,
  renewals: 0,
  searches_per_day: 2,
  crashes: 100,
}

test "ads surge in the middle third and then stop, while searches and crashes go on" {
  var workload = Workload(demand, 3, random.new(1))
  for day, ads in [10, 10, 30, 30, 10, 10, 0] {
    script = workload.day(day).map(step => step.1)
    expect script.count(step => step is :command(:post(_))) == ads
    expect script.count(step => step is :command(:search(_))) == 2
    expect script.count(step => step is :crash(_, _)) == 3
  }
}

test "a seller acts only while the ad is live, and does nothing after a sale" (seed: u32) {
  var workload =
    Workload(Demand { ..demand, edits: 80, sales: 30, renewals: 100 }, 1, random.new(seed))
  ad = workload.new_ad(0)
  story = workload.story(ad)
  var listed_at = ad.listed_at
  for index, (at, action) in story {
    expect listed_at <= at <= listed_at + ad.lifetime
    expect action is not :sell or index == story.size - 1
    if action is :renew { listed_at = at }
  }
}
