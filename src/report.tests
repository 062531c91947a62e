import /src/nodes/ads { Ad, AdId }
import /src/nodes/disk { Disk }
import /src/nodes/ids { NodeId, ShardId, inbox }
import /src/nodes/messages { Event }
import /src/nodes/planner { Policy }
import ./simulation/cluster { Happening }
import ./simulation/network { Traffic }
import ./simulation/run { Setup }
import ./simulation/samples { Sizes, events_in, log_of, stormy }
import ./simulation/workload { Demand }

expect verdict([Violation { at: Moment.epoch() + 36h, ad: 7, breach: :search_missed }])
  == "Audit FAILED on day 1.5, ad 7: a search missed it\n"

expect wait(59s) == "59.0 s" and wait(90s) == "1.5 min" and wait(90m) == "1.5 h"
expect spread([9s, 1s, 2s], wait) == "median 2.0 s, longest 9.0 s" and spread([], wait) == "-"
expect day(Moment.epoch() + 60h) == "2.5" and day(none) == "-" and days(1h) == "0.0"
expect megabytes(1499) == "1" and megabytes(1500) == "2" and megabytes(1_234_000) == "1,234"
expect tally([(1000, "sent"), (0, "lost")]) == "1,000 sent, 0 lost"
expect by_kind(List.filled(1000, Action.sell) + [:renew]) == "0 edits, 1 renewals, 1,000 sales"

// The rest works each figure out again from a run's raw log, without its history or its audit.

data Recount {
  disk: Disk?,
  max_ad_age: Duration?,
  log: List<(Moment, Happening)>,
  events: List<(Moment, Event)>,
}

fn Recount.new(setup: Setup) -> Recount {
  log = log_of(setup)
  events = events_in(log)
  Recount { disk: setup.policy.disk, max_ad_age: setup.demand.max_ad_age, log, events }
}

fn Recount.count(self, is_wanted: fn(Event) -> Bool) -> Int {
  @events.count(entry => is_wanted(entry.1))
}

fn Recount.first_time(self, is_wanted: fn(Event) -> Bool) -> Moment? {
  @events.first_where(entry => is_wanted(entry.1))?.0
}

fn Recount.period_rows(self) -> List<Text> {
  @events.filter_map(((at, event)) => {
    :period_opened(opening) = event else return none
    period = opening.plan.period
    hosts = opening.plan.hosts.sorted().map(host => "{host}")
    rate = if opening.ads_per_day is some(ads) { ads.with_commas() } else { "-" }
    some("{period} {day(at)} {opening.cause.name} {rate} {hosts.size} {hosts.join(" ")}")
  })
}

fn Recount.shard_ids(self) -> List<ShardId> {
  @events
    .filter_map(entry => if entry.1 is :shard_opened(id) { id } else { none })
    .sorted_by(id => (id.period, id.number))
}

fn Recount.dropped_at(self, id: ShardId) -> Moment? {
  @first_time(event => event is :shard_dropped(shard, _) and shard == id)
}

fn Recount.lifetime(self, id: ShardId) -> Duration? {
  (try @dropped_at(id)) - (try @first_time(event => event == :shard_opened(id)))
}

// The size of each ad that the wanted shards took before `end`.
fn Recount.sizes(self, end: Moment, is_wanted: fn(ShardId) -> Bool) -> List<Int> {
  @events.filter_map(((at, event)) => {
    if at < end and event is :stored(shard, _, ad) and is_wanted(shard) {
      Int(ad.kilobytes)
    } else {
      none
    }
  })
}

fn Recount.shard_row(self, id: ShardId, end: Moment) -> Text {
  opened = @first_time(event => event == :shard_opened(id))
  sealed = @first_time(event => event == :shard_sealed(id))
  thinned = @first_time(event => event is :move_started(shard, _, :survivor) and shard == id)
  lived = if @lifetime(id) is some(lifetime) { days(lifetime) } else { "-" }
  sizes = @sizes(end, shard => shard == id)
  renewed = @count(event => event is :move_finished(shard, _, :renewed) and shard == id)
  gathered = @count(event => event is :move_finished(shard, _, :survivor) and shard == id)
  freed = if @dropped_at(id) is none { "-" } else { megabytes(sizes.sum()) }
  "{id.period}.{id.number} {id.host} {day(opened)} {day(sealed)} {day(thinned)}"
    + " {day(@dropped_at(id))} {lived} {sizes.size} {renewed} {gathered} {freed}"
}

fn Recount.live_ads(self, end: Moment) -> List<Ad> {
  var ads = Map<AdId, Ad>()
  for (at, event) in @events {
    if at >= end { break }
    match event {
      :stored(_, source, ad) if source == inbox => ads[ad.id] = ad
      :changed(change) if change.action is :renew => ads[change.ad].listed_at = at
      :changed(change) if change.action is :sell => ads.swap_remove(change.ad)
      else => {}
    }
  }

  ads.values().filter(ad => end < ad.listed_at + ad.lifetime)
}

fn Recount.reclaimed(self, end: Moment) -> Int {
  dropped = @shard_ids().filter(id => @dropped_at(id) is some(at) and at < end)
  @sizes(end, shard => dropped.has(shard)).sum()
}

// What the server stored at the start, and after each ad that it took or shard that it dropped.
fn Recount.levels(self, server: NodeId) -> List<(Moment, Int)> {
  var sizes = Sizes {}, levels: List<(Moment, Int)> = [(Moment.epoch(), 0)]
  for (at, event) in @events {
    sizes.observe(event)
    if event is :stored(shard, _, _) | :shard_dropped(shard, _) and shard.host == server {
      levels.push((at, sizes.on(server)))
    }
  }

  levels
}

fn Recount.time_full(self, server: NodeId, end: Moment) -> Duration {
  disk = @disk else return 0s
  levels = @levels(server)
  var total = 0s
  for index, (from, level) in levels {
    until = levels.get(index + 1)?.0 else end
    if 100 * (level + 1000) > 1000 * disk.megabytes * (100 - disk.reserve) { total += until - from }
  }

  total
}

fn Recount.server_row(self, server: NodeId, end: Moment) -> Text {
  shards = @shard_ids().count(id => id.host == server)
  ads = @count(event => event is :stored(shard, _, _) and shard.host == server)
  levels = @levels(server)
  (peak_at, peak) = levels.sorted_by(((at, level)) => (-level, at))[0]
  "{server} {shards} {ads} {megabytes(levels[levels.size - 1].1)} {megabytes(peak)} {day(peak_at)}"
    + " {days(@time_full(server, end))}"
}

data Asked { at: Moment, words: Text, shown: Int? = none, took: Duration? = none }

// Searches are numbered from 1, in the order that buyers asked.
fn Recount.searches(self) -> List<Asked> {
  var asked = List<Asked>()
  for (at, happening) in @log {
    match happening {
      :asked(:search(query)) =>
        asked.push(Asked { at, words: "{query.category.name} {query.max_price.with_commas()}" })
      :told(:search_finished(number, ads)) => {
        edit search = asked[number - 1]
        search.shown = ads.size
        search.took = at - search.at
      }
      else => {}
    }
  }

  asked
}

fn Asked.row(self) -> Text {
  answer = if @shown is some(shown) and @took is some(took) {
    "{shown} {wait(took)}"
  } else {
    "- -"
  }

  "{day(@at)} {@words} {answer}"
}

fn Recount.timeline_row(self, from_day: Int, to_day: Int) -> Text {
  (start, end) = (Moment.epoch() + 24h * from_day, Moment.epoch() + 24h * to_day)
  shown = @searches().filter(search => start <= search.at < end).filter_map(search => search.shown)
  live = @live_ads(end)
  stored = @sizes(end, _ => true).sum() - @reclaimed(end)
  "{to_day} {shown.size} {shown.sum().with_commas()} {live.size}"
    + " {megabytes(live.sum(ad => Int(ad.kilobytes)))} {megabytes(stored)} {megabytes(@reclaimed(end))}"
}

// An ad's changes take effect in order, so those that haven't are the last that were asked for.
// The wanted ads are those that have expired by `end`, or else those that haven't.
fn Recount.unmet(self, end: Moment, has_expired: Bool) -> Text {
  var ads = Map<AdId, Ad>(), asked = Map<AdId, List<Action>>(), done = Map<AdId, Int>()
  for (at, happening) in @log {
    match happening {
      :asked(:post(ad)) => ads[ad.id] = ad
      :asked(:change(ad, _, action)) => asked.get_or_insert(ad, []).push(action)
      :told(:changed(change)) => {
        done.increment(change.ad)
        if change.action is :renew { ads[change.ad].listed_at = at }
      }
      else => {}
    }
  }

  var unmet = List<Action>()
  for id, actions in asked {
    if (end - ads[id].listed_at >= ads[id].lifetime) == has_expired {
      unmet.extend(actions[(done.get(id) else 0)..])
    }
  }

  "{unmet.count(action => action is :reprice(_))} edits,"
    + " {unmet.count(action => action is :renew)} renewals,"
    + " {unmet.count(action => action is :sell)} sales"
}

// This takes only the time and the server of each answer from the server's own count.
fn Recount.shard_reads(self, max_ad_age: Duration) -> Text {
  searches = @searches()
  var seals = Map<ShardId, Moment?>(), read = 0, skipped = 0
  for (at, event) in @events {
    match event {
      :shard_opened(shard) => seals[shard] = none
      :shard_sealed(shard) => seals[shard] = at
      :shard_dropped(shard, _) => seals.swap_remove(shard)
      :shards_read(number, server, _, _) => for shard, seal in seals {
        if shard.host != server { continue }
        is_old = seal is some(sealed_at) and searches[number - 1].at - sealed_at > max_ad_age
        if is_old { skipped += 1 } else { read += 1 }
      }
      else => {}
    }
  }

  "{read.with_commas()} read, {skipped.with_commas()} skipped"
}

// The network's own test checks its counts.
fn Recount.total_rows(self, end: Moment, traffic: Traffic) -> List<Text> {
  posting_waits = @events.filter_map(((at, event)) => {
    if event is :stored(_, source, ad) and source == inbox { at - ad.listed_at } else { none }
  })

  turned_away = @count(event => event is :turned_away(_))
  waiting = @log.count(
    entry => entry.1 is :asked(:post(ad))
      and @count(event => {
        (event is :stored(_, _, stored) and stored.id == ad.id) or event == :turned_away(ad.id)
      }) == 0
  )
  actions =
    @events.filter_map(entry => if entry.1 is :changed(change) { change.action } else { none })
  reasons =
    @events.filter_map(entry => if entry.1 is :move_finished(_, _, reason) { reason } else { none })
  search_waits = @searches().filter_map(search => search.took)
  lifetimes = @shard_ids().filter_map(id => @lifetime(id))
  written = @sizes(end, _ => true).sum()
  var rows: List<Text> = [
    "ads {posting_waits.size} posted, {waiting} waiting, {@live_ads(end).size} live",
    "posting time {spread(posting_waits, wait)}",
    "changes {actions.count(action => action is :reprice(_))} edited,"
      + " {actions.count(action => action is :renew)} renewed,"
      + " {actions.count(action => action is :sell)} sold",
    "lapsed {@unmet(end, has_expired: true)}",
    "pending {@unmet(end, has_expired: false)}",
    "moves {reasons.count(reason => reason is :renewed)} renewed,"
      + " {reasons.count(reason => reason is :survivor)} gathered",
    "searches {search_waits.size} answered, {@searches().size - search_waits.size} waiting",
    "search time {spread(search_waits, wait)}",
    "shards {@shard_ids().size} opened, {lifetimes.size} dropped",
    "shard life {spread(lifetimes, lifetime => "{days(lifetime)} days")}",
    "space {megabytes(@reclaimed(end))} MB reclaimed of {megabytes(written)} MB written",
    "messages {traffic.sent.with_commas()} sent, {traffic.lost.with_commas()} lost,"
      + " {traffic.repeated.with_commas()} repeated, {traffic.late.with_commas()} late",
    "crashes {@log.count(entry => entry.1 is :outage(_, _))}",
  ]
  if @max_ad_age is some(age) { rows.insert(8, "shard reads {@shard_reads(age)}") }
  if @disk is not none { rows.insert(1, "turned away {turned_away} ads") }
  rows
}

// A section's lines, less its headings, with one space between words.
fn rows_of(report: Str, title: Str, headings: Int = 2) -> List<Text> {
  section = report.split_text("\n\n").first_where(part => part.starts_with(title))
    else panic("the report has that section")
  section.lines()[headings..].map(line => line.words().list().join(" "))
}

test "every figure in the report is what the run's own log adds up to" {
  set_time_limit(120s)

  // The short runs end in the thick of it. The long ones need two days for each row but the last.
  quiet_days = each(0, 13)
  row_ends: List<Int> = if quiet_days == 0 {
    [0, 1, 2, 3, 4]
  } else {
    [0, 2, 4, 6, 8, 10, 12, 14, 16, 17]
  }

  setup = Setup {
    ..stormy,
    seed: each(0..3),
    policy: Policy { ..stormy.policy, disk: each(none, some(Disk { megabytes: 12, reserve: 20 })) },
    demand: Demand { ..stormy.demand, searches_per_day: 12, max_ad_age: each(none, some(6h)) },
    quiet_days,
  }

  outcome = setup.run()
  report = render(outcome, list_searches: true, list_servers: true)
  recount = Recount(setup)
  end = Moment.epoch() + 24h * (4 + quiet_days)
  expect rows_of(report, "Posting periods") == recount.period_rows()
  expect rows_of(report, "Shard lifetimes")
    == recount.shard_ids().map(id => recount.shard_row(id, end))
  expect rows_of(report, "Searches and space")
    == List.filled_by(row_ends.size - 1, at => recount.timeline_row(row_ends[at], row_ends[at + 1]))
  expect rows_of(report, "Each search") == recount.searches().map(search => search.row())
  expect rows_of(report, "Each server") == [1, 2, 3].map(server => recount.server_row(server, end))
  expect rows_of(report, "Totals", headings: 1)
    == recount.total_rows(end, outcome.cluster.network.traffic)
}
