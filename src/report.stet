// Turns a run's outcome into the text that the command prints.
import unicode { Align }
import ./nodes/ads { Action }
import ./simulation/audit { Violation }
import ./simulation/history { History }
import ./simulation/run { Outcome }

const max_timeline_rows = 15

type Rows = List<List<Text>>

pub fn render(outcome: Outcome, list_searches: Bool, list_servers: Bool) -> Text {
  history = outcome.history
  var sections: List<Text> = [periods(history), shards(history), timeline(history)]
  if list_searches { sections.push(searches(history)) }
  if list_servers { sections.push(servers(history, outcome.cluster.now)) }
  sections.push(totals(outcome))
  sections.push(verdict(outcome.audit.violations))
  sections.join("\n")
}

fn periods(history: History) -> Text {
  var rows: Rows = [["period", "opened", "because", "ads/day", "shards", "on servers"]]
  for (at, opening) in history.periods {
    hosts = opening.plan.hosts
    rows.push([
      "{opening.plan.period}",
      day(at),
      opening.cause.name,
      opening.ads_per_day.map(rate => rate.with_commas()) else "-",
      "{hosts.size}",
      hosts.sorted().map(host => "{host}").join(" "),
    ])
  }

  "Posting periods (times are in days)\n"
    + unicode.format_table(rows, [:right, :right, :left, :right, :right, :left])
}

fn shards(history: History) -> Text {
  var rows: Rows = [
    [
      "shard", "server", "opened", "sealed", "thinned", "dropped", "lived", "ads", "renewed",
      "gathered", "freed MB",
    ],
  ]
  for id in history.shards.keys().sorted() {
    life = history.shards[id]
    rows.push([
      "{id}",
      "{id.host}",
      day(life.opened_at),
      day(life.sealed_at),
      day(life.thinned_at),
      day(life.dropped_at),
      life.lifetime().map(lifetime => days(lifetime)) else "-",
      life.taken.with_commas(),
      life.renewed.with_commas(),
      life.gathered.with_commas(),
      life.reclaimed_kilobytes.map(size => megabytes(size)) else "-",
    ])
  }

  section("Shard lifetimes", rows)
}

fn timeline(history: History) -> Text {
  var rows: Rows = [
    ["to day", "searches", "ads shown", "live ads", "live MB", "stored MB", "reclaimed MB"],
  ]
  days_per_row = history.days.size.ceil_div(max_timeline_rows)
  for row in 0..history.days.size.ceil_div(days_per_row) {
    start = row * days_per_row
    end = min(start + days_per_row, history.days.size)
    answers = history.searches.filter_map((_, log) => {
      if start <= (log.started_at - Moment.epoch()) / 24h < end { log.answer } else { none }
    })

    space = history.days[end - 1]
    rows.push([
      "{end}",
      answers.size.with_commas(),
      answers.sum(answer => answer.shown).with_commas(),
      space.live_ads.with_commas(),
      megabytes(space.live),
      megabytes(space.written - space.reclaimed),
      megabytes(space.reclaimed),
    ])
  }

  section("Searches and space", rows)
}

fn searches(history: History) -> Text {
  var rows: Rows = [["day", "category", "up to R$", "shown", "took"]]
  for _, log in history.searches {
    rows.push([
      day(log.started_at),
      log.query.category.name,
      log.query.max_price.with_commas(),
      log.answer.map(answer => answer.shown.with_commas()) else "-",
      log.answer.map(answer => wait(answer.took)) else "-",
    ])
  }

  section("Each search", rows)
}

fn servers(history: History, end: Moment) -> Text {
  var rows: Rows = [["server", "shards", "ads", "stored MB", "peak MB", "peak day", "days full"]]
  for id in history.servers.keys().sorted() {
    life = history.servers[id]
    rows.push([
      "{id}",
      life.shards.with_commas(),
      life.taken.with_commas(),
      megabytes(life.stored),
      megabytes(life.peak),
      day(life.peak_at),
      days(life.time_full(history.disk, end)),
    ])
  }

  section("Each server", rows)
}

fn totals(outcome: Outcome) -> Text {
  history = outcome.history
  lives = history.shards.values()
  lifetimes = lives.filter_map(life => life.lifetime())
  search_waits = history.searches.filter_map((_, log) => log.answer?.took)
  traffic = outcome.cluster.network.traffic
  posted = history.posting_waits.size
  waiting = outcome.submitted_ads - posted - history.turned_away
  space = history.space

  var rows = Rows()
  rows.push(["ads", tally([(posted, "posted"), (waiting, "waiting"), (space.live_ads, "live")])])
  if history.disk is not none {
    rows.push(["turned away", tally([(history.turned_away, "ads")])])
  }

  rows.push(["posting time", spread(history.posting_waits, wait)])

  changes = [(history.edits, "edited"), (history.renewals, "renewed"), (history.sales, "sold")]
  rows.push(["changes", tally(changes)])
  rows.push(["lapsed", by_kind(outcome.unmet.lapsed)])
  rows.push(["pending", by_kind(outcome.unmet.pending)])

  (renewed, gathered) = (lives.sum(life => life.renewed), lives.sum(life => life.gathered))
  rows.push(["moves", tally([(renewed, "renewed"), (gathered, "gathered")])])

  unanswered = history.searches.size - search_waits.size
  rows.push(["searches", tally([(search_waits.size, "answered"), (unanswered, "waiting")])])
  rows.push(["search time", spread(search_waits, wait)])
  if history.has_cutoffs {
    reads = tally([(history.shards_read, "read"), (history.shards_skipped, "skipped")])
    rows.push(["shard reads", reads])
  }

  rows.push(["shards", tally([(lives.size, "opened"), (lifetimes.size, "dropped")])])
  rows.push(["shard life", spread(lifetimes, lifetime => "{days(lifetime)} days")])
  rows.push([
    "space",
    "{megabytes(space.reclaimed)} MB reclaimed of {megabytes(space.written)} MB written",
  ])

  messages = tally([
    (traffic.sent, "sent"),
    (traffic.lost, "lost"),
    (traffic.repeated, "repeated"),
    (traffic.late, "late"),
  ])
  rows.push(["messages", messages])
  rows.push(["crashes", outcome.cluster.crashes.with_commas()])

  "Totals\n" + unicode.format_table(rows, [:left, :left])
}

fn verdict(violations: [Violation]) -> Text {
  if violations.is_empty() {
    return "Audit: every search, move and drop kept the rules.\n"
  }

  violations
    .map(each => "Audit FAILED on day {day(each.at)}, ad {each.ad}: {each.breach.message}\n")
    .join("")
}

fn section(title: Str, rows: Rows) -> Text {
  "{title}\n" + unicode.format_table(rows, List.filled(rows[0].size, Align.right))
}

fn tally(counts: [(Int, Str)]) -> Text {
  counts.map(((count, label)) => "{count.with_commas()} {label}").join(", ")
}

fn by_kind(actions: [Action]) -> Text {
  tally([
    (actions.count(action => action is :reprice(_)), "edits"),
    (actions.count(action => action is :renew), "renewals"),
    (actions.count(action => action is :sell), "sales"),
  ])
}

fn spread(durations: [Duration], show: fn(Duration) -> Text) -> Text {
  sorted = durations.sorted()
  longest = sorted.last() else return "-"
  "median {show(sorted[sorted.size / 2])}, longest {show(longest)}"
}

fn day(moment: Moment?) -> Text { moment.map(at => days(at - Moment.epoch())) else "-" }

fn days(duration: Duration) -> Text { (duration.float_seconds() / 86_400.0).to_fixed(1) }

fn wait(duration: Duration) -> Text {
  seconds = duration.float_seconds()
  if duration < 1m { return "{seconds.to_fixed(1)} s" }
  if duration < 1h {
    "{(seconds / 60.0).to_fixed(1)} min"
  } else {
    "{(seconds / 3600.0).to_fixed(1)} h"
  }
}

fn megabytes(kilobytes: Int) -> Text { ((kilobytes + 500) / 1000).with_commas() }
