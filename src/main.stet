// The command, which runs one simulation and prints its report.
import cli
import io
import ./nodes/disk { Disk, Megabytes }
import ./nodes/planner { Policy, ServerCount }
import ./nodes/shard { Percent }
import ./report
import ./simulation/network { Faults }
import ./simulation/run { Outcome, Setup }
import ./simulation/workload { Demand }

// This many days is still within the range of the clock.
const max_count = 1_000_000

type Count = Int where 0 <= it <= max_count
type Positive = Int where 1 <= it <= max_count

// Simulates servers that keep classified ads in shards by posting period.
data Options {
  seed: Int = 1,              // the same seed repeats a run
  days: Positive = 90,        // days on which sellers are active
  quiet_days: Count = 0,      // further days with no sellers
  servers: ServerCount = 5,   // servers that host shards
  capacity: Positive = 2000,  // ads that a shard can take
  disk: Megabytes?,           // MB on each server, with no limit by default
  reserve: Percent = 10,      // % of each disk that's kept for moves
  period: Positive = 7,       // days that a set of shards should last
  threshold: Percent = 25,    // empty a shard when under N% of its ads are live
  ads: Count = 400,           // new ads a day
  surge: Positive = 3,        // N times the ads in the middle third of the days
  ad_days: Positive = 21,     // an ordinary ad's average lifetime
  edits: Percent = 30,        // % of ads that are edited
  sales: Percent = 40,        // % of ads that are sold
  renewals: Percent = 20,     // % of unsold ads that are renewed
  searches: Count = 24,       // searches a day
  fresh: Positive?,           // search only the ads submitted or renewed in the last N days
  crashes: Percent = 3,       // % of servers that crash each day
  lost: Percent = 2,          // % of messages that are lost
  repeated: Percent = 2,      // % of messages that arrive twice
  late: Percent = 2,          // % of messages that are late
  late_hours: Positive = 72,  // the longest that a message takes
  list_searches: Bool,        // print a line for each search
  list_servers: Bool,         // print a line for each server
}

Options is cli.Cli

fn Options.setup(self) -> Setup {
  Setup {
    seed: @seed,
    quiet_days: @quiet_days,
    policy: Policy {
      servers: @servers,
      capacity: @capacity,
      threshold: @threshold,
      period_length: 24h * @period,
      disk: @disk.map(megabytes => Disk { megabytes, reserve: @reserve }),
    },
    demand: Demand {
      days: @days,
      ads_per_day: @ads,
      surge: @surge,
      ad_lifetime: 24h * @ad_days,
      edits: @edits,
      sales: @sales,
      renewals: @renewals,
      searches_per_day: @searches,
      max_ad_age: @fresh.map(days => 24h * days),
      crashes: @crashes,
    },
    faults: Faults { lost: @lost, repeated: @repeated, late: @late, max_delay: 1h * @late_hours },
  }
}

fn main() -> u8 {
  options = cli.read<Options>("classifieds", prints_help: false) catch e {
    if e.reason is not :help { return cli.report(e) }
    return print(e.help.map(line => "{line}\n").join(""), exit_code: 0)
  }

  publish(options.setup().run(), options.list_searches, options.list_servers)
}

// Prints the report, and returns the exit code.
fn publish(outcome: Outcome, list_searches: Bool, list_servers: Bool) -> u8 {
  exit_code: u8 = if outcome.audit.violations.is_empty() { 0 } else { 1 }
  print(report.render(outcome, list_searches, list_servers), exit_code)
}

// Returns the exit code, or 3 if the text was lost.
fn print(text: Str, exit_code: u8) -> u8 {
  io.write_stdout(text) catch e { return io.report(3, "classifieds: output was lost: {e}") }
  exit_code
}
