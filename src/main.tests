import server/scenarios { CommandResult, run_command, start_command }
import ./nodes/samples { sale }

const small_run: [u8] = embed "../test/small-run.txt"

fn with_tool(scene: fn()) { scenarios.run(main, autostart: false, scene) }

test "a small run prints its whole report, which depends on the seed" with scenarios {
  arguments = "--days 3 --quiet-days 5 --servers 2 --ads 10 --capacity 20 --period 2 --ad-days 1"
    + " --searches 1 --threshold 50 --list-searches"
  with_tool(() => {
    expect run_command(arguments) == CommandResult { stdout: small_run.utf8_lossy() }
    expect run_command("{arguments} --seed 2").stdout != small_run.utf8_lossy()
  })
}

test "on a dead network, ads and searches are reported as waiting" with scenarios {
  with_tool(() => {
    run = run_command("--days 1 --ads 3 --searches 2 --lost 100")
    expect run.exit_code == 0
    expect run.stdout.contains("0 posted, 3 waiting")
      and run.stdout.contains("0 answered, 2 waiting")
  })
}

test "a number out of range is refused" with scenarios {
  with_tool(() => {
    expect run_command("--threshold 101") == CommandResult {
      exit_code: 2,
      stderr: "classifieds: --threshold must be 0 to 100 (see --help)\n",
    }

    for option in ["days", "servers", "capacity", "period", "ad-days", "late-hours"] {
      expect run_command("--{option} 0").exit_code == 2
    }
  })
}

test "a value that isn't a number is refused" with scenarios {
  with_tool(() => {
    expect run_command("--days soon") == CommandResult {
      exit_code: 2,
      stderr: "classifieds: --days has to be an integer (see --help)\n",
    }
  })
}

test "a disk is 1 to 1,000,000 MB, and its reserve 0 to 100%" with scenarios {
  with_tool(() => {
    for size in [0, 1_000_001] {
      expect run_command("--disk {size}") == CommandResult {
        exit_code: 2,
        stderr: "classifieds: --disk must be 1 to 1000000 (see --help)\n",
      }
    }

    expect run_command("--disk 100 --reserve 101") == CommandResult {
      exit_code: 2,
      stderr: "classifieds: --reserve must be 0 to 100 (see --help)\n",
    }
  })
}

test "a search looks back 1 to 1,000,000 days" with scenarios {
  with_tool(() => {
    for days in [0, 1_000_001] {
      expect run_command("--fresh {days}") == CommandResult {
        exit_code: 2,
        stderr: "classifieds: --fresh must be 1 to 1000000 (see --help)\n",
      }
    }

    for days in [1, 1_000_000] {
      expect run_command("--days 2 --ads 3 --fresh {days}").exit_code == 0
    }
  })
}

test "with --fresh, the shard reads are reported even if nobody searched" with scenarios {
  with_tool(() => {
    run = run_command("--days 1 --ads 3 --searches 0 --fresh 1")
    expect run.stdout.contains("search time   -\nshard reads   0 read, 0 skipped\n")
  })
}

test "more than 1,000 servers are refused, and the help says so" with scenarios {
  with_tool(() => {
    for arguments in ["--servers 1001 --days 1", "--servers 100000 --days 1 --ads 0 --searches 0"] {
      expect run_command(arguments) == CommandResult {
        exit_code: 2,
        stderr: "classifieds: --servers must be 1 to 1000 (see --help)\n",
      }
    }

    expect run_command("--help").stdout.contains("servers that host shards (1 to 1000)")
  })
}

test "each option sets what it names" {
  options = Options {
    seed: 1,
    days: 2,
    quiet_days: 3,
    servers: 4,
    capacity: 5,
    period: 6,
    threshold: 7,
    ads: 8,
    surge: 9,
    ad_days: 10,
    edits: 11,
    sales: 12,
    renewals: 13,
    searches: 14,
    crashes: 15,
    lost: 16,
    repeated: 17,
    late: 18,
    late_hours: 19,
    disk: 20,
    reserve: 21,
    fresh: 22,
    list_searches: false,
    list_servers: false,
  }

  expect options.setup() == Setup {
    seed: 1,
    quiet_days: 3,
    policy: Policy {
      servers: 4,
      capacity: 5,
      threshold: 7,
      period_length: 144h,
      disk: Disk { megabytes: 20, reserve: 21 },
    },
    demand: Demand {
      days: 2,
      ads_per_day: 8,
      surge: 9,
      ad_lifetime: 240h,
      edits: 11,
      sales: 12,
      renewals: 13,
      searches_per_day: 14,
      max_ad_age: 24h * 22,
      crashes: 15,
    },
    faults: Faults { lost: 16, repeated: 17, late: 18, max_delay: 19h },
  }
}

// No option makes the nodes break a rule, so this tells the audit of a sale that nobody asked for.
fn main_with_stray_sale() -> u8 {
  var outcome = Options {
    days: 1,
    ads: 3,
    disk: none,
    fresh: none,
    list_searches: false,
    list_servers: false,
  }.setup().run()

  outcome.audit.observe(:told(:changed(sale(2))), outcome.cluster.now)
  publish(outcome, list_searches: false, list_servers: false)
}

test "a broken rule is reported after the figures, and the exit code is 1" with scenarios {
  scenarios.run(main_with_stray_sale, autostart: false, () => {
    run = run_command("")
    expect run.exit_code == 1 and run.stderr == ""
    expect run.stdout.contains("3 posted") and not run.stdout.contains("kept the rules")
    expect run.stdout.lines().last()
      == "Audit FAILED on day 1.0, ad 2:"
        + " a change took effect unasked, twice, out of order or after the ad had ended"
  })
}

test "if nobody is reading the report, that's said, and the exit code is 3" with scenarios {
  with_tool(() => {
    tool = start_command("--days 1 --ads 3")
    tool.close_output()
    expect tool.wait_for_exit(1s) == 3
    expect tool.stderr().starts_with("classifieds: output was lost: ")
  })
}
