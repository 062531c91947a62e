import server/scenarios { CommandResult, run_command }

const small_run: [u8] = embed "../test/small-run.txt"

fn with_tool(scene: fn()) { scenarios.run(main, autostart: false, scene) }

test "a small run prints its whole report, which depends on the seed" with scenarios {
  arguments = "--days 3 --quiet-days 5 --servers 2 --ads 10 --capacity 20 --period 2 --ad-days 1"
    + " --searches 1 --threshold 50 --list-searches"
  with_tool(() => {
    expect run_command(arguments) == CommandResult { stdout: small_run.utf8_lossy() }
    expect run_command("{arguments} --seed 2").stdout != small_run.utf8_lossy()
  })
}

test "on a dead network, ads and searches are reported as waiting" with scenarios {
  with_tool(() => {
    run = run_command("--days 1 --ads 3 --searches 2 --lost 100")
    expect run.exit_code == 0
    expect run.stdout.contains("0 posted, 3 waiting")
      and run.stdout.contains("0 answered, 2 waiting")
  })
}

test "a number out of range is refused" with scenarios {
  with_tool(() => {
    expect run_command("--threshold 101") == CommandResult {
      exit_code: 2,
      stderr: "classifieds: --threshold must be 0 to 100 (see --help)\n",
    }

    for option in ["days", "servers", "capacity", "period", "ad-days", "late-hours"] {
      expect run_command("--{option} 0").exit_code == 2
    }
  })
}
