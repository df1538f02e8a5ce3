// Tests the command line, by running the real main on a simulated machine. The tests in commands/
// do the same for each other subject.
import server/scenarios { CommandResult, check_all_or_nothing, run_command }
import ./commands/helpers { printed, stopped }

// Runs a test's commands on a machine that has an empty table in the folder yard.
pub fn with_table(scene: fn()) {
  scenarios.run(main, autostart: false, () => {
    expect run_command("create yard") == CommandResult {}
    scene()
  })
}

test "rows that begin with a dash go after two dashes" with scenarios {
  with_table(() => {
    expect run_command("insert yard -- --help -h") == printed(["inserted 0:1", "inserted 0:2"])
    expect run_command("scan yard") == printed(["0:1 --help", "0:2 -h"])
  })
}

test "a command that can't start exits with 2" with scenarios {
  with_table(() => {
    expect run_command("create yard") == stopped(2, "that folder already has a table's files")
    expect run_command(each("sweep dock", "trim dock"))
      == stopped(2, "there's no table in that folder")
    expect run_command(each("get yard 7", "get yard", "insert yard")).exit_code == 2
    expect run_command(each("update yard 0:1", "update yard 7 x", "update yard 0:1 x y")).exit_code
      == 2
  })
}

test "a second create leaves the table's rows alone" with scenarios {
  with_table(() => {
    _ = run_command("insert yard lift")
    expect run_command("create yard") == stopped(2, "that folder already has a table's files")
    expect run_command("scan yard") == printed(["0:1 lift"])
  })
}

test "whatever fails, a table is created whole or not at all" with scenarios {
  scenarios.run(main, autostart: false, () => {
    check_all_or_nothing("create yard", reads: ["scan yard"], ignored_files: ["yard/log"])
  })
}
