// Reading a table whose files can't be written.
import server/scenarios { CommandResult, main_host, power_loss, read_file_bytes, remove_file }
import server/scenarios { run_command, write_file }
import ../main { with_table }
import ./helpers { answer_and_kill, dropped, empty_log, printed, stopped }

const behind = "rowroom: the table's files couldn't be brought up to date: "

fn warns_that_files_are_behind(result: CommandResult) -> Bool {
  result.stderr.lines().count(line => line.starts_with(behind)) == 1
}

// A disk may have no free blocks, refuse every write, or have only enough space to copy the log.
type Space = plenty | no_blocks | no_writes | no_third_page

fn set_space(space: Space) {
  main_host().edit_disk(disk => {
    disk.free_bytes = if space is :no_blocks { 0 } else { 1 << 30 }
    disk.fullness = if space is :no_writes { :full } else { :not_full }
    disk.max_file_size = if space is :no_third_page { 2 * 8192 } else { 1 << 30 }
  })
}

fn read_all_ways() -> List<CommandResult> {
  ["scan yard", "get yard 0:1 0:2 1:1 2:1", "map yard"].map(command => run_command(command))
}

fn without_warnings(results: [CommandResult]) -> List<CommandResult> {
  results.map(result => CommandResult { ..result, stderr: "" })
}

test "a row that the heap file has no space for can still be read" with scenarios {
  with_table(() => {
    large = "x".repeat(8152)
    _ = run_command("insert yard {large}")
    main_host().edit_disk(disk => { disk.max_file_size = 8192 })
    expect run_command("insert yard discharge").stdout == "inserted 1:1\n"

    for (command, expected) in [
      ("scan yard", printed(["0:1 {large}", "1:1 discharge"])),
      ("get yard 1:1", printed(["found 1:1 discharge"])),
      ("get yard 1:2", printed(["missing 1:2"], 1)),
      ("map yard", printed(["page=0 free=16 shown=0 right", "page=1 free=8159 shown=0 low"])),
    ] {
      result = run_command(command)
      expect CommandResult { ..result, stderr: "" } == expected
      expect warns_that_files_are_behind(result)
    }
  })
}

test "whatever stopped a writer, a full disk shows what a disk with space would" with scenarios {
  set_time_limit(120s)
  with_table(() => {
    _ = run_command("insert yard {"a".repeat(8000)} leaves {"b".repeat(8000)}")
    row = "c".repeat(3000)
    answers = simulate(() => run_command("run yard", input: "insert {row}\ndelete 0:2\n")).stdout
    has_sync_failed = main_host().edit_disk(disk => disk.has_lost_writes())

    set_space(each(Space.no_blocks, Space.no_writes, Space.no_third_page))
    shown = read_all_ways()
    expect shown.map(result => result.exit_code).all(code => code <= 1)
    if each(false, true) { power_loss() }

    set_space(:plenty)
    later = read_all_ways()
    expect not later.any(result => warns_that_files_are_behind(result))
    expect read_file_bytes("yard/log")?.size == empty_log.size

    // The map has no sync, so a power cut may change what it shows.
    if not has_sync_failed {
      expect without_warnings(shown[..2]) == without_warnings(later[..2])
    }

    for scanned in [shown[0].stdout, later[0].stdout] {
      expect scanned.starts_with("0:1 a") and scanned.contains("1:1 b")
      if answers.contains("inserted 2:1") { expect scanned.ends_with("2:1 {row}\n") }
      if answers.contains("deleted 0:2") { expect not scanned.contains("leaves") }
    }
  })
}

test "a full disk shows every update that was answered" with scenarios {
  with_table(() => {
    (fills, moves, moves_on) = ("a".repeat(8100), "b".repeat(5000), "c".repeat(6000))
    _ = run_command("insert yard lift stack {fills}")
    _ = answer_and_kill([
      "update 0:1 {moves}",
      "insert {"d".repeat(3000)}",
      "update 0:2 done",
      "update 0:1 {moves_on}",
    ])

    set_space(each(Space.no_blocks, Space.no_writes, Space.no_third_page))
    shown = read_all_ways()
    expect shown.all(result => warns_that_files_are_behind(result))
    expect without_warnings(shown) == [
      printed(["0:1 {moves_on}", "0:2 done", "0:3 {fills}", "1:2 {"d".repeat(3000)}"]),
      printed(["found 0:1 {moves_on}", "found 0:2 done", "missing 1:1", "missing 2:1"], 1),
      printed([
        "page=0 free=36 shown=32 right",
        "page=1 free=5168 shown=0 low",
        "page=2 free=2168 shown=0 low",
      ]),
    ]
  })
}

test "a full disk doesn't hide that the heap file has gone" with scenarios {
  with_table(() => {
    _ = run_command("insert yard lift")
    _ = answer_and_kill(["insert stack"])
    remove_file("yard/heap")
    set_space(:no_writes)
    for result in read_all_ways() {
      expect result == stopped(3, `"yard/heap": no such file or folder`)
    }
  })
}

test "a torn end that there's no space to drop is reported each time" with scenarios {
  with_table(() => {
    write_file("yard/log", "{empty_log}torn end")
    set_space(each(Space.no_blocks, Space.no_writes))
    shown = read_all_ways()
    expect shown.map(result => result.exit_code) == [0, 1, 0]
    for result in shown {
      expect result.stderr.count(dropped(8)) == 1 and warns_that_files_are_behind(result)
    }
  })
}
