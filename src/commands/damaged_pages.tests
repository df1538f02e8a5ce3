// Pages that are damaged or can't be read, and a heap file that has gone.
import server/scenarios { CommandResult, main_host, read_file_bytes, remove_file, run_command }
import server/scenarios { write_file }
import ../main { with_table }
import ./helpers { answer_and_kill, commands, expect_answers, flip_byte, printed, stopped }

// An empty log, whose header counts one page.
const one_page_log = "rowroom1\u{1}\0\0\0\0\0\0\0salt0004]nTd"

// Runs a command many times, and fails each of its calls to the disk in turn.
fn results_with_one_failure(command: Str) -> List<CommandResult> {
  List.filled_by(40, calls => {
    main_host().edit_disk(disk => { disk.failing_calls = [calls] })
    result = run_command(command)
    main_host().edit_disk(disk => { disk.failing_calls = [] })
    result
  })
}

test "damage is reported" with scenarios {
  with_table(() => {
    _ = run_command("insert yard lift")
    flip_byte("yard/heap", 25)
    expect run_command("get yard 0:1") == printed(["refused: page 0 is damaged"], 1)
    expect run_command("sweep yard") == CommandResult {
      exit_code: 1,
      stdout: "swept pages=1 raised=0 lowered=1 damaged=1\n",
      stderr: "rowroom: page 0 is damaged\n",
    }

    flip_byte("yard/log", 9)
    expect run_command("get yard 0:1") == stopped(3, "the log is damaged")
  })
}

test "a moved row is refused if either of its pages is damaged, and nothing changes"
    with scenarios {
  with_table(() => {
    _ = run_command("insert yard lift {"x".repeat(8000)}")
    expect run_command("update yard 0:1 {"y".repeat(500)}") == printed(["updated 0:1"])
    position = each(0, 1)
    flip_byte("yard/heap", position * 8192 + 25)
    files = ["heap", "log", "map"].map(name => read_file_bytes("yard/{name}"))

    expect run_command(each("get yard 0:1", "update yard 0:1 z", "delete yard 0:1"))
      == printed(["refused: page {position} is damaged"], 1)
    expect run_command("scan yard") == CommandResult {
      exit_code: 1,
      stdout: if position == 1 { "0:2 {"x".repeat(8000)}\n" } else { "" },
      stderr: "rowroom: page {position} is damaged\n",
    }

    expect ["heap", "log", "map"].map(name => read_file_bytes("yard/{name}")) == files
  })
}

test "a scan prints every row that can be read" with scenarios {
  with_table(() => {
    expect run_command("scan yard") == printed([])
    large = "x".repeat(8152)
    _ = run_command("insert yard {large} discharge stack")
    expect run_command("scan yard") == printed(["0:1 {large}", "1:1 discharge", "1:2 stack"])

    flip_byte("yard/heap", 25)
    expect run_command("scan yard") == CommandResult {
      exit_code: 1,
      stdout: "1:1 discharge\n1:2 stack\n",
      stderr: "rowroom: page 0 is damaged\n",
    }
  })
}

test "a listing that had to leave out an unreadable page exits with 3" with scenarios {
  with_table(() => {
    large = "x".repeat(8152)
    _ = run_command("insert yard {large} {large} discharge")
    flip_byte("yard/heap", 8192 + 25)

    (command, last_line) =
      each(("scan", "2:1 discharge"), ("map", "page=2 free=8159 shown=8128 right"))
    expect results_with_one_failure("{command} yard").has(CommandResult {
      ..printed([last_line], 3),
      stderr: "rowroom: page 0 can't be read\nrowroom: page 1 is damaged\n",
    })
  })
}

test "a sweep reports a page that's all noise, and lowers its entry" with scenarios {
  with_table(() => {
    write_file("yard/log", one_page_log)
    write_file("yard/heap", "x".repeat(8192))
    write_file("yard/map", [127])
    expect run_command("sweep yard") == CommandResult {
      ..printed(["swept pages=1 raised=0 lowered=1 damaged=1"], 1),
      stderr: "rowroom: page 0 is damaged\n",
    }
  })
}

test "a trim reports a damaged page, and removes the empty ones after it" with scenarios {
  with_table(() => {
    write_file("yard/log", one_page_log)
    write_file("yard/heap", "x".repeat(8192))
    expect_answers(0, [("insert lift MSKU1", "inserted 1:1"), ("delete 1:1", "deleted 1:1")])

    for removed in [1, 0] {
      expect run_command("trim yard") == CommandResult {
        ..printed(["trimmed pages=1 removed={removed}"], 1),
        stderr: "rowroom: page 0 is damaged\n",
      }
    }

    expect read_file_bytes("yard/heap") == "x".repeat(8192).bytes
  })
}

test "a log that counts a page isn't given a new heap file" with scenarios {
  with_table(() => {
    write_file("yard/log", one_page_log)
    gone = stopped(3, `"yard/heap": no such file or folder`)
    expect run_command("insert yard 'lift MSKU1'") == gone
    expect run_command("scan yard") == gone
  })
}

test "a heap file that has gone stops every command, and no new one is made" with scenarios {
  with_table(() => {
    _ = run_command("insert yard lift")
    if each(false, true) { _ = answer_and_kill(["insert stack"]) }
    remove_file("yard/heap")

    expect run_command(each(commands)) == stopped(3, `"yard/heap": no such file or folder`)
    expect read_file_bytes("yard/heap") is none
  })
}
