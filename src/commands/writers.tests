// The scripts of one `run`, and commands that run at the same time.
import server/scenarios { becomes_true, check_concurrent, run_command, start_command, write_file }
import ../main { with_table }
import ./helpers { bad_line, commands, printed, stopped }

table Concurrent | arguments: Str {
  insert         | "insert yard shift"
  update         | "update yard 0:1 stack"
  delete         | "delete yard 0:1"
  get            | "get yard 0:1 0:2"
  sweep          | "sweep yard"
  trim           | "trim yard"
}

test "each line of a script gets one answer" with scenarios {
  with_table(() => {
    script = "insert lift MSKU1\nget 0:1\nhello\ninsert {"x".repeat(9000)}\nsweep\ndelete 0:1"
    answers: [Str] = [
      "inserted 0:1",
      "found 0:1 lift MSKU1",
      bad_line,
      "refused: a row can't have more than 8152 bytes",
      "swept pages=1 raised=0 lowered=0 damaged=0",
      "refused: the last line has no line break",
    ]

    expect run_command("run yard", input: script) == printed(answers, 1)
    expect run_command("scan yard") == printed(["0:1 lift MSKU1"])
  })
}

test "a script's row keeps its carriage return, and its id may be padded with zeros"
    with scenarios {
  with_table(() => {
    script = "insert lift MSKU1\r\ninsert stack TGHU7\ninsert open CAIU5\nget 000:02\ndelete 0:1"
    answers: [Str] = [
      "inserted 0:1",
      "inserted 0:2",
      "inserted 0:3",
      "found 0:2 stack TGHU7",
      "refused: the last line has no line break",
    ]

    expect run_command("run yard", input: script) == printed(answers, 1)
    expect run_command("get yard 0:1") == printed(["found 0:1 lift MSKU1\r"])
  })
}

test "a writer is answered while its input is open, and the answer outlasts a kill" with scenarios {
  with_table(() => {
    process = start_command("run yard")
    process.type_text("insert lift\n")
    expect becomes_true(1s, () => process.stdout() == "inserted 0:1\n")
    expect run_command("scan yard") == stopped(2, "another process is using the table")

    process.signal(:kill)
    expect run_command("scan yard") == printed(["0:1 lift"])
  })
}

test "a run that has had no request holds up no other command" with scenarios {
  with_table(() => {
    _ = run_command("insert yard lift")
    process = start_command("run yard")
    expect process.wait_for_exit(1m) is none
    expect run_command(each(commands)).exit_code == 0

    process.type_text("get 9:1\n")
    process.close_input()
    expect process.wait_for_exit(1s) == 1 and process.stdout() == "missing 9:1\n"
  })
}

test "a run reports a missing table without waiting for a request" with scenarios {
  with_table(() => {
    expect run_command("run nowhere") == stopped(2, "there's no table in that folder")
    expect start_command("run nowhere").wait_for_exit(1s) == 2
  })
}

test "writers that overlap get a page each" with scenarios {
  with_table(() => {
    // The line in the middle is too long to be read in one piece, so no writer can finish first.
    for name in ["a", "b", "c"] {
      write_file(name, "insert {name}\n{"?".repeat(200_000)}\ninsert {name}\n")
    }

    answers = run_command("run yard a b c").stdout
      .lines()
      .filter(line => line.contains("inserted"))
      .sorted()
    expect answers.join(", ")
      == "1 inserted 0:1, 1 inserted 0:2, 2 inserted 1:1, 2 inserted 1:2, 3 inserted 2:1, 3 inserted 2:2"
  })
}

test "a writer's page goes to another writer once its input has ended" with scenarios {
  with_table(() => {
    // The second writer only gets to its insert after several pieces of a line that's too long.
    write_file("early", "insert lift\n" + each("", "insert cut sho"))
    write_file("late", "{"?".repeat(400_000)}\ninsert stack\n")
    _ = run_command("run yard early late")
    expect run_command("scan yard") == printed(["0:1 lift", "0:2 stack"])
  })
}

test "an empty script leaves the other its turns, and its number" with scenarios {
  with_table(() => {
    write_file("idle", "")
    write_file("batch", "insert open MSKU1\nupdate 0:1 done MSKU1\nget 0:1\n")
    expect run_command("run yard idle batch")
      == printed(["2 inserted 0:1", "2 updated 0:1", "2 found 0:1 done MSKU1"])
  })
}

test "a script that can't be read doesn't stop the others" with scenarios {
  with_table(() => {
    write_file("a", "insert lift\n")
    result = run_command("run yard yard a")
    expect result.exit_code == 1
    expect result.stdout.lines().sorted() == [
      "1 refused: the rest of the input can't be read: \"yard\": it's a folder",
      "2 inserted 0:1",
    ]
    expect run_command("run yard a b") == stopped(3, `"b": no such file or folder`)
  })
}

test "two commands at once act as if one ran after the other" (
  first: Concurrent,
  second: Concurrent,
) with scenarios {
  with_table(() => {
    _ = run_command("insert yard lift")
    check_concurrent(first.arguments, second.arguments, reads: ["get yard 0:1 0:2 0:3"], busy: [
      "another process is using the table",
    ])
  })
}
