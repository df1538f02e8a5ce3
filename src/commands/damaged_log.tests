// A log that has a torn end, or isn't a log at all.
import server/scenarios { CommandResult, run_command, write_file }
import ../main { with_table }
import ./helpers { answer_and_kill, dropped, empty_log, flip_byte, printed, stopped }

test "a last commit that's damaged is dropped with a warning, once" with scenarios {
  with_table(() => {
    ends = answer_and_kill(["insert a", "insert b", "insert c"])
    flip_byte("yard/log", ends[2] - 1)

    listed = printed(["0:1 a", "0:2 b"])
    expect run_command("scan yard")
      == CommandResult { ..listed, stderr: dropped(ends[2] - ends[1]) }
    expect run_command("scan yard") == listed
  })
}

test "a torn end changes no answer and no exit code" with scenarios {
  with_table(() => {
    write_file("yard/log", "{empty_log}{"x".repeat(40)}")
    expect run_command("get yard 0:1")
      == CommandResult { ..printed(["missing 0:1"], 1), stderr: dropped(40) }

    write_file("yard/log", "{empty_log}torn end")
    expect run_command("insert yard 'lift MSKU1'")
      == CommandResult { ..printed(["inserted 0:1"]), stderr: dropped(8) }
    expect run_command("run yard", input: "insert stack TGHU7\ndelete 0:1\nget 0:2\n")
      == printed(["inserted 0:2", "deleted 0:1", "found 0:2 stack TGHU7"])
    expect run_command("scan yard") == printed(["0:2 stack TGHU7"])
  })
}

test "a file that isn't a log isn't taken for a torn end" with scenarios {
  with_table(() => {
    write_file("yard/log", "this is no log at all, but a note\n")
    expect run_command("map yard") == stopped(3, "the log is damaged")
  })
}
