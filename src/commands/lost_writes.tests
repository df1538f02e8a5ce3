// A moved row whose new page has lost the write that put it there.
import server/scenarios { CommandResult, run_command, write_file }
import ../main { with_table }
import ./helpers { expect_answers, from_hex, printed, saved_bytes }

const home_is_damaged = "refused: page 0 is damaged"

// An earlier release wrote these pages, and lost the write that moved row 0:1 to page 1. Each is
// its first bytes, and then a number of x's.
const pages_after_lost_write: List<(Text, Size)> = [
  (
    "69117a45671f000004000000000000000c400100000000000100000000000200000000000d00020000000000"
      + "6a6f6220422077616974696e67361f0300000000007061643030303320",
    7982,
  ),
  ("633e47026c000000020000000000000064000100000000007061643030383420", 92),
  (
    "680f352f5d1f000003000000000000000d000100000000006a6f6220432077616974696e67401f020000000000"
      + "7061643030333120",
    7992,
  ),
]

fn write_table_after_lost_write(page_count: Size, log: Str) {
  var contents = List<u8>()
  for (start, filler) in pages_after_lost_write[..page_count] {
    contents.append(from_hex(start))
    contents.grow_by(filler, 'x')
    contents.grow_to(contents.size.round_up(8192), 0)
  }

  write_file("yard/heap", contents)
  write_file("yard/log", log)
  write_file("yard/map", "\0\u{7f}\0"[..page_count])
}

// Row 0:1 had moved to page 1, which has lost that write.
fn expect_only_second_row_moves(row: Str, other_rows: Str) {
  expect_answers(1, [
    ("update 0:2 {row}", "updated 0:2"),
    ("get 0:1", home_is_damaged),
    ("update 0:1 job A done", home_is_damaged),
    ("delete 0:1", home_is_damaged),
    ("get 0:2", "found 0:2 {row}"),
    ("get 1:2", "missing 1:2"),
    ("insert job D waiting", "inserted 1:3"),
  ])

  expect run_command("scan yard") == CommandResult {
    exit_code: 1,
    stdout: "0:2 {row}\n{other_rows}1:3 job D waiting\n",
    stderr: "rowroom: page 0 is damaged\n",
  }
}

test "after a write that the disk lost, a refused id never reaches another row" with scenarios {
  with_table(() => {
    (large, small) = ("x".repeat(8100), "y".repeat(100))
    _ = run_command("insert yard 'job A waiting' 'job B waiting' {large} {small}")
    before = saved_bytes("yard/heap")
    expect run_command("update yard 0:1 {"a".repeat(60)}") == printed(["updated 0:1"])
    after = saved_bytes("yard/heap")
    write_file("yard/heap", after[..8192] + before[8192..])

    if each(false, true) {
      expect run_command("get yard 0:1") == printed([home_is_damaged], 1)
    }

    expect_only_second_row_moves("b".repeat(60), "0:3 {large}\n1:1 {small}\n")
  })
}

test "an older table's refused id reaches no other row, and its ids and free space are kept"
    with scenarios {
  with_table(() => {
    write_table_after_lost_write(2, "rowroom1\u{2}\0\0\0\0\0\0\0salt0017-e^w")
    expect run_command("get yard 0:1") == printed([home_is_damaged], 1)
    expect_only_second_row_moves(
      "job B lifted {"b".repeat(387)}",
      "0:3 pad0003 {"x".repeat(7982)}\n1:1 pad0084 {"x".repeat(92)}\n",
    )

    expect run_command("map yard")
      == printed(["page=0 free=138 shown=128 right", "page=1 free=7639 shown=7616 right"])
  })
}

test "an id whose guest was lost doesn't reach a row that moves in from another page"
    with scenarios {
  with_table(() => {
    write_table_after_lost_write(3, "rowroom1\u{3}\0\0\0\0\0\0\0salt0015$\u{18}id")
    row = "job C lifted {"c".repeat(387)}"
    expect run_command("update yard 2:1 '{row}'") == printed(["updated 2:1"])
    expect_answers(1, [
      ("delete 0:1", home_is_damaged),
      ("get 2:1", "found 2:1 {row}"),
      ("update 2:1 job C done", "updated 2:1"),
      ("get 0:1", home_is_damaged),
      ("get 2:1", "found 2:1 job C done"),
    ])
  })
}
