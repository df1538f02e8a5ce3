// These tests run the real main on a simulated machine.
import codec
import server/scenarios { CommandResult, check_all_or_nothing, check_concurrent, run_command }
import server/scenarios { becomes_true, power_loss, read_file_bytes, start_command, write_file }
import server/scenarios { main_host, remove_file }

// Runs a test's commands on a machine that has an empty table in the folder yard.
fn with_table(scene: fn()) {
  scenarios.run(main, autostart: false, () => {
    expect run_command("create yard") == CommandResult {}
    scene()
  })
}

fn printed(lines: [Str], exit_code: Int = 0) -> CommandResult {
  CommandResult { exit_code, stdout: lines.map(line => "{line}\n").join("") }
}

fn stopped(exit_code: Int, message: Str) -> CommandResult {
  CommandResult { exit_code, stderr: "rowroom: {message}\n" }
}

fn flip_byte(path: Str, at: Size) {
  var contents = read_file_bytes(path) else panic("the file should exist")
  contents[at] ^= 1
  write_file(path, contents)
}

test "rows are inserted, read and deleted" with scenarios {
  with_table(() => {
    expect run_command("insert yard lift stack") == printed(["inserted 0:1", "inserted 0:2"])
    expect run_command("get yard 0:2") == printed(["found 0:2 stack"])
    expect run_command("delete yard 0:2 0:2") == printed(["deleted 0:2", "missing 0:2"], 1)
    expect run_command("get yard 0:1 0:2 9:1")
      == printed(["found 0:1 lift", "missing 0:2", "missing 9:1"], 1)
  })
}

test "rows that begin with a dash go after two dashes" with scenarios {
  with_table(() => {
    expect run_command("insert yard -- --help -h") == printed(["inserted 0:1", "inserted 0:2"])
    expect run_command("scan yard") == printed(["0:1 --help", "0:2 -h"])
  })
}

test "a row that's too large is refused, and the others go in" with scenarios {
  with_table(() => {
    expect run_command("insert yard {"x".repeat(8153)} {"x".repeat(8152)}")
      == printed(["refused: a row can't have more than 8152 bytes", "inserted 0:1"], 1)
  })
}

const bad_line = "refused: expected insert ROW, update ID ROW, get ID, delete ID, sweep or trim"

// Runs a script, and checks each line's answer.
fn expect_answers(exit_code: Int, exchanges: [(Text, Text)]) {
  script = exchanges.map(((request, _)) => "{request}\n").join("")
  expect run_command("run yard", input: script)
    == printed(exchanges.map(((_, answer)) => answer[..]), exit_code)
}

test "a row is updated, and keeps its id" with scenarios {
  with_table(() => {
    too_large = "refused: a row can't have more than 8152 bytes"
    expect_answers(1, [
      ("insert open MSKU1", "inserted 0:1"),
      ("insert open TGHU7", "inserted 0:2"),
      ("update 0:1 lifted MSKU1  by crane 4", "updated 0:1"),
      ("update 0:2 ", "updated 0:2"),
      ("get 0:2", "found 0:2 "),
      ("update 0:3 open CAIU5", "missing 0:3"),
      ("update 0:1", bad_line),
      ("update 0:1 {"x".repeat(8153)}", too_large),
      ("update 7:1 {"x".repeat(8153)}", too_large),
      ("get 0:1", "found 0:1 lifted MSKU1  by crane 4"),
      ("insert open CAIU5", "inserted 0:3"),
    ])

    expect run_command("update yard 0:2 'done TGHU7'") == printed(["updated 0:2"])
    expect run_command("update yard 0:3 ''") == printed(["updated 0:3"])
    expect run_command("update yard 0:4 x") == printed(["missing 0:4"], 1)
    expect run_command("update yard 0:1 {"x".repeat(8153)}") == printed([too_large], 1)
    expect run_command("get yard 0:2 0:3") == printed(["found 0:2 done TGHU7", "found 0:3 "])
  })
}

test "a row moves away, moves on and comes home" with scenarios {
  with_table(() => {
    expect_answers(1, [
      ("insert {"a".repeat(4000)}", "inserted 0:1"),
      ("insert {"b".repeat(4000)}", "inserted 0:2"),
      ("update 0:1 {"c".repeat(4160)}", "updated 0:1"),
      ("update 0:1 {"d".repeat(4161)}", "updated 0:1"),
      ("insert open TGHU7", "inserted 1:2"),
      ("get 1:1", "missing 1:1"),
      ("update 1:1 x", "missing 1:1"),
      ("delete 1:1", "missing 1:1"),
      ("get 0:1", "found 0:1 {"d".repeat(4161)}"),
    ])

    expect run_command("map yard")
      == printed(["page=0 free=4148 shown=4128 right", "page=1 free=3989 shown=3968 right"])
    expect run_command("scan yard")
      == printed(["0:1 {"d".repeat(4161)}", "0:2 {"b".repeat(4000)}", "1:2 open TGHU7"])

    expect_answers(0, [
      ("update 0:1 {"e".repeat(8150)}", "updated 0:1"),
      ("update 0:1 {"f".repeat(8152)}", "updated 0:1"),
      ("get 0:1", "found 0:1 {"f".repeat(8152)}"),
      ("update 0:2 {"g".repeat(8149)}", "updated 0:2"),
      ("update 0:1 done MSKU1", "updated 0:1"),
      ("delete 0:2", "deleted 0:2"),
      ("get 0:1", "found 0:1 done MSKU1"),
      ("insert {"h".repeat(8151)}", "inserted 3:2"),
      ("sweep", "swept pages=4 raised=0 lowered=0 damaged=0"),
    ])

    expect run_command("map yard") == printed([
      "page=0 free=8158 shown=8128 right",
      "page=1 free=8158 shown=8128 right",
      "page=2 free=8176 shown=8160 right",
      "page=3 free=17 shown=0 right",
    ])
  })
}

test "a short row can't leave a full page, until there's room for its forward" with scenarios {
  with_table(() => {
    expect_answers(1, [
      ("insert lift MSKU12", "inserted 0:1"),
      ("insert {"x".repeat(8149)}", "inserted 0:2"),
      ("update 0:1 stack MSKU12", "refused: no room to move 0:1"),
      ("get 0:1", "found 0:1 lift MSKU12"),
      ("update 0:2 {"y".repeat(8148)}", "updated 0:2"),
      ("update 0:1 stacked MSKU12", "updated 0:1"),
      ("get 0:1", "found 0:1 stacked MSKU12"),
      ("insert open TGHU7", "inserted 1:2"),
    ])
  })
}

test "a moved row is refused if either of its pages is damaged, and nothing changes"
    with scenarios {
  with_table(() => {
    _ = run_command("insert yard lift {"x".repeat(8000)}")
    expect run_command("update yard 0:1 {"y".repeat(500)}") == printed(["updated 0:1"])
    position = each(0, 1)
    flip_byte("yard/heap", position * 8192 + 25)
    files = ["heap", "log", "map"].map(name => read_file_bytes("yard/{name}"))

    expect run_command(each("get yard 0:1", "update yard 0:1 z", "delete yard 0:1"))
      == printed(["refused: page {position} is damaged"], 1)
    expect run_command("scan yard") == CommandResult {
      exit_code: 1,
      stdout: if position == 1 { "0:2 {"x".repeat(8000)}\n" } else { "" },
      stderr: "rowroom: page {position} is damaged\n",
    }

    expect ["heap", "log", "map"].map(name => read_file_bytes("yard/{name}")) == files
  })
}

test "a sweep recovers the room that a lost map knew of" with scenarios {
  with_table(() => {
    _ = run_command("insert yard lift")
    write_file("yard/map", "")
    expect run_command("map yard") == printed(["page=0 free=8164 shown=0 low"])
    expect run_command("sweep yard") == printed(["swept pages=1 raised=1 lowered=0 damaged=0"])
    expect run_command("map yard") == printed(["page=0 free=8164 shown=8160 right"])
    expect run_command("insert yard stack") == printed(["inserted 0:2"])
  })
}

fn heap_size() -> Size? { read_file_bytes("yard/heap")?.size }

test "a trim removes the empty end, once its writer has let go of it" with scenarios {
  with_table(() => {
    expect_answers(0, [
      ("trim", "trimmed pages=0 removed=0"),
      ("insert {"a".repeat(8000)}", "inserted 0:1"),
      ("insert {"b".repeat(8000)}", "inserted 1:1"),
      ("insert {"c".repeat(8000)}", "inserted 2:1"),
      ("insert {"d".repeat(8000)}", "inserted 3:1"),
      ("insert {"e".repeat(8000)}", "inserted 4:1"),
      ("delete 1:1", "deleted 1:1"),
      ("delete 3:1", "deleted 3:1"),
      ("delete 4:1", "deleted 4:1"),
      ("trim", "trimmed pages=5 removed=0"),
    ])

    expect heap_size() == 5 * 8192
    expect run_command("trim yard") == printed(["trimmed pages=3 removed=2"])
    expect heap_size() == 3 * 8192
    expect run_command("map yard") == printed([
      "page=0 free=168 shown=160 right",
      "page=1 free=8176 shown=8160 right",
      "page=2 free=168 shown=160 right",
    ])

    expect_answers(1, [
      ("get 4:1", "missing 4:1"),
      ("delete 3:1", "missing 3:1"),
      ("trim", "trimmed pages=3 removed=0"),
      ("trim now", bad_line),
      ("insert {"f".repeat(8000)}", "inserted 1:2"),
      ("sweep", "swept pages=3 raised=0 lowered=0 damaged=0"),
    ])

    // The file grows again, and the old id stays missing.
    expect_answers(1, [
      ("insert {"g".repeat(8000)}", "inserted 3:2"),
      ("get 3:1", "missing 3:1"),
      ("update 3:1 x", "missing 3:1"),
      ("delete 3:1", "missing 3:1"),
    ])
  })
}

test "a trim keeps a page that has a moved row or an empty one, and may leave none" with scenarios {
  with_table(() => {
    expect_answers(0, [
      ("insert open MSKU1", "inserted 0:1"),
      ("insert {"b".repeat(8100)}", "inserted 0:2"),
      ("update 0:1 {"A".repeat(500)}", "updated 0:1"),
      ("insert {"c".repeat(8000)}", "inserted 2:1"),
      ("insert ", "inserted 2:2"),
      ("delete 0:2", "deleted 0:2"),
      ("insert {"d".repeat(8000)}", "inserted 0:3"),
      ("delete 2:1", "deleted 2:1"),
      ("trim", "trimmed pages=3 removed=0"),
      ("delete 2:2", "deleted 2:2"),
      ("trim", "trimmed pages=2 removed=1"),
      ("update 0:1 done MSKU1", "updated 0:1"),
      ("trim", "trimmed pages=1 removed=1"),
      ("get 0:1", "found 0:1 done MSKU1"),
    ])

    expect_answers(0, [
      ("delete 0:1", "deleted 0:1"),
      ("delete 0:3", "deleted 0:3"),
      ("trim", "trimmed pages=0 removed=1"),
      ("sweep", "swept pages=0 raised=0 lowered=0 damaged=0"),
    ])

    expect heap_size() == 0
    expect run_command("insert yard lift") == printed(["inserted 0:4"])
  })
}

test "a trim reports a damaged page, and removes the empty ones after it" with scenarios {
  with_table(() => {
    write_file("yard/log", "rowroom1\u{1}\0\0\0\0\0\0\0salt0004]nTd")
    write_file("yard/heap", "x".repeat(8192))
    expect_answers(0, [("insert lift MSKU1", "inserted 1:1"), ("delete 1:1", "deleted 1:1")])

    for removed in [1, 0] {
      expect run_command("trim yard") == CommandResult {
        ..printed(["trimmed pages=1 removed={removed}"], 1),
        stderr: "rowroom: page 0 is damaged\n",
      }
    }

    expect read_file_bytes("yard/heap") == "x".repeat(8192).bytes
  })
}

test "a scan prints every row that can be read" with scenarios {
  with_table(() => {
    expect run_command("scan yard") == printed([])
    large = "x".repeat(8152)
    _ = run_command("insert yard {large} discharge stack")
    expect run_command("scan yard") == printed(["0:1 {large}", "1:1 discharge", "1:2 stack"])

    flip_byte("yard/heap", 25)
    expect run_command("scan yard") == CommandResult {
      exit_code: 1,
      stdout: "1:1 discharge\n1:2 stack\n",
      stderr: "rowroom: page 0 is damaged\n",
    }
  })
}

// Runs a command many times, and fails each of its calls to the disk in turn.
fn results_with_one_failure(command: Str) -> List<CommandResult> {
  List.filled_by(40, calls => {
    main_host().edit_disk(disk => { disk.failing_calls = [calls] })
    result = run_command(command)
    main_host().edit_disk(disk => { disk.failing_calls = [] })
    result
  })
}

test "a listing that had to leave out an unreadable page exits with 3" with scenarios {
  with_table(() => {
    large = "x".repeat(8152)
    _ = run_command("insert yard {large} {large} discharge")
    flip_byte("yard/heap", 8192 + 25)

    (command, last_line) =
      each(("scan", "2:1 discharge"), ("map", "page=2 free=8159 shown=8128 right"))
    expect results_with_one_failure("{command} yard").has(CommandResult {
      ..printed([last_line], 3),
      stderr: "rowroom: page 0 can't be read\nrowroom: page 1 is damaged\n",
    })
  })
}

test "damage is reported" with scenarios {
  with_table(() => {
    _ = run_command("insert yard lift")
    flip_byte("yard/heap", 25)
    expect run_command("get yard 0:1") == printed(["refused: page 0 is damaged"], 1)
    expect run_command("sweep yard") == CommandResult {
      exit_code: 1,
      stdout: "swept pages=1 raised=0 lowered=1 damaged=1\n",
      stderr: "rowroom: page 0 is damaged\n",
    }

    flip_byte("yard/log", 9)
    expect run_command("get yard 0:1") == stopped(3, "the log is damaged")
  })
}

// Starts a writer, and kills it once it has answered each request, in a commit of its own.
// Returns the log's size after each.
fn answer_and_kill(requests: [Text]) -> List<Size> {
  process = start_command("run yard")
  var sizes = List<Size>()
  for done, request in requests {
    process.type_text("{request}\n")
    expect becomes_true(1s, () => process.stdout().lines().size > done)
    sizes.push((read_file_bytes("yard/log") else panic("the log should exist")).size)
  }

  process.signal(:kill)
  sizes
}

// Each command that opens a table.
const commands: List<Text> = [
  "insert yard shift",
  "get yard 0:1",
  "delete yard 0:1",
  "scan yard",
  "map yard",
  "sweep yard",
  "trim yard",
  "run yard",
  "update yard 0:1 shift",
]

test "a log that counts a page isn't given a new heap file" with scenarios {
  with_table(() => {
    write_file("yard/log", "rowroom1\u{1}\0\0\0\0\0\0\0salt0004]nTd")
    gone = stopped(3, `"yard/heap": no such file or folder`)
    expect run_command("insert yard 'lift MSKU1'") == gone
    expect run_command("scan yard") == gone
  })
}

test "a heap file that has gone stops every command, and no new one is made" with scenarios {
  with_table(() => {
    _ = run_command("insert yard lift")
    if each(false, true) { _ = answer_and_kill(["insert stack"]) }
    remove_file("yard/heap")

    expect run_command(each(commands)) == stopped(3, `"yard/heap": no such file or folder`)
    expect read_file_bytes("yard/heap") is none
  })
}

const empty_log = "rowroom1\0\0\0\0\0\0\0\0salt0550s;u7"

fn dropped(count: Size) -> Text { "rowroom: dropped {count} bytes from the end of the log\n" }

test "a last commit that's damaged is dropped with a warning, once" with scenarios {
  with_table(() => {
    ends = answer_and_kill(["insert a", "insert b", "insert c"])
    flip_byte("yard/log", ends[2] - 1)

    listed = printed(["0:1 a", "0:2 b"])
    expect run_command("scan yard")
      == CommandResult { ..listed, stderr: dropped(ends[2] - ends[1]) }
    expect run_command("scan yard") == listed
  })
}

test "a torn end changes no answer and no exit code" with scenarios {
  with_table(() => {
    write_file("yard/log", "{empty_log}{"x".repeat(40)}")
    expect run_command("get yard 0:1")
      == CommandResult { ..printed(["missing 0:1"], 1), stderr: dropped(40) }

    write_file("yard/log", "{empty_log}torn end")
    expect run_command("insert yard 'lift MSKU1'")
      == CommandResult { ..printed(["inserted 0:1"]), stderr: dropped(8) }
    expect run_command("run yard", input: "insert stack TGHU7\ndelete 0:1\nget 0:2\n")
      == printed(["inserted 0:2", "deleted 0:1", "found 0:2 stack TGHU7"])
    expect run_command("scan yard") == printed(["0:2 stack TGHU7"])
  })
}

test "a file that isn't a log isn't taken for a torn end" with scenarios {
  with_table(() => {
    write_file("yard/log", "this is no log at all, but a note\n")
    expect run_command("map yard") == stopped(3, "the log is damaged")
  })
}

// The release before `update` wrote these. It was killed after `insert stack` and `delete 0:2`.
const old_page =
  "8e90bdb61a000000030000000000000004000100000000006c69667406000200000000006c6561766573"

const old_log =
  "726f77726f6f6d3101000000000000003d078d33fdbed4013906caa13f0000000000000010c760ab21bf445d"
    + "c2ab8600582a{old_page}c28b500045737461636bc288230002"

test "a table from before rows could move still opens, and its rows can be updated" with scenarios {
  with_table(() => {
    var saved_page = codec.from_hex(old_page) else panic("it should be hex")
    saved_page.grow_to(8192, 0)
    write_file("yard/heap", saved_page)
    write_file("yard/log", codec.from_hex(old_log) else panic("it should be hex"))

    large = "x".repeat(8152)
    expect run_command("update yard 0:1 {large}") == printed(["updated 0:1"])
    expect run_command("scan yard") == printed(["0:1 {large}", "0:3 stack"])
  })
}

test "a killed table from before trim can be trimmed" with scenarios {
  with_table(() => {
    var saved_page = codec.from_hex(old_page) else panic("it should be hex")
    saved_page.grow_to(8192, 0)
    write_file("yard/heap", saved_page)
    write_file("yard/log", codec.from_hex(old_log) else panic("it should be hex"))

    expect run_command("trim yard") == printed(["trimmed pages=1 removed=0"])
    expect run_command("delete yard 0:1 0:3") == printed(["deleted 0:1", "deleted 0:3"])
    expect run_command("trim yard") == printed(["trimmed pages=0 removed=1"])
    expect run_command("insert yard lift") == printed(["inserted 0:4"])
  })
}

test "after a write that the disk lost, a refused id never reaches another row" with scenarios {
  with_table(() => {
    (large, small) = ("x".repeat(8100), "y".repeat(100))
    _ = run_command("insert yard 'job A waiting' 'job B waiting' {large} {small}")
    before = read_file_bytes("yard/heap") else panic("the heap file should exist")
    expect run_command("update yard 0:1 {"a".repeat(60)}") == printed(["updated 0:1"])
    after = read_file_bytes("yard/heap") else panic("the heap file should exist")
    write_file("yard/heap", after[..8192] + before[8192..])

    if each(false, true) {
      expect run_command("get yard 0:1") == printed([home_is_damaged], 1)
    }

    expect_only_second_row_moves("b".repeat(60), "0:3 {large}\n1:1 {small}\n")
  })
}

const home_is_damaged = "refused: page 0 is damaged"

// Row 0:1 had moved to page 1, which has lost that write.
fn expect_only_second_row_moves(row: Str, other_rows: Str) {
  expect_answers(1, [
    ("update 0:2 {row}", "updated 0:2"),
    ("get 0:1", home_is_damaged),
    ("update 0:1 job A done", home_is_damaged),
    ("delete 0:1", home_is_damaged),
    ("get 0:2", "found 0:2 {row}"),
    ("get 1:2", "missing 1:2"),
    ("insert job D waiting", "inserted 1:3"),
  ])

  expect run_command("scan yard") == CommandResult {
    exit_code: 1,
    stdout: "0:2 {row}\n{other_rows}1:3 job D waiting\n",
    stderr: "rowroom: page 0 is damaged\n",
  }
}

// An earlier release wrote these pages, and lost the write that moved row 0:1 to page 1. Each is
// its first bytes, and then a number of x's.
const pages_after_lost_write: List<(Text, Size)> = [
  (
    "69117a45671f000004000000000000000c400100000000000100000000000200000000000d00020000000000"
      + "6a6f6220422077616974696e67361f0300000000007061643030303320",
    7982,
  ),
  ("633e47026c000000020000000000000064000100000000007061643030383420", 92),
  (
    "680f352f5d1f000003000000000000000d000100000000006a6f6220432077616974696e67401f020000000000"
      + "7061643030333120",
    7992,
  ),
]

fn write_table_after_lost_write(page_count: Size, log: Str) {
  var contents = List<u8>()
  for (start, filler) in pages_after_lost_write[..page_count] {
    contents.append(codec.from_hex(start) else panic("it should be hex"))
    contents.grow_by(filler, 'x')
    contents.grow_to(contents.size.round_up(8192), 0)
  }

  write_file("yard/heap", contents)
  write_file("yard/log", log)
  write_file("yard/map", "\0\u{7f}\0"[..page_count])
}

test "nor does it in an older table, whose ids and free space stay as they were" with scenarios {
  with_table(() => {
    write_table_after_lost_write(2, "rowroom1\u{2}\0\0\0\0\0\0\0salt0017-e^w")
    expect run_command("get yard 0:1") == printed([home_is_damaged], 1)
    expect_only_second_row_moves(
      "job B lifted {"b".repeat(387)}",
      "0:3 pad0003 {"x".repeat(7982)}\n1:1 pad0084 {"x".repeat(92)}\n",
    )

    expect run_command("map yard")
      == printed(["page=0 free=138 shown=128 right", "page=1 free=7639 shown=7616 right"])
  })
}

test "nor does it reach a row that moves there from another page" with scenarios {
  with_table(() => {
    write_table_after_lost_write(3, "rowroom1\u{3}\0\0\0\0\0\0\0salt0015$\u{18}id")
    row = "job C lifted {"c".repeat(387)}"
    expect run_command("update yard 2:1 '{row}'") == printed(["updated 2:1"])
    expect_answers(1, [
      ("delete 0:1", home_is_damaged),
      ("get 2:1", "found 2:1 {row}"),
      ("update 2:1 job C done", "updated 2:1"),
      ("get 0:1", home_is_damaged),
      ("get 2:1", "found 2:1 job C done"),
    ])
  })
}

const behind = "rowroom: the table's files couldn't be brought up to date: "

fn warns_that_files_are_behind(result: CommandResult) -> Bool {
  result.stderr.lines().count(line => line.starts_with(behind)) == 1
}

test "a row that the heap file has no space for can still be read" with scenarios {
  with_table(() => {
    large = "x".repeat(8152)
    _ = run_command("insert yard {large}")
    main_host().edit_disk(disk => { disk.max_file_size = 8192 })
    expect run_command("insert yard discharge").stdout == "inserted 1:1\n"

    for (command, expected) in [
      ("scan yard", printed(["0:1 {large}", "1:1 discharge"])),
      ("get yard 1:1", printed(["found 1:1 discharge"])),
      ("get yard 1:2", printed(["missing 1:2"], 1)),
      ("map yard", printed(["page=0 free=16 shown=0 right", "page=1 free=8159 shown=0 low"])),
    ] {
      result = run_command(command)
      expect CommandResult { ..result, stderr: "" } == expected
      expect warns_that_files_are_behind(result)
    }
  })
}

// A disk may have no free blocks, refuse every write, or have only enough space to copy the log.
type Space = plenty | no_blocks | no_writes | no_third_page

fn set_space(space: Space) {
  main_host().edit_disk(disk => {
    disk.free_bytes = if space is :no_blocks { 0 } else { 1 << 30 }
    disk.fullness = if space is :no_writes { :full } else { :not_full }
    disk.max_file_size = if space is :no_third_page { 2 * 8192 } else { 1 << 30 }
  })
}

fn read_all_ways() -> List<CommandResult> {
  ["scan yard", "get yard 0:1 0:2 1:1 2:1", "map yard"].map(command => run_command(command))
}

fn without_warnings(results: [CommandResult]) -> List<CommandResult> {
  results.map(result => CommandResult { ..result, stderr: "" })
}

test "whatever stopped a writer, a full disk shows what a disk with space would" with scenarios {
  set_time_limit(120s)
  with_table(() => {
    _ = run_command("insert yard {"a".repeat(8000)} leaves {"b".repeat(8000)}")
    row = "c".repeat(3000)
    answers = simulate(() => run_command("run yard", input: "insert {row}\ndelete 0:2\n")).stdout
    has_sync_failed = main_host().edit_disk(disk => disk.has_lost_writes())

    set_space(each(Space.no_blocks, Space.no_writes, Space.no_third_page))
    shown = read_all_ways()
    expect shown.map(result => result.exit_code).all(code => code <= 1)
    if each(false, true) { power_loss() }

    set_space(:plenty)
    later = read_all_ways()
    expect not later.any(result => warns_that_files_are_behind(result))
    expect read_file_bytes("yard/log")?.size == empty_log.size

    // The map has no sync, so a power cut may change what it shows.
    if not has_sync_failed {
      expect without_warnings(shown[..2]) == without_warnings(later[..2])
    }

    for scanned in [shown[0].stdout, later[0].stdout] {
      expect scanned.starts_with("0:1 a") and scanned.contains("1:1 b")
      if answers.contains("inserted 2:1") { expect scanned.ends_with("2:1 {row}\n") }
      if answers.contains("deleted 0:2") { expect not scanned.contains("leaves") }
    }
  })
}

test "a full disk shows every update that was answered" with scenarios {
  with_table(() => {
    (fills, moves, moves_on) = ("a".repeat(8100), "b".repeat(5000), "c".repeat(6000))
    _ = run_command("insert yard lift stack {fills}")
    _ = answer_and_kill([
      "update 0:1 {moves}",
      "insert {"d".repeat(3000)}",
      "update 0:2 done",
      "update 0:1 {moves_on}",
    ])

    set_space(each(Space.no_blocks, Space.no_writes, Space.no_third_page))
    shown = read_all_ways()
    expect shown.all(result => warns_that_files_are_behind(result))
    expect without_warnings(shown) == [
      printed(["0:1 {moves_on}", "0:2 done", "0:3 {fills}", "1:2 {"d".repeat(3000)}"]),
      printed(["found 0:1 {moves_on}", "found 0:2 done", "missing 1:1", "missing 2:1"], 1),
      printed([
        "page=0 free=36 shown=32 right",
        "page=1 free=5168 shown=0 low",
        "page=2 free=2168 shown=0 low",
      ]),
    ]
  })
}

test "a full disk doesn't hide that the heap file has gone" with scenarios {
  with_table(() => {
    _ = run_command("insert yard lift")
    _ = answer_and_kill(["insert stack"])
    remove_file("yard/heap")
    set_space(:no_writes)
    for result in read_all_ways() {
      expect result == stopped(3, `"yard/heap": no such file or folder`)
    }
  })
}

test "a torn end that there's no space to drop is reported each time" with scenarios {
  with_table(() => {
    write_file("yard/log", "{empty_log}torn end")
    set_space(each(Space.no_blocks, Space.no_writes))
    shown = read_all_ways()
    expect shown.map(result => result.exit_code) == [0, 1, 0]
    for result in shown {
      expect result.stderr.count(dropped(8)) == 1 and warns_that_files_are_behind(result)
    }
  })
}

test "a command that can't start exits with 2" with scenarios {
  with_table(() => {
    expect run_command("create yard") == stopped(2, "that folder already has a table's files")
    expect run_command(each("sweep dock", "trim dock"))
      == stopped(2, "there's no table in that folder")
    expect run_command(each("get yard 7", "get yard", "insert yard")).exit_code == 2
    expect run_command(each("update yard 0:1", "update yard 7 x", "update yard 0:1 x y")).exit_code
      == 2
  })
}

test "each line of a script gets one answer" with scenarios {
  with_table(() => {
    script = "insert lift MSKU1\nget 0:1\nhello\ninsert {"x".repeat(9000)}\nsweep\ndelete 0:1"
    answers: [Str] = [
      "inserted 0:1",
      "found 0:1 lift MSKU1",
      bad_line,
      "refused: a row can't have more than 8152 bytes",
      "swept pages=1 raised=0 lowered=0 damaged=0",
      "refused: the last line has no line break",
    ]

    expect run_command("run yard", input: script) == printed(answers, 1)
    expect run_command("scan yard") == printed(["0:1 lift MSKU1"])
  })
}

test "a writer is answered while its input is open, and the answer outlasts a kill" with scenarios {
  with_table(() => {
    process = start_command("run yard")
    process.type_text("insert lift\n")
    expect becomes_true(1s, () => process.stdout() == "inserted 0:1\n")
    expect run_command("scan yard") == stopped(2, "another process is using the table")

    process.signal(:kill)
    expect run_command("scan yard") == printed(["0:1 lift"])
  })
}

test "a run that has had no request holds up no other command" with scenarios {
  with_table(() => {
    _ = run_command("insert yard lift")
    process = start_command("run yard")
    expect process.wait_for_exit(1m) is none
    expect run_command(each(commands)).exit_code == 0

    process.type_text("get 9:1\n")
    process.close_input()
    expect process.wait_for_exit(1s) == 1 and process.stdout() == "missing 9:1\n"
  })
}

test "a run reports a missing table without waiting for a request" with scenarios {
  with_table(() => {
    expect run_command("run nowhere") == stopped(2, "there's no table in that folder")
    expect start_command("run nowhere").wait_for_exit(1s) == 2
  })
}

test "writers that overlap get a page each" with scenarios {
  with_table(() => {
    // The line in the middle is too long to be read in one piece, so no writer can finish first.
    for name in ["a", "b", "c"] {
      write_file(name, "insert {name}\n{"?".repeat(200_000)}\ninsert {name}\n")
    }

    answers = run_command("run yard a b c").stdout
      .lines()
      .filter(line => line.contains("inserted"))
      .sorted()
    expect answers.join(", ")
      == "1 inserted 0:1, 1 inserted 0:2, 2 inserted 1:1, 2 inserted 1:2, 3 inserted 2:1, 3 inserted 2:2"
  })
}

test "a writer's page goes to another writer once its input has ended" with scenarios {
  with_table(() => {
    // The second writer only gets to its insert after several pieces of a line that's too long.
    write_file("early", "insert lift\n" + each("", "insert cut sho"))
    write_file("late", "{"?".repeat(400_000)}\ninsert stack\n")
    _ = run_command("run yard early late")
    expect run_command("scan yard") == printed(["0:1 lift", "0:2 stack"])
  })
}

test "an empty script leaves the other its turns, and its number" with scenarios {
  with_table(() => {
    write_file("idle", "")
    write_file("batch", "insert open MSKU1\nupdate 0:1 done MSKU1\nget 0:1\n")
    expect run_command("run yard idle batch")
      == printed(["2 inserted 0:1", "2 updated 0:1", "2 found 0:1 done MSKU1"])
  })
}

test "a script that can't be read doesn't stop the others" with scenarios {
  with_table(() => {
    write_file("a", "insert lift\n")
    result = run_command("run yard yard a")
    expect result.exit_code == 1
    expect result.stdout.lines().sorted() == [
      "1 refused: the rest of the input can't be read: \"yard\": it's a folder",
      "2 inserted 0:1",
    ]
    expect run_command("run yard a b") == stopped(3, `"b": no such file or folder`)
  })
}

table Concurrent | arguments: Str {
  insert         | "insert yard shift"
  update         | "update yard 0:1 stack"
  delete         | "delete yard 0:1"
  get            | "get yard 0:1 0:2"
  sweep          | "sweep yard"
  trim           | "trim yard"
}

test "two commands at once act as if one ran after the other" (
  first: Concurrent,
  second: Concurrent,
) with scenarios {
  with_table(() => {
    _ = run_command("insert yard lift")
    check_concurrent(first.arguments, second.arguments, reads: ["get yard 0:1 0:2 0:3"], busy: [
      "another process is using the table",
    ])
  })
}

test "whatever fails, each answer that was printed stays true" with scenarios {
  with_table(() => {
    rows = [`a`, `b`].map(name => name.repeat(5000))
    _ = run_command("insert yard stays leaves")
    write_file("first", "insert {rows[0]}\ndelete 0:2\n")
    write_file("second", "insert {rows[1]}\n")
    answers =
      simulate(() => run_command("run yard first second")).stdout.lines().map(line => "{line}")

    expect run_command("insert yard later").exit_code == 0
    power_loss()
    scanned = run_command("scan yard")
    expect scanned.exit_code == 0
    listed = scanned.stdout.lines()
    expect listed.has("0:1 stays") and listed.any(line => line.ends_with(" later"))

    for answer in answers {
      if answer.strip_prefix("1 inserted ") is some(id) { expect listed.has("{id} {rows[0]}") }
      if answer.strip_prefix("2 inserted ") is some(id) { expect listed.has("{id} {rows[1]}") }
      if answer == "1 deleted 0:2" { expect not listed.has("0:2 leaves") }
    }

    expect run_command("sweep yard").exit_code == 0
    expect run_command("map yard").stdout.lines().all(line => line.ends_with(" right"))
  })
}

test "whatever fails, a row that two writers move is there once, and whole" with scenarios {
  with_table(() => {
    (first, second) = ("a".repeat(5000), "b".repeat(8152))
    _ = run_command("insert yard lift {"x".repeat(8000)}")
    write_file("first", "update 0:1 {first}\n")
    write_file("second", "update 0:1 {second}\n")
    answers = simulate(() => run_command("run yard first second")).stdout
    power_loss()

    scanned = run_command("scan yard").stdout
    [moved, stays] = scanned.lines() else panic("there should be two rows")
    row = moved.trim_prefix("0:1 ")
    expect stays == "0:2 {"x".repeat(8000)}"
    expect row == first or row == second or (row == "lift" and not answers.contains("updated"))
    if answers == "1 updated 0:1\n2 updated 0:1\n" { expect row == second }
    if answers == "2 updated 0:1\n1 updated 0:1\n" { expect row == first }

    // With both rows gone, nothing takes any room.
    expect run_command("delete yard 0:1 0:2").exit_code == 0
    expect run_command("map yard").stdout.lines().all(line => line.contains(" free=8176 "))
  })
}

test "whatever fails, a trim beside another writer keeps every row and every id" with scenarios {
  with_table(() => {
    large = "x".repeat(8152)
    _ = run_command("insert yard {large} {large} {large}")
    _ = run_command("delete yard 1:1 2:1")
    write_file("first", "trim\n")
    write_file("second", "insert lift\n")
    answers = simulate(() => run_command("run yard first second")).stdout
    power_loss()

    if answers.contains("trimmed") { expect (heap_size() else 0) <= 2 * 8192 }
    scanned = run_command("scan yard")
    expect scanned.exit_code == 0
    expect scanned.stdout == "0:1 {large}\n1:2 lift\n"
      or (scanned.stdout == "0:1 {large}\n" and not answers.contains("inserted"))

    expect run_command("insert yard {large} {large}").exit_code == 0
    expect run_command("get yard 1:1 2:1") == printed(["missing 1:1", "missing 2:1"], 1)
  })
}

test "whatever fails, a scan that exits with 0 has listed every row, in order" with scenarios {
  with_table(() => {
    rows = "abcdefghi".char_list().map(letter => "{letter}".repeat(8000))
    _ = answer_and_kill(rows.map(row => "insert {row}"))
    listed = List.filled_by(rows.size, page => "{page}:1 {rows[page]}\n").join("")

    result = simulate(() => run_command("scan yard"))
    if result.exit_code == 0 { expect result.stdout == listed }
    expect run_command("scan yard").stdout == listed
  })
}

test "whatever fails, a table is created whole or not at all" with scenarios {
  scenarios.run(main, autostart: false, () => {
    check_all_or_nothing("create yard", reads: ["scan yard"], ignored_files: ["yard/log"])
  })
}
