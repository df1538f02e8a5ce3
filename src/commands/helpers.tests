// What the tests in this folder share.
import codec
import server/scenarios { CommandResult, becomes_true, read_file_bytes, run_command, start_command }
import server/scenarios { write_file }

pub const bad_line = "refused: expected insert ROW, update ID ROW, get ID, delete ID, sweep or trim"

// The log of a table that has no pages.
pub const empty_log = "rowroom1\0\0\0\0\0\0\0\0salt0550s;u7"

// Each command that opens a table.
pub const commands: List<Text> = [
  "insert yard shift",
  "get yard 0:1",
  "delete yard 0:1",
  "scan yard",
  "map yard",
  "sweep yard",
  "trim yard",
  "run yard",
  "update yard 0:1 shift",
]

pub fn printed(lines: [Str], exit_code: Int = 0) -> CommandResult {
  CommandResult { exit_code, stdout: lines.map(line => "{line}\n").join("") }
}

pub fn stopped(exit_code: Int, message: Str) -> CommandResult {
  CommandResult { exit_code, stderr: "rowroom: {message}\n" }
}

pub fn dropped(count: Size) -> Text { "rowroom: dropped {count} bytes from the end of the log\n" }

// Runs a script, and checks each line's answer.
pub fn expect_answers(exit_code: Int, exchanges: [(Text, Text)]) {
  script = exchanges.map(((request, _)) => "{request}\n").join("")
  expect run_command("run yard", input: script)
    == printed(exchanges.map(((_, answer)) => answer[..]), exit_code)
}

// Starts a writer, and kills it once it has answered each request, in a commit of its own.
// Returns the log's size after each.
pub fn answer_and_kill(requests: [Text]) -> List<Size> {
  process = start_command("run yard")
  var sizes = List<Size>()
  for done, request in requests {
    process.type_text("{request}\n")
    expect becomes_true(1s, () => process.stdout().lines().size > done)
    sizes.push(saved_bytes("yard/log").size)
  }

  process.signal(:kill)
  sizes
}

pub fn from_hex(digits: Str) -> List<u8> { codec.from_hex(digits) else panic("it should be hex") }

pub fn saved_bytes(path: Str) -> List<u8> {
  read_file_bytes(path) else panic("the file should exist")
}

pub fn flip_byte(path: Str, at: Size) {
  var contents = saved_bytes(path)
  contents[at] ^= 1
  write_file(path, contents)
}

pub fn heap_size() -> Size? { read_file_bytes("yard/heap")?.size }
