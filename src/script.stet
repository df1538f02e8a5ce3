// A writer's input, which has one request on each line.
import ./engine
import ./row_id
import ./session { Request }

pub const usage = "expected insert ROW, update ID ROW, get ID, delete ID, sweep or trim"

// An id may be padded with zeros, but has to end within this many bytes of the line's start.
const max_id_end = "insert ".size + engine.max_row_size

// No request is longer than this. So an update that the cutter has shortened is still too large,
// and part of its row is never stored.
const max_line_size = max_id_end + " ".size + engine.max_row_size

pub fn parse(line: [u8]) -> Request? {
  if line.strip_prefix("insert ") is some(row) { return :insert(row) }
  if line.strip_prefix("update ") is some(rest) {
    (id, row) = rest.cut(' ')
    if "update ".size + id.size > max_id_end { return none }
    return :update(try row_id.parse(id), try row)
  }

  if line.size > max_id_end { return none }
  if line.strip_prefix("get ") is some(id) { return :get(try row_id.parse(id)) }
  if line.strip_prefix("delete ") is some(id) { return :delete(try row_id.parse(id)) }
  if line == "sweep" { return :sweep }
  if line == "trim" { :trim } else { none }
}

// Cuts input into lines as it arrives. Of a line that's too long, it keeps just enough to show
// that.
pub type LineCutter { partial: List<u8> = [] }

pub fn LineCutter.new() -> LineCutter { LineCutter {} }

// Visits each line that this piece of input completes.
pub fn LineCutter.feed<E>(edit self, piece: [u8], visit: fn([u8]) fails E) {
  var rest = piece
  while rest.find('\n') is some(end) {
    @keep(rest[..end])
    visit(@partial)
    @partial.clear()
    rest = rest[end + 1..]
  }

  @keep(rest)
}

fn LineCutter.keep(edit self, part: [u8]) {
  @partial.extend(part.first_items(max_line_size + 1 - @partial.size))
}

pub fn LineCutter.is_mid_line(self) -> Bool { not @partial.is_empty() }

expect parse("insert  two words\r") == :insert(" two words\r")
expect parse("insert ") == :insert("")
expect parse("delete 3:17") == :delete(row_id.RowId { page: 3, number: 17 })

expect parse("update 3:17  two words\r")
  == :update(row_id.RowId { page: 3, number: 17 }, " two words\r")

expect parse("update 3:17 ") == :update(row_id.RowId { page: 3, number: 17 }, "")

test "a line with a wrong word, a wrong id or stray spaces isn't a request" {
  expect parse(each("", "insert", "get 3", "delete 3:17 3:18", "sweep now", "SWEEP")) is none
  expect parse(each("update", "update ", "update 3:17", "update 3 x", "update  3:17 x")) is none
  expect parse(each("trim ", "trim now", "trim\r", "TRIM")) is none
}

test "an update's row is never cut down to one that fits, however its id is padded" {
  (zeros, size) = (each(0, 40, 8149, 8150, 12_000, 20_000), each(8152, 8153, 20_000))
  var cutter = LineCutter.new()
  cutter.feed("update {"0".repeat(zeros)}3:1 {"x".repeat(size)}\n", line => match parse(line) {
    some(:update(_, row)) => expect zeros <= 8149 and min(row.size, 8153) == min(size, 8153)
    else => expect zeros > 8149
  })
}

test "the lines don't depend on how the input arrives" (piece_size: u16) {
  longest = "x".repeat(max_line_size)
  var cutter = LineCutter.new(), lines = List<Text>()
  for piece in "a\n\n{longest}\n{longest}yz\nb\nc".bytes.chunks(Int(piece_size) + 1) {
    cutter.feed(piece, line => lines.push(line.utf8_lossy()))
  }

  expect lines == ["a", "", longest, "{longest}y", "b"]
  expect cutter.is_mid_line()
}
