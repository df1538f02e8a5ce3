// A writer's input, which has one request on each line.
import ./engine
import ./row_id
import ./session { Request }

// No request is longer than this.
const max_line_size = "insert ".size + engine.max_row_size

pub fn parse(line: [u8]) -> Request? {
  if line.strip_prefix("insert ") is some(row) { return :insert(row) }
  if line.size > max_line_size { return none }
  if line.strip_prefix("get ") is some(id) { return :get(try row_id.parse(id)) }
  if line.strip_prefix("delete ") is some(id) { return :delete(try row_id.parse(id)) }
  if line == "sweep" { :sweep } else { none }
}

// Cuts input into lines as it arrives. Of a line that's too long, it keeps just enough to show
// that.
pub type LineCutter { partial: List<u8> = [] }

pub fn LineCutter.new() -> LineCutter { LineCutter {} }

// Visits each line that this piece of input completes.
pub fn LineCutter.feed<E>(edit self, piece: [u8], visit: fn([u8]) fails E) {
  var rest = piece
  while rest.find('\n') is some(end) {
    @keep(rest[..end])
    visit(@partial)
    @partial.clear()
    rest = rest[end + 1..]
  }

  @keep(rest)
}

fn LineCutter.keep(edit self, part: [u8]) {
  @partial.extend(part.first_items(max_line_size + 1 - @partial.size))
}

pub fn LineCutter.is_mid_line(self) -> Bool { not @partial.is_empty() }

expect parse("insert  two words\r") == :insert(" two words\r")
expect parse("insert ") == :insert("")
expect parse("delete 3:17") == :delete(row_id.RowId { page: 3, number: 17 })

test "other lines aren't requests" {
  expect parse(each("", "insert", "get 3", "delete 3:17 3:18", "sweep now", "SWEEP")) is none
}

test "the lines don't depend on how the input arrives" (piece_size: u16) {
  longest = "x".repeat(max_line_size)
  var cutter = LineCutter.new(), lines = List<Text>()
  for piece in "a\n\n{longest}\n{longest}yz\nb\nc".bytes.chunks(Int(piece_size) + 1) {
    cutter.feed(piece, line => lines.push(line.utf8_lossy()))
  }

  expect lines == ["a", "", longest, "{longest}y", "b"]
  expect cutter.is_mid_line()
}
