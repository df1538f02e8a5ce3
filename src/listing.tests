import system { FakeDisk, FakeLog, FakeStdout }
import ./engine

with Fs, Disk, FileInfo, FileControl = FakeDisk.new(), Stdout = FakeStdout.new(), Log = FakeLog {}

// Each page has one row, which is all its own letter.
fn row_in(position: Size) -> Text { "{Char(u8('a' + position))}".repeat(8000) }

fn table_of(page_count: Size) -> Engine {
  engine.create("yard")
  var opened = engine.open("yard", 1)
  for position in 0..page_count { _ = opened.insert(0, row_in(position)) }
  opened.checkpoint()
  opened
}

test "a page that can't be read is named, and doesn't hide the later rows" {
  source = table_of(3)
  Disk.read_at.answer_next(:failed(:other))
  _ = print_rows(source)
  expect Stdout.out.utf8_lossy() == "1:1 {row_in(1)}\n2:1 {row_in(2)}\n"
  expect Log.lines == ["rowroom: page 0 can't be read"]
}
