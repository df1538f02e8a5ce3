import io
import system { FakeDisk, FakeLog, FakeStdout }
import ./engine

with Fs, Disk, FileInfo, FileControl = FakeDisk.new(), Stdout = FakeStdout.new(), Log = FakeLog {}

// Each page has one row, which is all its own letter.
fn row_in(position: Size) -> Text { "{Char(u8('a' + position))}".repeat(8000) }

fn table_of(page_count: Size) -> Engine {
  engine.create("yard")
  var opened = engine.open("yard", 1)
  for position in 0..page_count { _ = opened.insert(0, row_in(position)) }
  opened.checkpoint()
  opened
}

test "a page that can't be read is named, and doesn't hide the later rows" {
  source = table_of(3)
  Disk.read_at.answer_next(:failed(:other))
  _ = print_rows(source)
  expect Stdout.out.utf8_lossy() == "1:1 {row_in(1)}\n2:1 {row_in(2)}\n"
  expect Log.lines == ["rowroom: page 0 can't be read"]
}

type Fate = whole | damaged | unreadable

// Makes a table that has a page for each fate, and a disk that fails its next listing accordingly.
fn table_with(fates: [Fate]) -> Engine {
  source = table_of(fates.size)
  var good_reads = 0, failures = List<Int>()
  for position, fate in fates {
    if fate is :damaged {
      io.open_to_write("yard/heap").write_at(position * 8192 + 100, "?")
    }

    if fate is :unreadable { failures.push(replace(edit good_reads, 0)) } else { good_reads += 1 }
  }

  Fs.failing_calls = failures
  source
}

type Fates = List<Fate> where it.size <= 26

test "each page is either listed or reported, whatever has become of the others" (
  fates: Fates,
  is_map: Bool,
) {
  source = table_with(fates)
  _ = if is_map { print_map(source) } else { print_rows(source) }

  var lines = List<Text>(), reports = List<Text>()
  for position, fate in fates {
    match fate {
      :whole if is_map => lines.push("page={position} free=168 shown=160 right\n")
      :whole => lines.push("{position}:1 {row_in(position)}\n")
      :damaged => reports.push("rowroom: page {position} is damaged")
      :unreadable => reports.push("rowroom: page {position} can't be read")
    }
  }

  expect Stdout.out.utf8_lossy() == lines.join("")
  expect Log.lines == reports
}
