import io
import system { FakeDisk, FakeLog, FakeStdout }
import ./helpers { open_table }
import ./log

with Fs, Disk, FileInfo, FileControl = FakeDisk.new(), Stdout = FakeStdout.new(), Log = FakeLog {}

// Each page has one row, which is all its own letter.
fn row_in(position: Size) -> Text { "{Char(u8('a' + position))}".repeat(8000) }

fn table_of(page_count: Size) -> Engine {
  table_folder.create("yard")
  var opened = open_table("yard", 1)
  for position in 0..page_count { _ = opened.insert(0, row_in(position)) }
  opened.checkpoint()
  opened
}

fn print_and_report(take source: Engine, subject: Subject) -> Gaps {
  var gaps = Gaps {}
  print_table(source, subject, edit gaps)
  gaps.report()
  gaps
}

test "a page that can't be read is named, and doesn't hide the later rows" {
  source = table_of(3)
  Disk.read_at.answer_next(:failed(:other))
  _ = print_and_report(source, :rows)
  expect Stdout.out.utf8_lossy() == "1:1 {row_in(1)}\n2:1 {row_in(2)}\n"
  expect Log.lines == ["rowroom: page 0 can't be read"]
}

type Fate = whole | damaged | unreadable

// Makes a table that has a page for each fate, and a disk that fails its next listing accordingly.
fn table_with(fates: [Fate]) -> Engine {
  source = table_of(fates.size)
  var good_reads = 0, failures = List<Int>()
  for position, fate in fates {
    if fate is :damaged {
      io.open_to_write("yard/heap").write_at(position * 8192 + 100, "?")
    }

    if fate is :unreadable { failures.push(replace(edit good_reads, 0)) } else { good_reads += 1 }
  }

  Fs.failing_calls = failures
  source
}

type Fates = List<Fate> where it.size <= 26

test "each page is either listed or reported, whatever has become of the others" (
  fates: Fates,
  is_map: Bool,
) {
  source = table_with(fates)
  _ = print_and_report(source, if is_map { :map } else { :rows })

  var lines = List<Text>(), reports = List<Text>()
  for position, fate in fates {
    match fate {
      :whole if is_map => lines.push("page={position} free=168 shown=160 right\n")
      :whole => lines.push("{position}:1 {row_in(position)}\n")
      :damaged => reports.push("rowroom: page {position} is damaged")
      :unreadable => reports.push("rowroom: page {position} can't be read")
    }
  }

  expect Stdout.out.utf8_lossy() == lines.join("")
  expect Log.lines == reports
}

// Every page is home to "a" and "b". Those of page 0 have become "0a" and "0b" in page 1, and "a"
// of page 2 has become "2a" there too.
fn table_with_moved_rows() -> Engine {
  table_folder.create("yard")
  folder = io.Folder.open_to_edit("yard")
  var moving = heap.recover(folder, log.load(folder))
  for position in 0..3 {
    moving.add_page()
    for row in ["a", "b"] { _ = moving.insert(position, row) }
  }

  for (position, number, row) in [(2, 1, "2a"), (0, 2, "0b"), (0, 1, "0a")] {
    id = RowId { page: position, number }
    moving.update(id, id, 1, row)
  }

  moving.checkpoint(folder)
  open_table("yard", 0)
}

test "a moved row is listed once, under its id, in order" {
  expect print_and_report(table_with_moved_rows(), :rows) == Gaps {}
  expect Stdout.out.utf8_lossy() == "0:1 0a\n0:2 0b\n1:1 a\n1:2 b\n2:1 2a\n2:2 b\n"
}

test "a moved row is left out if either of its pages is damaged, and that's reported once" {
  source = table_with_moved_rows()
  (position, listed) = each((0, "1:1 a\n1:2 b\n2:1 2a\n2:2 b\n"), (1, "2:2 b\n"))
  io.open_to_write("yard/heap").write_at(position * 8192 + 25, "?")

  expect print_and_report(source, :rows)
    == Gaps { causes: Map.of_pairs([(position, Cause.damaged)]) }
  expect Stdout.out.utf8_lossy() == listed
  expect Log.lines == ["rowroom: page {position} is damaged"]
}

test "a page that rows have moved to is named once if it can't be read, and hides no other row" {
  source = table_with_moved_rows()

  // Page 1 is wanted twice after page 0, once for itself, and once after page 2.
  Fs.failing_calls = [1, 0, 0, 1]
  expect print_and_report(source, :rows)
    == Gaps { causes: Map.of_pairs([(Size(1), Cause.unreadable)]), has_failed_read: true }
  expect Stdout.out.utf8_lossy() == "2:2 b\n"
  expect Log.lines == ["rowroom: page 1 can't be read"]
}

test "a damaged page that later can't be read is named once, and counts as a failed read" {
  source = table_with_moved_rows()
  io.open_to_write("yard/heap").write_at(8192 + 25, "?")

  // The first two reads are of page 0, and then of page 1 for its first row.
  Fs.failing_calls = [2]
  expect print_and_report(source, :rows).has_failed_read
  expect Log.lines == ["rowroom: page 1 is damaged"]
}

test "one page's moved rows are printed in small pieces, and not gathered first" {
  table_folder.create("yard")
  var opened = open_table("yard", 1)
  ids = List.filled_by(30, _ => opened.insert(0, "lift"))
  for id in ids { expect opened.update(0, id, row_in(0)) }

  _ = print_and_report(opened, :rows)
  expect Stdout.out.utf8_lossy() == ids.map(id => "{id} {row_in(0)}\n").join("")
  writes = Stdout.write_unbuffered.calls.map(call => call.args.data.size)
  expect writes.sum() == Stdout.out.size and writes.all(size => size < piece_size + 8192)
}
