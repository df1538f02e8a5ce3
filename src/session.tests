// Runs a session that's long enough to make checkpoints by itself, since its backlog is small.
import system { FakeLog, FakeStdout }
import ./helpers { open_table, rows_in, unkind_disk }
import ./table_folder

with Fs, Disk, FileInfo, FileControl = unkind_disk(), Stdout = FakeStdout.new(), Log = FakeLog {}

const backlog = 3 * 8192

// More than `work` makes, so that it also runs to its end.
const max_changes = 60

// Each letter is inserted as a row, and "-" deletes the oldest row.
const requests = "ab-cde-f-gh--ijk-l"

fn row_of(letter: u8) -> List<u8> { List.filled(4000, letter) }

// Never flushes or finishes, so each commit and checkpoint is the session's own idea.
fn work() {
  var opened = Session.new(open_table("yard", 1, backlog)), ids = List<RowId>()
  for request in requests.bytes {
    if request == '-' {
      opened.handle(0, :delete(ids.remove(0)))
    } else {
      opened.handle(0, :insert(row_of(request)))
      ids = letters_by_id(opened.engine).sorted_by(((_, letter)) => letter).map(((id, _)) => id)
    }

    expect Fs.files["yard/log"].size < backlog
  }
}

fn letters_by_id(source: Engine) -> List<(RowId, u8)> {
  rows = rows_in(source.heap)
  for row in rows {
    expect row.bytes == row_of(row.bytes[0]) and not row.has_moved
  }

  rows.map(row => (row.id, row.bytes[0]))
}

// The letters that the table has after its first `count` requests.
fn letters_after(count: Size) -> List<u8> {
  done = requests.bytes[..count]
  done.filter(request => request != '-')[done.count(request => request == '-')..]
}

// The table has to be as it was after the last answer, or after some later request. A row that's
// still there has the id that it was answered with.
fn check_recovery() {
  answers = Stdout.out.utf8_lossy().lines().map(line => "{line}")
  rows = letters_by_id(open_table("yard", 0))
  letters = rows.map(((_, letter)) => letter).sorted()
  expect any count in answers.size..=requests.size { letters == letters_after(count) }

  for (id, letter) in rows {
    if answers.get(requests.find(letter) else panic("unknown row")) is some(answer) {
      expect answer == "inserted {id}"
    }
  }
}

test "a power cut around a session's own checkpoints loses no answered request" {
  table_folder.create("yard")
  changes = each(0..=max_changes)
  Disk.power_loss_after = changes
  work() catch io.Error(_) { expect changes < max_changes }

  Disk.restart(each(0..4))
  check_recovery()
}

test "a kill just after a failed write or sync loses no answered request" {
  table_folder.create("yard")
  Fs.failing_changes = [each(0..=max_changes)]
  work() catch io.Error(_) {}

  Fs.failing_changes = []
  Disk.kill_process()
  check_recovery()
}

test "a session makes a checkpoint each time that its backlog is full" {
  table_folder.create("yard")
  work()

  // The last request is still waiting for a commit.
  expect Stdout.out.utf8_lossy().lines().size == requests.size - 1

  // A page holds two rows, and there are never more than six.
  expect Fs.files["yard/heap"].size == 3 * 8192
}

test "answers don't pile up while a writer only reads" {
  table_folder.create("yard")
  var opened = Session.new(open_table("yard", 1))
  opened.handle(0, :insert(row_of('a')))
  for _ in 0..300 {
    opened.handle(0, :get(RowId { page: 0, number: 1 }))
    expect opened.answers.size < 1 << 20
  }

  opened.flush()
  expect Stdout.out.utf8_lossy().lines().size == 301
}

test "a page that can't be read stops any request but an insert, and isn't called damaged" {
  table_folder.create("yard")
  var opened = Session.new(open_table("yard", 1))
  opened.handle(0, :insert("lift"))
  opened.release(0)
  opened.finish()

  id = RowId { page: 0, number: 1 }
  Disk.read_at.answer_next(:failed(:other))
  request = each(
    Request.sweep,
    Request.trim,
    Request.get(id),
    Request.update(id, "stack"),
    Request.delete(id),
  )
  expect opened.handle(0, request) fails io.Error { .. }
  expect opened.answers.is_empty() and Log.lines == []
}
