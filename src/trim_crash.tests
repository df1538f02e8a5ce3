// Stops a session that trims at each change that it makes to the disk, and its recovery too.
import io
import system { FakeDisk, FakeLog, FakeStdout }
import ./engine { Engine }
import ./helpers { open_table, read_table, rows_in, unkind_disk }
import ./row_id { RowId }
import ./session { Session }
import ./table_folder

// If the sync of a trim's cut fails, the file looks short but is still long on the disk. Here,
// cutting it to the same size again doesn't mend that, so recovery can't rely on a second cut.
fn disk_that_skips_repeated_cuts() -> FakeDisk {
  var disk = unkind_disk()
  disk.truncate_always_writes = false
  disk
}

with Fs, Disk, FileInfo, FileControl = disk_that_skips_repeated_cuts(),
  Stdout = FakeStdout.new(),
  Log = FakeLog {}

// More than `work` or a recovery makes, so that each also runs to its end.
const max_changes = 30

fn first_in(page: Size) -> RowId { RowId { page, number: 1 } }

// Each fills a page.
fn row_of(letter: u8) -> List<u8> { List.filled(8000, letter) }

// The pages have a, nothing, c, d and nothing.
fn set_up() {
  table_folder.create("yard")
  var opened = open_table("yard", 1)
  for letter in "abcde".bytes { _ = opened.insert(0, row_of(letter)) }
  for page in [1, 4] { _ = opened.delete(first_in(page)) }
  opened.checkpoint()
}

const all_answers: List<Str> = [
  "updated 0:1",
  "deleted 3:1",
  "trimmed pages=3 removed=2",
  "inserted 1:2",
]

// The trim shares its commit with a change to a page that stays, and to one that goes.
fn work() {
  var opened = Session.new(open_table("yard", 1))
  opened.handle(0, :update(first_in(0), row_of('A')))
  opened.handle(0, :delete(first_in(3)))
  opened.handle(0, :trim)
  opened.flush()
  opened.handle(0, :insert(row_of('f')))
  opened.flush()
}

// Each page's letter, or "-" if it's empty.
fn letters_in(opened: Engine) -> Text {
  var letters = List.filled(opened.heap.page_count(), u8('-'))
  for row in rows_in(opened.heap) {
    expect letters[row.id.page] == '-' and row.bytes == row_of(row.bytes[0]) and not row.has_moved
    letters[row.id.page] = row.bytes[0]
  }

  letters.utf8_lossy()
}

// What the table has before `work`, and after each of its requests.
const states: List<Text> = ["a-cd-", "A-cd-", "A-c--", "A-c", "Afc"]

fn expect_answered(letters: Text) {
  answers = Stdout.out.utf8_lossy()
  expect all_answers.starts_with(answers.lines())
  expect states[answers.lines().size..].has(letters)
}

// The file has to be no larger than its pages, and to grow again under ids that are new.
fn check_recovery() {
  var opened = open_table("yard", 1)
  recovered = letters_in(opened)
  expect_answered(recovered)
  expect Fs.files["yard/heap"].size == recovered.size * 8192

  Disk.restart(0)
  opened = open_table("yard", 1)
  expect letters_in(opened) == recovered
  while opened.heap.page_count() <= 5 {
    id = opened.insert(0, row_of('z'))
    expect id.page == 5 or id.number > 1
  }
}

test "a power cut in a trim loses no row, and undoes no answer" {
  set_up()
  changes = each(0..=max_changes)
  Disk.power_loss_after = changes
  work() catch io.Error(_) { expect changes < max_changes }

  Disk.restart(each(0..8))
  if Stdout.out.contains("trimmed") { expect Fs.files["yard/heap"].size == 3 * 8192 }
  check_recovery()
}

test "a failed write or sync in a trim, and a fault in its recovery, lose no row or answer" {
  set_up()
  Fs.failing_changes = [each(0..=max_changes)]
  work() catch io.Error(_) {}
  Fs.failing_changes = []
  Disk.kill_process()

  (is_power_cut, changes) = (each(false, true), each(0..=max_changes))
  if is_power_cut { Disk.power_loss_after = changes } else { Fs.failing_changes = [changes] }
  _ = letters_in(open_table("yard", 0)) catch io.Error(_) {
    expect changes < max_changes
    ""
  }

  Fs.failing_changes = []
  if is_power_cut { Disk.restart(each(0..3)) }
  check_recovery()
}

test "a full disk shows every row, wherever a trim was stopped" {
  set_up()
  Disk.power_loss_after = each(0..=max_changes)
  work() catch io.Error(_) {}
  Disk.restart(each(0..4))

  Fs.fullness = :full
  shown = letters_in(read_table("yard"))
  expect_answered(shown)

  Disk.restart(0)
  Fs.fullness = :not_full
  expect letters_in(open_table("yard", 0)) == shown
  check_recovery()
}

test "a trim's answer is printed before a later trim's checkpoint grows the file" {
  table_folder.create("yard")
  var opened = Session.new(open_table("yard", 1))
  opened.handle(0, :trim)
  for letter in "ab".bytes { opened.handle(0, :insert(row_of(letter))) }
  opened.handle(0, :delete(first_in(1)))
  opened.release(0)

  Fs.failing_changes = [each(0..=max_changes)]
  opened.handle(0, :trim) catch io.Error(_) {}
  expect Fs.files["yard/heap"].is_empty() or Stdout.out.starts_with("trimmed pages=0 removed=0\n")
}
