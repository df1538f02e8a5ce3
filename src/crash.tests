// Stops the engine at each change that it makes to the disk, and then stops its recovery too.
import io
import system { FakeLog }
import ./engine { Engine }
import ./helpers { open_table, read_table, rows_in, unkind_disk }
import ./row_id { RowId }
import ./table_folder

with Fs, Disk, FileInfo, FileControl = unkind_disk(), Log = FakeLog {}

// More than `work` or a recovery makes, so that each also runs to its end.
const max_changes = 40

// Each row is one letter, many times over. This is what the table has after each commit of `work`.
const states: List<Text> = ["abc", "bcde", "cdef", "cdefg", "Cdefg", "Ldefg", "defgm"]

// A capital is too large for a page that has another row.
fn row_of(letter: u8) -> List<u8> {
  List.filled(if letter < 'a' { 6000 } else { 3000 }, letter)
}

const updated_id = RowId { page: 1, number: 1 }

fn set_up() {
  table_folder.create("yard")
  var opened = open_table("yard", 1)
  for letter in "abc".bytes { _ = opened.insert(0, row_of(letter)) }
  opened.checkpoint()
}

fn work(edit commits: Int) {
  var opened = open_table("yard", 2)
  _ = opened.insert(0, row_of('d'))
  _ = opened.insert(1, row_of('e'))
  expect opened.delete(RowId { page: 0, number: 1 })
  opened.commit()
  commits += 1

  expect opened.delete(RowId { page: 0, number: 2 })
  _ = opened.insert(0, row_of('f'))
  opened.commit()
  commits += 1

  opened.checkpoint()
  _ = opened.insert(1, row_of('g'))
  opened.commit()
  commits += 1

  // Row c moves away, changes where it lies and comes home, with a checkpoint on the way.
  for (letter, position) in [(u8('C'), 3), ('L', 3), ('m', 1)] {
    is_updated = opened.update(0, updated_id, row_of(letter))
    found = opened.heap.locate(updated_id)
    expect is_updated and found?.place.page == position
    opened.commit()
    commits += 1
    if letter == 'C' { opened.checkpoint() }
  }
}

// Returns the number of commits that succeeded.
fn try_work() -> Int {
  var commits = 0
  work(edit commits) catch io.Error(_) {}
  commits
}

fn letters() -> Text { letters_in(open_table("yard", 0)) }

// Also checks that an updated row has kept its id.
fn letters_in(opened: Engine) -> Text {
  var found = List<u8>()
  for row in rows_in(opened.heap) {
    letter = row.bytes[0]
    expect row.bytes == row_of(letter) and (row.id == updated_id) == "cCLm".bytes.has(letter)
    found.push(letter)
  }

  found.sorted().utf8_lossy()
}

// The commit that was under way may have been kept or not. Whichever it was has to last, along with
// what's written next.
fn check_recovery(commits: Int) {
  recovered = letters()
  expect recovered == states[commits] or recovered == states.get(commits + 1)

  var opened = open_table("yard", 1)
  _ = opened.insert(0, row_of('z'))
  opened.commit()
  Disk.restart(0)
  expect letters() == recovered + "z"
}

test "a power cut loses no commit" {
  set_up()
  changes = each(0..=max_changes)
  Disk.power_loss_after = changes
  commits = try_work()
  if changes == max_changes { expect commits == 6 }

  Disk.restart(each(0..8))
  check_recovery(commits)
}

test "a write or a sync that fails loses no commit" {
  set_up()
  Fs.failing_changes = [each(0..=max_changes)]
  commits = try_work()
  Fs.failing_changes = []
  check_recovery(commits)
}

type Changes = Int where 0 <= it <= max_changes

test "a power cut during the recovery from a power cut or a failed write loses no commit" (
  first: Changes,
  second: Changes,
  is_power_cut: Bool,
  seeds: (u8, u8),
) {
  set_up()
  if is_power_cut { Disk.power_loss_after = first } else { Fs.failing_changes = [first] }
  commits = try_work()
  Fs.failing_changes = []
  if is_power_cut { Disk.restart(seeds.0) }

  Disk.power_loss_after = second
  _ = letters() catch io.Error(_) { "" }
  Disk.restart(seeds.1)
  check_recovery(commits)
}

test "a power cut can't undo what a full disk showed, after a writer and its recovery were killed" {
  set_up()
  Disk.snapshot_at = each(0..=max_changes)
  _ = try_work()

  with Fs, Disk, FileInfo, FileControl = Disk.at_snapshot() {
    Disk.snapshot_at = each(0..8)
    _ = letters()

    with Fs, Disk, FileInfo, FileControl = Disk.at_snapshot() {
      Fs.fullness = :full
      shown = letters_in(read_table("yard"))
      expect states.has(shown)

      Disk.restart(each(0..2))
      Fs.fullness = :not_full
      expect letters() == shown
    }
  }
}

test "a reader loses no commit, and shows them all, wherever its recovery fails" (
  first: Changes,
  second: Changes,
  seed: u8?,
) {
  set_up()
  Fs.failing_changes = [first]
  commits = try_work()

  Fs.failing_changes = [second]
  shown = letters_in(read_table("yard"))
  expect shown == states[commits] or shown == states.get(commits + 1)

  Fs.failing_changes = []
  if seed is some(lost) { Disk.restart(lost) }
  check_recovery(commits)
}
