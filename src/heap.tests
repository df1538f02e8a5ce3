import system { FakeDisk }
import ./helpers { here, rows_in }

with Fs, Disk, FileInfo, FileControl = FakeDisk.new()

const one = RowId { page: 0, number: 1 }

fn reopen() -> HeapFile { recover(here(), log.load(here())) }

// Page 0 gets the rows "one" and "two".
fn write_two_rows() {
  create(here())
  var heap = reopen()
  heap.add_page()
  for row in ["one", "two"] { _ = heap.insert(0, row) }
  heap.checkpoint(here())
}

fn rows(heap: HeapFile) -> List<Text> { rows_in(heap).map(row => row.bytes.utf8_lossy()) }

test "a power cut keeps what was committed, and nothing else" {
  write_two_rows()
  var heap = reopen()
  expect heap.delete(one) == one
  heap.add_page()
  expect heap.insert(1, "three") == RowId { page: 1, number: 1 }
  heap.commit(here())
  _ = heap.insert(0, "four")

  Disk.restart(each(0..5))
  expect rows(reopen()) == ["two", "three"]
  expect io.read("heap").size == 2 * page_size
}

test "a page that a checkpoint tore is restored from the log" {
  write_two_rows()
  var heap = reopen()
  _ = heap.insert(0, "three")
  heap.commit(here())

  heap.required_file().write_at(0, "torn")
  expect rows(reopen()) == ["one", "two", "three"]
}

test "a checkpoint whose sync failed is done again" {
  create(here())
  var heap = reopen()
  heap.add_page()
  _ = heap.insert(0, "one")
  heap.commit(here())
  Disk.failing_syncs = 1
  expect heap.checkpoint(here()) fails io.Error { .. }

  _ = reopen()
  Disk.restart(0)
  expect rows(reopen()) == ["one"]
}

test "an id that names no row changes nothing" {
  write_two_rows()
  var heap = reopen()
  id = each(
    RowId { page: 0, number: 0 },
    RowId { page: 0, number: 3 },
    RowId { page: 1, number: 1 },
  )
  expect heap.get(id) is none
  expect heap.locate(id) is none
  expect heap.delete(id) is none
  expect heap.uncommitted.is_empty()
}

test "a damaged page is reported" {
  write_two_rows()
  var heap = reopen()
  heap.required_file().write_at(25, "?")
  expect heap.get(RowId { page: 0, number: 2 }) fails DamagedPage { position: 0 }
  expect heap.insert(0, "three") fails DamagedPage { position: 0 }
}

test "a log that's older than the heap is refused" {
  write_two_rows()
  create(here())
  expect reopen() fails ForeignLog {}
  expect io.read("heap").size == page_size
}

test "a page that the file has lost the end of is damaged" {
  write_two_rows()
  heap = reopen()
  heap.required_file().resize(page_size - 1)
  expect heap.free(0) fails DamagedPage { position: 0 }
}

test "an id isn't given out again after a crash, even if its row came and went in one commit" {
  write_two_rows()
  var heap = reopen()
  expect heap.delete(heap.insert(0, "three")) is not none
  if each(false, true) { heap.checkpoint(here()) } else { heap.commit(here()) }

  Disk.restart(each(0..3))
  var reopened = reopen()
  expect reopened.insert(0, "four") == RowId { page: 0, number: 4 }
  expect reopened.get(RowId { page: 0, number: 3 }) is none
}

test "a commit that doesn't fit its pages is refused, and the heap file is left alone" {
  write_two_rows()
  before = io.read("heap")
  var heap = reopen()
  _ = heap.insert(0, "three")
  empty = Page.empty()
  too_large = List.filled(8152, u8(0))
  match each(0..17) {
    0 => heap.note(:image(2, empty.encode(2)))
    1 => heap.note(:image(1, empty.encode(0)))
    2 => heap.note(:insert(1, "four"))
    3 => heap.note(:insert(0, too_large))
    4 => heap.note(:delete(1, 1))
    5 => heap.note(:delete(0, 4))
    6 => heap.note(:legacy_guest(1, "four"))
    7 => heap.note(:legacy_guest(0, too_large))
    8 => heap.note(:replace(1, 1, :row("four")))
    9 => heap.note(:replace(0, 4, :row("four")))
    10 => heap.note(:replace(0, 1, :row(too_large)))
    11 => heap.note(:trim(2, 1))
    12 => {
      heap.add_page()
      for change in [Change.trim(1, 5), :trim(0, 4)] { heap.note(change) }
    }
    13 => heap.note(:add_guest(1, "four"))
    14 => heap.note(:add_guest(0, too_large))
    15 => heap.note(:replace(0, heap.store_moved_row(0, "four").number, :row("five")))
    else => heap.uncommitted.push(0xff)
  }

  heap.commit(here())
  expect reopen() fails log.Damaged {}
  expect io.read("heap") == before
}

test "a reader does without a heap file that it can't make, if the log has every page" {
  create(here())
  var heap = reopen()
  heap.add_page()
  _ = heap.insert(0, "one")
  heap.commit(here())
  io.remove("heap")

  Fs.fullness = :full
  expect rows(recover_even_if_unwritable(here(), log.load(here()))) == ["one"]
}

// The same two rows, but the first has become "moved", in page 1. Page 2 is empty.
fn with_moved_row() -> HeapFile {
  write_two_rows()
  var heap = reopen()
  for _ in 0..2 { heap.add_page() }
  heap.update(one, one, 1, "moved")
  heap.checkpoint(here())
  heap
}

const guest = RowId { page: 1, number: page.first_guest }

fn free_space(heap: HeapFile) -> List<Int> {
  List.filled_by(heap.page_count(), at => heap.free(at))
}

test "a moved row takes room in two pages, and only its own id names it" {
  var heap = with_moved_row()
  expect heap.get(one) == "moved".bytes
  expect heap.locate(one) == Location { place: guest, room_in_place: 8176, room_at_home: 8165 }
  expect free_space(heap) == [8145, 8163, 8176]
  expect heap.get(guest) is none and heap.locate(guest) is none and heap.delete(guest) is none

  expect heap.delete(one) == guest
  expect free_space(heap) == [8165, 8176, 8176]
}

test "a moved row goes home, stays or moves on, and a power cut keeps that" {
  var heap = with_moved_row()
  (position, expected) =
    each((0, [8153, 8176, 8176]), (1, [8145, 8164, 8176]), (2, [8145, 8176, 8164]))
  heap.update(one, guest, position, "lift")
  heap.commit(here())

  Disk.restart(each(0..3))
  reopened = reopen()
  expect rows(reopened) == ["lift", "two"]
  expect free_space(reopened) == expected
}

test "a get reads two pages, however often its row has moved" {
  var heap = with_moved_row()
  for position in [2, 1, 2] {
    found = heap.locate(one) else panic("the row should be there")
    heap.update(one, found.place, position, "moved again")
  }

  heap.checkpoint(here())
  reads = Disk.read_at.calls.size
  expect heap.get(one) == "moved again".bytes
  expect Disk.read_at.calls.size == reads + 2
}

test "damage to either of a moved row's pages is reported, and changes nothing" {
  var heap = with_moved_row()
  position = each(0, 1)
  heap.required_file().write_at(position * page_size + 25, "?")
  expect heap.get(one) fails DamagedPage { position }
  expect heap.locate(one) fails DamagedPage { position }
  expect heap.delete(one) fails DamagedPage { position }
  expect heap.uncommitted.is_empty()
}

test "a move that can't read one of its three pages leaves the row as it was" {
  var heap = with_moved_row()
  Fs.failing_calls = [each(0..3)]
  expect heap.update(one, guest, 2, "lift") fails io.Error { .. }
  expect rows(heap) == ["moved", "two"] and free_space(heap) == [8145, 8163, 8176]
}

test "a forward that leads to no guest is damage, and reaches no other row" {
  var heap = with_moved_row()
  other = heap.insert(2, "three")
  heap.hold(0)
  heap.replace(
    one,
    :forward(each(one, other, RowId { page: 1, number: 2 }, RowId { page: 3, number: 1 })),
  )
  expect heap.get(one) fails DamagedPage { position: 0 }
  expect heap.delete(one) fails DamagedPage { position: 0 }
  expect heap.get(other) == "three".bytes
}

test "an older release's guest is replayed under its row number, and can change and move on" {
  write_two_rows()
  var heap = reopen()
  heap.add_page()
  heap.hold(0)
  old_guest = RowId { page: 1, number: 1 }

  // :legacy_guest(1, "moved"), as written

  // That release wrote these bytes for `:legacy_guest(1, "moved")`.
  heap.uncommitted.extend(concat([[0xc2, 0x2f, 0x51, 0x01, 0x45], "moved"]))
  heap.note(:replace(0, 1, :forward(old_guest)))
  heap.commit(here())

  var reopened = reopen()
  expect rows(reopened) == ["moved", "two"]
  reopened.add_page()
  reopened.update(one, old_guest, each(0..3), "lift")
  reopened.commit(here())
  expect rows(reopen()) == ["lift", "two"]
}

test "a log that has lost a write doesn't give a page two guests with one number" {
  _ = with_moved_row()
  _ = log.create(here(), Counts { ..log.new_table, page_count: 3 })
  var heap = reopen()
  two = RowId { page: 0, number: 2 }
  heap.update(two, two, 1, "moved too")
  if each(false, true) { heap.checkpoint(here()) } else { heap.commit(here()) }

  expect rows(reopen()) == ["moved", "moved too"]
}

test "a new page's numbers begin where the log says, after a checkpoint or a recovery too" {
  _ = log.create(here(), Counts { ..log.new_table, first_number: 7 })
  var heap = reopen()
  heap.add_page()
  expect heap.insert(0, "one") == RowId { page: 0, number: 7 }
  if each(false, true) { heap.checkpoint(here()) } else { heap.commit(here()) }

  Disk.restart(0)
  var reopened = reopen()
  reopened.add_page()
  expect reopened.insert(1, "two") == RowId { page: 1, number: 7 }
}

// The same two rows, and then three empty pages, which have given out 1, 3 and 2 numbers.
fn with_empty_end() -> HeapFile {
  write_two_rows()
  var heap = reopen()
  for count in [1, 3, 2] {
    heap.add_page()
    for _ in 0..count { _ = heap.delete(heap.insert(heap.page_count() - 1, "gone")) }
  }

  heap.checkpoint(here())
  heap
}

test "a trim stops at a row or at the pages that it has to keep, and a checkpoint cuts the file" {
  var heap = with_empty_end()
  (min_pages, left) = each((0, 1), (1, 1), (3, 3), (4, 4))
  expect heap.trim(min_pages) is none
  expect heap.page_count() == left and heap.uncommitted.is_empty() == (left == 4)

  heap.checkpoint(here())
  Disk.restart(0)
  expect io.read("heap").size == left * page_size
  expect rows(reopen()) == ["one", "two"]
}

test "a page isn't empty if it has an empty row, a guest or a forward" {
  var heap = with_empty_end()
  match each(0..3) {
    0 => _ = heap.insert(2, "")
    1 => heap.update(one, one, 2, "")
    else => {
      id = heap.insert(2, "")
      heap.update(id, id, 0, "moved")
    }
  }

  expect heap.trim(0) is none and heap.page_count() == 3
}

test "a trim stops at a damaged page, and removes nothing if a read fails" {
  var heap = with_empty_end()
  heap.required_file().write_at(page_size + 9, "?")
  Fs.failing_calls = [each(0..3)]
  expect heap.trim(0) fails io.Error { .. }
  expect heap.page_count() == 4 and heap.uncommitted.is_empty()

  expect heap.trim(0) == DamagedPage { position: 1 }
  expect heap.page_count() == 2
}

test "a trimmed page's ids aren't given out again, whatever comes between" {
  var heap = with_empty_end()
  _ = heap.trim(0)
  heap.add_page()
  _ = heap.trim(0)
  match each(0..3) {
    0 => {}
    1 => heap.commit(here())
    else => heap.checkpoint(here())
  }

  if heap.uncommitted.is_empty() {
    Disk.restart(each(0..3))
    heap = reopen()
  }

  for _ in 0..2 { heap.add_page() }
  expect heap.insert(2, "three") == RowId { page: 2, number: 4 }
  heap.commit(here())

  Disk.restart(0)
  expect rows(reopen()) == ["one", "two", "three"]
  expect io.read("heap").size == 3 * page_size
}

test "a log with a trim is still refused if it's older than the heap" {
  var heap = with_empty_end()
  _ = heap.trim(0)
  heap.commit(here())
  heap.required_file().write_at(4 * page_size, "newer")
  expect reopen() fails ForeignLog {}
  expect io.read("heap").ends_with("newer")
}
