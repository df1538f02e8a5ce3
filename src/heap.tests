import system { FakeDisk }

with Fs, Disk, FileInfo, FileControl = FakeDisk.new()

fn here() -> io.Folder { io.Folder.open_to_edit(".") }

// Page 0 gets the rows "one" and "two".
fn write_two_rows() {
  create(here())
  var heap = open(here())
  heap.add_page()
  for row in ["one", "two"] { _ = heap.insert(0, row) }
  heap.checkpoint(here())
}

fn rows(heap: HeapFile) -> List<Text> {
  var found = List<Text>()
  for position in 0..heap.page_count {
    heap.with_page(position, each_page => each_page.each_slot((_, slot) => {
      :row(row) = slot else panic("no row has moved")
      found.push(row.utf8_lossy())
    }))
  }

  found
}

test "a power cut keeps what was committed, and nothing else" {
  write_two_rows()
  var heap = open(here())
  expect heap.delete(RowId { page: 0, number: 1 })
  heap.add_page()
  expect heap.insert(1, "three") == RowId { page: 1, number: 1 }
  heap.commit()
  _ = heap.insert(0, "four")

  Disk.restart(each(0..5))
  expect rows(open(here())) == ["two", "three"]
  expect io.read("heap").size == 2 * page_size
}

test "a page that a checkpoint tore is restored from the log" {
  write_two_rows()
  var heap = open(here())
  _ = heap.insert(0, "three")
  heap.commit()

  heap.open_file().write_at(0, "torn")
  expect rows(open(here())) == ["one", "two", "three"]
}

test "a checkpoint whose sync failed is done again" {
  create(here())
  var heap = open(here())
  heap.add_page()
  _ = heap.insert(0, "one")
  heap.commit()
  Disk.failing_syncs = 1
  expect heap.checkpoint(here()) fails io.Error { .. }

  _ = open(here())
  Disk.restart(0)
  expect rows(open(here())) == ["one"]
}

test "an id that names no row changes nothing" {
  write_two_rows()
  var heap = open(here())
  id = each(
    RowId { page: 0, number: 0 },
    RowId { page: 0, number: 3 },
    RowId { page: 1, number: 1 },
  )
  expect heap.get(id) is none
  expect not heap.delete(id)
  expect heap.uncommitted.is_empty()
}

test "a damaged page is reported" {
  write_two_rows()
  var heap = open(here())
  heap.open_file().write_at(25, "?")
  expect heap.get(RowId { page: 0, number: 2 }) fails DamagedPage { position: 0 }
  expect heap.insert(0, "three") fails DamagedPage { position: 0 }
}

test "a log that's older than the heap is refused" {
  write_two_rows()
  create(here())
  expect open(here()) fails ForeignLog {}
  expect io.read("heap").size == page_size
}

test "a page that the file has lost the end of is damaged" {
  write_two_rows()
  heap = open(here())
  heap.open_file().resize(page_size - 1)
  expect heap.free(0) fails DamagedPage { position: 0 }
}

test "an id isn't given out again after a crash, even if its row came and went in one commit" {
  write_two_rows()
  var heap = open(here())
  expect heap.delete(heap.insert(0, "three"))
  if each(false, true) { heap.checkpoint(here()) } else { heap.commit() }

  Disk.restart(each(0..3))
  var reopened = open(here())
  expect reopened.insert(0, "four") == RowId { page: 0, number: 4 }
  expect reopened.get(RowId { page: 0, number: 3 }) is none
}

test "a commit that doesn't fit its pages is refused, and the heap file is left alone" {
  write_two_rows()
  before = io.read("heap")
  var heap = open(here())
  _ = heap.insert(0, "three")
  empty = Page.empty()
  too_large = List.filled(8152, u8(0))
  match each(0..7) {
    0 => heap.note(:image(2, empty.encode(2)))
    1 => heap.note(:image(1, empty.encode(0)))
    2 => heap.note(:insert(1, "four"))
    3 => heap.note(:insert(0, too_large))
    4 => heap.note(:delete(1, 1))
    5 => heap.note(:delete(0, 4))
    else => heap.uncommitted.push(0xff)
  }

  heap.commit()
  expect open(here()) fails log.Damaged {}
  expect io.read("heap") == before
}

test "a reader does without a heap file that it can't make, if the log has every page" {
  create(here())
  var heap = open(here())
  heap.add_page()
  _ = heap.insert(0, "one")
  heap.commit()
  io.remove("heap")

  Fs.fullness = :full
  expect rows(open_to_read(here())) == ["one"]
}
