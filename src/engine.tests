import file_details
import system { FakeDisk, FakeLog }
import ./helpers { open_table }
import ./table_folder

with Fs, Disk, FileInfo, FileControl = FakeDisk.new(), Log = FakeLog {}

fn row_of(size: Size) -> List<u8> { List.filled(size, 'x') }

fn Engine.page_for(edit self, writer: Size, size: Size) -> Size {
  @insert(writer, row_of(size)).page
}

// Makes a table with one row of each size, and opens it with this map, for two writers.
fn table_of(sizes: [Size], entries: [u8]) -> Engine {
  write_table(sizes)
  io.save("yard/map", entries)
  open_table("yard", 2)
}

fn write_table(sizes: [Size]) {
  table_folder.create("yard")
  var engine = open_table("yard", 1)
  for size in sizes { _ = engine.insert(0, row_of(size)) }
  engine.checkpoint()
}

test "room that a delete leaves is used again, and the id isn't" {
  write_table([8000, 8000, 8000])
  var engine = open_table("yard", 1)
  expect engine.delete(RowId { page: 1, number: 1 })
  expect engine.insert(0, row_of(8000)) == RowId { page: 1, number: 2 }
  expect not engine.delete(RowId { page: 1, number: 1 })
  expect engine.page_for(0, 8000) == 3
}

test "the largest row reuses an empty page, and a larger one is refused" {
  write_table([8152])
  var engine = open_table("yard", 1)
  expect engine.delete(RowId { page: 0, number: 1 })
  expect engine.insert(0, row_of(8153)) fails RowTooLarge {}
  expect engine.page_for(0, 8152) == 0
}

test "an insert repairs the entries that are too high, and goes on" {
  var engine = table_of([8000, 7000, 5000, 5000], [255, 255, 255, 255])
  expect engine.page_for(0, 2000) == 2
  expect engine.map.entries == [5, 36, 36, 255]
}

test "room that the map has forgotten isn't found by an insert" {
  var engine = table_of([10], [0])
  expect engine.page_for(0, 10) == 1
}

test "writers keep to their own pages, until one lets go" {
  var engine = table_of([10], [254])
  expect [0, 1, 0, 1].map(writer => engine.page_for(writer, 3000)) == [0, 1, 0, 1]
  expect engine.page_for(0, 5000) == 2
  expect engine.page_for(1, 5000) == 3

  engine.release(0)
  expect engine.page_for(1, 3100) == 3
  expect engine.page_for(1, 3100) == 2
}

test "an insert passes over a damaged page, and leaves it as it is" {
  var engine = table_of([5000, 5000], [255, 255])
  io.open_to_write("yard/heap").write_at(100, "?")
  damaged = io.read("yard/heap")[..8192]

  expect engine.page_for(0, 10) == 1
  engine.checkpoint()
  expect io.read("yard/heap").starts_with(damaged)
  expect Log.lines == ["rowroom: page 0 is damaged, so no row will go there"]
}

test "an entry that points at a full page that can't be read doesn't fail an insert" {
  var engine = table_of([8000, 5000], [255, 99])
  Disk.read_at.answer_next(:failed(:other))
  expect engine.page_for(0, 2000) == 1
  expect engine.map.entries == [0, 36]
  expect Log.lines.size == 1 and Log.lines[0].starts_with("rowroom: no row will go to page 0: ")

  // Its rows are still there, and a sweep restores its entry.
  expect engine.heap.get(RowId { page: 0, number: 1 }) == row_of(8000)
  expect engine.sweep() == Sweep { raised: 1 }
}

test "a sweep fails if a page can't be read, and doesn't call it damaged" {
  var engine = table_of([5000], [99])
  Disk.read_at.answer_next(:failed(:other))
  expect engine.sweep() fails io.Error { .. }
  expect engine.map.entries == [99]
}

test "a map that can't be read or written doesn't fail an insert" {
  write_table([10])
  Fs.denied = ["yard/map"]
  var engine = open_table("yard", 1)
  id = engine.insert(0, "lift")
  engine.checkpoint()
  expect engine.heap.get(id) == "lift".bytes
  expect Log.lines.size == 2
}

test "a table is created once, and opened by one process at a time" {
  expect open_table("yard", 1) fails table_folder.Refusal.no_table
  table_folder.create("yard")
  expect table_folder.create("yard") fails table_folder.Refusal.already_exists

  first = open_table("yard", 1)
  expect open_table("yard", 1) fails table_folder.Refusal.in_use
  expect first.heap.page_count() == 0
}

test "a crash leaves the map wrong both ways, and a sweep mends it" {
  write_table([8000, 8000, 200])
  var engine = open_table("yard", 1)
  _ = engine.insert(0, row_of(4000))
  expect engine.delete(RowId { page: 0, number: 1 })
  engine.commit()
  Disk.kill_process()

  var reopened = open_table("yard", 1)
  expect reopened.map.entries == [5, 5, 249]
  expect reopened.sweep() == Sweep { raised: 1, lowered: 1 }
  expect reopened.sweep() == Sweep {}
  expect reopened.page_for(0, 8000) == 0

  Disk.restart(0)
  expect io.read("yard/map") == [255, 5, 123]
}

test "a sweep reports a damaged page, and goes on" {
  var engine = table_of([5000, 5000], [9, 9])
  io.open_to_write("yard/heap").write_at(100, "?")
  expect engine.sweep() == Sweep { raised: 1, lowered: 1, damaged: [0] }
  expect engine.map.entries == [0, 99]
}

test "a table that's moved while it's open keeps its rows, and leaves the next one alone" {
  table_folder.create("yard")
  var engine = open_table("yard", 1)
  first = engine.insert(0, "lift")
  engine.commit()

  io.rename("yard", "yesterday")
  write_table([8000, 8000])
  files_of_next = ["heap", "log", "map"].map(name => io.read("yard/{name}"))

  engine.checkpoint()
  second = engine.insert(0, "stack")
  _ = engine.sweep()
  engine.commit()
  expect ["heap", "log", "map"].map(name => io.read("yard/{name}")) == files_of_next

  Disk.restart(0)
  moved = open_table("yesterday", 1)
  expect moved.heap.get(first) == "lift".bytes and moved.heap.get(second) == "stack".bytes
}

test "a map that's a link to the heap file doesn't damage a row" {
  write_table([10])
  io.remove("yard/map")
  file_details.make_symlink("heap", "yard/map")
  var engine = open_table("yard", 1)
  id = engine.insert(0, "lift")
  engine.checkpoint()
  expect engine.heap.get(id) == "lift".bytes
}

const first_id = RowId { page: 0, number: 1 }

// Updates row 0:1, and returns the page that it then lies in.
fn Engine.page_after_update(edit self, writer: Size, size: Size) -> Size? {
  expect @update(writer, first_id, row_of(size))
  expect @heap.get(first_id) == row_of(size)
  @heap.locate(first_id)?.place.page
}

test "a row grows to its page's last byte, and then moves as an insert would" {
  var engine = table_of([4000, 4000, 8000, 3000], [0, 255, 255])
  expect engine.page_after_update(0, 4160) == 0
  expect engine.claims == [none, none] and engine.map.entries == [0, 255, 255]

  expect engine.page_after_update(0, 4161) == 2
  expect engine.claims == [2, none] and engine.map.entries == [129, 5, 31]
}

test "a row changes where it lies whoever has the page, but doesn't go home to another writer" {
  var engine = table_of([4000, 4000], [5])
  expect engine.page_for(1, 10) == 0
  expect engine.page_after_update(0, 4100) == 0
  expect engine.page_after_update(1, 5000) == 1
  expect engine.page_for(0, 10) == 0

  expect engine.page_after_update(1, 10) == 1
  expect engine.page_after_update(0, 6000) == 1
  expect engine.claims == [0, 1]
  expect engine.page_after_update(0, 10) == 0
  expect engine.claims == [0, 1] and engine.heap.free(1) == 8176
}

test "a row only leaves home if its size and the free space come to 12" {
  (size, free) = each((0, 12), (11, 1), (12, 0), (0, 11), (11, 0))
  var engine = table_of([size, 8160 - size - free - 108, 100], [9])
  if size + free == 12 {
    expect engine.page_after_update(0, 13) == 1 and engine.heap.free(0) == 0
  } else {
    expect engine.update(0, first_id, row_of(12)) fails NoRoomToMove { id: first_id }
    expect engine.heap.get(first_id) == row_of(size) and engine.heap.page_count() == 1
    expect engine.claims == [none, none] and engine.map.entries == [9]
  }
}

test "an update passes over pages that are damaged or can't be read" {
  var engine = table_of([4000, 4000, 8000, 8000, 3000], [0, 255, 255, 255])
  io.open_to_write("yard/heap").write_at(8192 + 100, "?")
  Fs.failing_calls = [2]
  expect engine.page_after_update(0, 5000) == 3
  expect engine.map.entries == [129, 0, 0, 5] and Log.lines.size == 2
}

fn Engine.empty_pages(edit self, positions: [Size]) {
  for page in positions { expect @delete(RowId { page, number: 1 }) }
}

test "a trim stops at any writer's page, and goes on once that writer lets go" {
  var engine = table_of([8000, 8000, 8000, 8000], [0, 0, 0, 0])
  engine.empty_pages([2])
  writer = each(0, 1)
  expect engine.delete(engine.insert(writer, "lift"))
  engine.empty_pages([1, 3])

  expect engine.trim() == Trim { removed: 1 }
  expect engine.trim() == Trim { removed: 0 }
  engine.release(writer)
  expect engine.trim() == Trim { removed: 2 }
  expect engine.insert(writer, row_of(8000)) == RowId { page: 1, number: 3 }
}

test "a trim goes by the pages, and leaves the other entries as they were, right or wrong" {
  write_table([8000, 8000, 8000, 8000])
  var emptied = open_table("yard", 1)
  emptied.empty_pages([0, 2, 3])
  emptied.checkpoint()
  Disk.kill_process()

  io.save("yard/map", [7, 255, 0, 9])
  var engine = open_table("yard", 1)
  expect engine.trim() == Trim { removed: 2 }
  engine.checkpoint()
  expect engine.map.entries == [7, 255] and io.read("yard/map") == [7, 255]
}

test "a trim keeps a damaged page and its entry" {
  var engine = table_of([8000, 8000, 8000], [1, 2, 3])
  engine.empty_pages([0, 2])
  io.open_to_write("yard/heap").write_at(8192 + 100, "?")
  damaged = io.read("yard/heap")[8192..2 * 8192]

  expect engine.trim() == Trim { removed: 1, damage: DamagedPage { position: 1 } }
  engine.checkpoint()
  expect engine.map.entries == [255, 2] and io.read("yard/heap")[8192..] == damaged
}
