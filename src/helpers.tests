// What the tests on a fake disk share.
import io
import system { FakeDisk }
import ./engine { Engine }
import ./heap { Backlog, HeapFile }
import ./row_id { RowId }
import ./table_folder

pub fn here() -> io.Folder { io.Folder.open_to_edit(".") }

pub fn open_table(path: Path, writer_count: Size, backlog: Backlog = heap.max_backlog) -> Engine {
  engine.open_to_write(table_folder.find(path).lock_to_write(), writer_count, backlog)
}

pub fn read_table(path: Path) -> Engine {
  engine.open_to_read(table_folder.find(path).lock_to_read())
}

// A disk on which a torn write leaves noise, and a new block whose sync fails shows old bytes.
pub fn unkind_disk() -> FakeDisk {
  var disk = FakeDisk.new()
  disk.garbles_torn_writes = true
  disk.shows_freed_blocks = true
  disk
}

pub data StoredRow { id: RowId, bytes: List<u8>, has_moved: Bool }

// Returns every row, in order of id. Also checks that nothing else takes room, as a stray copy of a
// moved row would.
pub fn rows_in(source: HeapFile) -> List<StoredRow> {
  var rows = List<StoredRow>(), used_room = 0
  for position in 0..source.page_count() {
    source.with_page(position, found => {
      used_room += 8176 - found.free()
      found.each_slot((number, slot) => {
        id = RowId { page: position, number }
        bytes = source.get(id) else return
        rows.push(StoredRow { id, bytes, has_moved: slot is :forward(_) })
      })
    })
  }

  expect used_room == rows.sum(row => 8 + row.bytes.size + if row.has_moved { 20 } else { 0 })
  rows
}
