// What the tests on a fake disk share.
import io
import system { FakeDisk }
import ./heap { HeapFile }
import ./row_id { RowId }

pub fn here() -> io.Folder { io.Folder.open_to_edit(".") }

// A disk on which a torn write leaves noise, and a new block whose sync fails shows old bytes.
pub fn unkind_disk() -> FakeDisk {
  var disk = FakeDisk.new()
  disk.garbles_torn_writes = true
  disk.shows_freed_blocks = true
  disk
}

pub data StoredRow { id: RowId, bytes: List<u8>, has_moved: Bool }

// Returns every row, in order of id. Also checks that nothing else takes room, as a stray copy of a
// moved row would.
pub fn rows_in(source: HeapFile) -> List<StoredRow> {
  var rows = List<StoredRow>(), used_room = 0
  for position in 0..source.page_count() {
    source.with_page(position, found => {
      used_room += 8176 - found.free()
      found.each_slot((number, slot) => {
        id = RowId { page: position, number }
        bytes = source.get(id) else return
        rows.push(StoredRow { id, bytes, has_moved: slot is :forward(_) })
      })
    })
  }

  expect used_room == rows.sum(row => 8 + row.bytes.size + if row.has_moved { 20 } else { 0 })
  rows
}
