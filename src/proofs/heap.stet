// Lemmas on how a change to one row's slots leaves the other rows alone.
part of heap

// Whether one slot of a page that's held is all that has changed.
spec fn HeapFile.only_sets(self, was: HeapFile, at: RowId, slot: Slot?) -> Bool {
  @page_count() == was.page_count()
    and @name() == was.name()
    and (every other: Size { @is_in_memory(other) == was.is_in_memory(other) })
    and every saved: List<u8> {
      @slot_at(saved, at) == slot
        and @has_slots_of(was, saved, excepted: [at])
        and @has_numbers_of(was, saved)
        and every other: Size {
          other == at.page or @page_at(saved, other) == was.page_at(saved, other)
        }
    }
}

proof fn deleted_alone(was: HeapFile, now: HeapFile, saved: [u8], id: RowId) {
  require was.row_at(saved, id) is not none, now.has_deleted(was, saved, id)
  require now.page_count() == was.page_count(), now.has_numbers_of(was, saved)
  claim now.keeps_other_rows(was, saved, id)
}

proof fn updated_alone(was: HeapFile, now: HeapFile, saved: [u8], id: RowId, row: [u8]) {
  require was.row_at(saved, id) is not none, now.has_updated(was, saved, id, row)
  require now.page_count() == was.page_count(), now.has_numbers_of(was, saved)
  claim now.keeps_other_rows(was, saved, id)
}
