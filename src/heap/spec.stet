// The terms that claims about the heap use. None of them runs, and they're kept apart from the code
// that they judge.
part of heap

// The file that `reads_as` is about.
pub spec fn HeapFile.name(self) -> Str { @file?.name else "" }

// A proof can't know what's on the disk. So a claim about rows is about any bytes, `saved`, that
// all of the call's reads of the file agreed with. A function that makes one mustn't write the
// file.
pub spec fn HeapFile.reads_as(self, saved: [u8]) -> Bool { io.holds(@name(), saved) }

// The same, and no read failed.
pub spec fn HeapFile.reads_well_as(self, saved: [u8]) -> Bool {
  @reads_as(saved) and io.File.read_exact never failed
}

// What a page holds now. It's none if the page is damaged.
pub spec fn HeapFile.page_at(self, saved: [u8], position: Size) -> Contents? {
  if @changed.get(position) is some(changed) {
    changed.contents()
  } else {
    saved_page(saved, position)
  }
}

spec fn saved_page(saved: [u8], position: Size) -> Contents? {
  start = position * 8192
  if start + 8192 <= saved.size {
    page.stored_in(position, saved[start..start + 8192])
  } else {
    none
  }
}

// Whether a page can be looked at without reading the file.
pub spec fn HeapFile.is_in_memory(self, position: Size) -> Bool { @changed.has(position) }

// A page's true free space, worked out from its rows. A damaged page has none.
pub spec fn HeapFile.room_at(self, saved: [u8], position: Size) -> Int {
  if @page_at(saved, position) is some(found) { page.room_beside(found.rows) } else { 0 }
}

// What a page keeps under an id, if it can be read.
pub spec fn HeapFile.slot_at(self, saved: [u8], id: RowId) -> Slot? {
  if id.page >= @page_count() { return none }
  (try @page_at(saved, id.page)).slot(id.number)
}

// The slot that should have an id's bytes.
pub spec fn HeapFile.place_of(self, saved: [u8], id: RowId) -> RowId {
  if @slot_at(saved, id) is some(:forward(to)) { to } else { id }
}

// The row that an id names, if its pages can be read.
pub spec fn HeapFile.row_at(self, saved: [u8], id: RowId) -> [u8]? {
  match try @slot_at(saved, id) {
    :row(row) => row
    :forward(to) => if to.page != id.page and @slot_at(saved, to) is some(:guest(row)) {
      row
    } else {
      none
    }
    :guest(_) => none
  }
}

// Whether every id, but for the one that's excepted, names just what it did in `was`.
pub spec fn HeapFile.has_rows_of(self, was: HeapFile, saved: [u8], excepted: RowId?) -> Bool {
  every id: RowId {
    id == excepted or @row_at(saved, id) == was.row_at(saved, id)
  }
}

// Whether every slot, but for those that are excepted, holds just what it did in `was`.
pub spec fn HeapFile.has_slots_of(self, was: HeapFile, saved: [u8], excepted: [RowId]) -> Bool {
  every at: RowId {
    excepted.has(at) or @slot_at(saved, at) == was.slot_at(saved, at)
  }
}

// Whether a new guest could never be given that slot. The table's count usually says so. But a log
// that has lost a write has an older count, and then it's the page that keeps the number from being
// used again: either it still has that guest, or it's damaged and takes no more.
spec fn HeapFile.is_closed_to_new_guests(self, saved: [u8], at: RowId) -> Bool {
  is_counted = at.number < @counts.next_guest
  is_kept_by_page = at.page < @page_count()
    and (@page_at(saved, at.page) is none or @slot_at(saved, at) is some(:guest(_)))
  is_counted or is_kept_by_page
}

// Whether no forward leads to a slot that a new guest could get, and no two lead to the same one.
// That's true of a table in which no row has moved, and each insert, update and delete keeps it so.
// A forward may have lost its guest.
pub spec fn HeapFile.has_sound_forwards(self, saved: [u8]) -> Bool {
  (every id: RowId {
    if @slot_at(saved, id) is some(:forward(to)) { @is_closed_to_new_guests(saved, to) }
  })
    and every a: RowId {
      every b: RowId {
        if @slot_at(saved, a) is some(:forward(to)) and @slot_at(saved, b) == :forward(to) {
          a == b
        }
      }
    }
}

// Whether sound forwards are still sound, and every other id names just what it did in `was`. The
// latter doesn't depend on the forwards if this id's row is at home both before and after.
pub spec fn HeapFile.keeps_other_rows(self, was: HeapFile, saved: [u8], id: RowId) -> Bool {
  if was.has_sound_forwards(saved) {
    @has_sound_forwards(saved) and @has_rows_of(was, saved, excepted: id)
  } else {
    was.place_of(saved, id) != id
      or @place_of(saved, id) != id
      or @has_rows_of(was, saved, excepted: id)
  }
}

// The page that keeps an id's row from being read, if there is one.
pub spec fn HeapFile.damage_for(self, saved: [u8], id: RowId) -> Size? {
  if id.page < @page_count() and @page_at(saved, id.page) is none { return id.page }
  some(:forward(to)) = @slot_at(saved, id) else return none
  if to.page < @page_count() and @page_at(saved, to.page) is none { return to.page }
  if @row_at(saved, id) is none { id.page } else { none }
}

// A page's true free space, plus what one of its slots takes.
pub spec fn HeapFile.room_around(self, saved: [u8], at: RowId) -> Int {
  @room_at(saved, at.page) + if @slot_at(saved, at) is some(slot) { page.room_for(slot) } else { 0 }
}

// Whether that's where an id's row lies, with the room that it has there and at home.
pub spec fn HeapFile.is_location(self, saved: [u8], id: RowId, found: Location?) -> Bool {
  if found is some(location) {
    @row_at(saved, id) is not none
      and location.place == @place_of(saved, id)
      and location.room_in_place == @room_around(saved, location.place)
      and location.room_at_home == @room_around(saved, id)
      and (location.place == id or location.room_at_home >= 20)
  } else {
    @row_at(saved, id) is none
  }
}

// Whether an id names a row, whose bytes are in that slot.
pub spec fn HeapFile.lies_at(self, saved: [u8], id: RowId, place: RowId) -> Bool {
  @row_at(saved, id) is not none and @place_of(saved, id) == place
}

// Whether an id now names these bytes, in a slot that it had or in an unused one. If it has left a
// guest's slot, that's empty, and no other slot has changed.
pub spec fn HeapFile.has_updated(self, was: HeapFile, saved: [u8], id: RowId, row: [u8]) -> Bool {
  left = was.place_of(saved, id)
  place = @place_of(saved, id)
  @row_at(saved, id) == row
    and (place == id or place == left or @has_new_guest(was, saved, place))
    and (left == id or left == place or @slot_at(saved, left) is none)
    and @has_slots_of(was, saved, excepted: [id, left, place])
}

// Whether an id's slots are both empty, and no other slot has changed.
pub spec fn HeapFile.has_deleted(self, was: HeapFile, saved: [u8], id: RowId) -> Bool {
  left = was.place_of(saved, id)
  @slot_at(saved, id) is none
    and @slot_at(saved, left) is none
    and @has_slots_of(was, saved, excepted: [id, left])
}

// Whether that slot was empty, and its guest number has been given out since `was`, and not before.
pub spec fn HeapFile.has_new_guest(self, was: HeapFile, saved: [u8], at: RowId) -> Bool {
  was.slot_at(saved, at) is none and was.counts.next_guest <= at.number < @counts.next_guest
}

// Whether the last page isn't empty, and `damage` names it just if it's damaged.
pub spec fn HeapFile.stops_trim(self, saved: [u8], damage: DamagedPage?) -> Bool {
  position = Size.of(@page_count() - 1) else return false
  @room_at(saved, position) < 8176
    and damage?.position == if @page_at(saved, position) is none { position } else { none }
}

// Whether an id can no longer be given out. A damaged page gives out none.
pub spec fn HeapFile.is_used_up(self, saved: [u8], id: RowId) -> Bool {
  if id.page >= @page_count() { return id.number < @counts.first_number }
  if @page_at(saved, id.page) is some(found) { id.number < found.next_number } else { true }
}

// Whether the pages that were there are as readable as they were, and neither they nor the table
// have gone back on a number that was given out.
pub spec fn HeapFile.has_numbers_of(self, was: HeapFile, saved: [u8]) -> Bool {
  @counts.next_guest >= was.counts.next_guest and every position in 0..was.page_count() {
    if was.page_at(saved, position) is some(before) {
      @page_at(saved, position) is some(now) and now.next_number >= before.next_number
    } else {
      @page_at(saved, position) is none
    }
  }
}

// Whether the log, with what's yet to be committed, is under 32 MiB, and so are the pages in
// memory.
pub spec fn HeapFile.has_small_backlog(self) -> Bool {
  @log.size + @uncommitted.size < 32 << 20 and @changed.size * 8192 < 32 << 20
}
