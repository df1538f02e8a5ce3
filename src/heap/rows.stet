// Inserts, updates and deletes, which change pages in memory and note each change for the log.
part of heap

// The page must have room for the row.
pub fn HeapFile.insert(edit self, position: Size, row: [u8]) -> RowId {
  require position < @page_count()
  claim @page_count() == old @page_count()
  claim if succeeds { result.page == position and @is_in_memory(position) }

  // The row goes after the page's other rows, with the next number, and nothing else changes.
  claim never uses files except [files.read]
  claim @name() == old @name()
  claim if fails { identical(self, old self) }
  claim if fails io.Error(_) { io.File.read_exact failed _ }
  claim every saved: List<u8> {
    every other in 0..@page_count() {
      other == position or @page_at(saved, other) == (old self).page_at(saved, other)
    }
  }

  claim every saved: List<u8> {
    if @reads_as(saved) and not fails io.Error(_) {
      if (old self).page_at(saved, position) is some(was) {
        succeeds
          and result.number == was.next_number
          and @page_at(saved, position) == Contents {
            rows: was.rows + [Row { number: result.number, slot: :row(row) }],
            next_number: was.next_number + 1,
          }
      } else {
        fails DamagedPage
      }
    }
  }

  claim every saved: List<u8> {
    if succeeds and @reads_as(saved) {
      (old self).row_at(saved, result) is none
        and @row_at(saved, result) == row
        and @has_rows_of(old self, saved, excepted: result)
    }
  }

  claim every saved: List<u8> {
    if succeeds and @reads_as(saved) and (old self).has_sound_forwards(saved) {
      @has_sound_forwards(saved)
    }
  }

  @hold(position)
  number = @changed[position].insert(:row(row))
  @note(:insert(position, row))
  RowId { page: position, number }
}

// Gives a row new bytes in the page at `position`, which must have room for them. `place` is where
// `locate` found the old ones. If the row leaves home, that must have room for a forward.
pub fn HeapFile.update(edit self, id: RowId, place: RowId, position: Size, row: [u8]) {
  require id.page < @page_count(), place.page < @page_count(), position < @page_count()
  claim @page_count() == old @page_count() and @name() == old @name()
  claim never uses files except [files.read]
  claim if fails io.Error(_) { io.File.read_exact failed _ }
  claim if succeeds {
    @is_in_memory(position)
      and @is_in_memory(place.page)
      and (position == place.page or @is_in_memory(id.page))
  }

  claim every saved: List<u8> {
    if @reads_as(saved) { @has_numbers_of(old self, saved) }
  }

  claim every saved: List<u8> {
    if @reads_as(saved) {
      every other: Size {
        other == position
          or other == place.page
          or (other == id.page and position != place.page)
          or @page_at(saved, other) == (old self).page_at(saved, other)
      }
    }
  }

  claim every saved: List<u8> {
    if fails and @reads_as(saved) { @has_slots_of(old self, saved, excepted: []) }
  }

  claim every saved: List<u8> {
    if @reads_as(saved) and fails DamagedPage(_) {
      (old self).page_at(saved, id.page) is none
        or (old self).page_at(saved, place.page) is none
        or (old self).page_at(saved, position) is none
    }
  }

  // The new bytes are in that page, and the old ones are nowhere.
  claim every saved: List<u8> {
    if succeeds and @reads_as(saved) and (old self).lies_at(saved, id, place) {
      @has_updated(old self, saved, id, row) and @place_of(saved, id).page == position
    }
  }

  claim every saved: List<u8> {
    if succeeds and @reads_as(saved) and (old self).lies_at(saved, id, place) {
      @keeps_other_rows(old self, saved, id)
    }
  } by {
    if succeeds and @reads_as(saved) and (old self).lies_at(saved, id, place) {
      updated_alone(old self, self, saved, id, row)
    }
  }

  // Every read comes before the first change, so that a failure can't leave half of a move.
  @hold(place.page)
  if position == place.page {
    @replace(place, if place == id { :row(row) } else { :guest(row) })
    return
  }

  @hold(id.page)
  @hold(position)
  spec held = self
  prove every saved: List<u8> {
    if @reads_as(saved) { @has_slots_of(old self, saved, excepted: []) }
  }

  slot: Slot = if position == id.page {
    :row(row)
  } else {
    :forward(@store_moved_row(position, row))
  }

  @replace(id, slot)
  if place != id { @remove(place) }
  prove every saved: List<u8> {
    if held.lies_at(saved, id, place) {
      @has_updated(held, saved, id, row) and @place_of(saved, id).page == position
    }
  }
}

// Returns where the row's bytes lay, or none if there's no such row.
pub fn HeapFile.delete(edit self, id: RowId) -> RowId? {
  claim @page_count() == old @page_count()

  // The row goes, its number stays used, and nothing else changes.
  claim never uses files except [files.read]
  claim @name() == old @name()
  claim if fails or result is none { identical(self, old self) }
  claim if succeeds and result is some(place) {
    id.page < @page_count() and place.page < @page_count()
  }

  claim every saved: List<u8> {
    every other in 0..@page_count() {
      other == id.page
        or (succeeds and other == result?.page)
        or @page_at(saved, other) == (old self).page_at(saved, other)
    }
  }

  claim if succeeds and result is some(place) {
    @is_in_memory(id.page) and @is_in_memory(place.page)
  }

  claim every saved: List<u8> {
    if @reads_as(saved) and not fails io.Error(_) {
      if (old self).damage_for(saved, id) is some(position) {
        fails DamagedPage(damage) and damage.position == position
      } else {
        succeeds and (result is none) == ((old self).row_at(saved, id) is none)
      }
    }
  }

  claim every saved: List<u8> {
    if succeeds and @reads_as(saved) and result is not none {
      (old self).page_at(saved, id.page) is some(was)
        and @page_at(saved, id.page)
          == Contents { ..was, rows: was.rows.filter(row => row.number != id.number) }
    }
  }

  claim every saved: List<u8> {
    if succeeds and @reads_as(saved) and result is some(place) {
      (old self).lies_at(saved, id, place) and @has_deleted(old self, saved, id)
    }
  }

  claim every saved: List<u8> {
    if succeeds and @reads_as(saved) and result is not none {
      @keeps_other_rows(old self, saved, id)
    }
  } by {
    if succeeds and @reads_as(saved) and result is not none {
      deleted_alone(old self, self, saved, id)
    }
  }

  if id.page >= @page_count() { return none }

  // The usual case is a row at home in a page that's held. This walks the page once, and not twice.
  if edit @changed.get(id.page) is some(home) and home.delete_row(id.number) {
    @note(:delete(id.page, id.number))
    return id
  }

  place = try @hold_row(id)
  if place != id { @remove(place) }
  @remove(id)
  place
}

// Holds a row's one or two pages, and returns where its bytes lie. It holds neither if there's no
// such row or a read fails, so that a delete which does nothing logs nothing.
fn HeapFile.hold_row(edit self, id: RowId) -> RowId? {
  require id.page < @page_count()
  claim @counts == old @counts and @name() == old @name()
  claim if fails or result is none { identical(self, old self) }
  claim if succeeds and result is some(place) {
    place.page < @page_count() and @is_in_memory(id.page) and @is_in_memory(place.page)
  }

  claim every saved: List<u8> {
    every other: Size {
      (not @reads_as(saved) and succeeds and (other == id.page or other == result?.page))
        or @page_at(saved, other) == (old self).page_at(saved, other)
    }
  }

  claim every saved: List<u8> {
    if @reads_as(saved) and not fails io.Error(_) {
      if (old self).damage_for(saved, id) is some(position) {
        fails DamagedPage(damage) and damage.position == position
      } else {
        succeeds
          and if result is some(place) {
            (old self).lies_at(saved, id, place)
          } else {
            (old self).row_at(saved, id) is none
          }
      }
    }
  }

  // `locate` and then `hold` would read the home twice.
  saved_home = if @changed.has(id.page) { none } else { @read_saved(id.page) }
  home = if saved_home is some(found) { found } else { @changed[id.page] }
  place = (try @locate_from(home, id)).place

  if place != id { @hold(place.page) }
  if take saved_home is some(found) { @start_changing(id.page, found) }
  place
}

// Brings a page into memory, where a change to it can't fail.
fn HeapFile.hold(edit self, position: Size) {
  claim @page_count() == old @page_count() and @name() == old @name()
  claim if fails { identical(self, old self) }
  claim if fails io.Error(_) { io.File.read_exact failed _ }
  claim every other: Size {
    @is_in_memory(other) == ((old self).is_in_memory(other) or (succeeds and other == position))
  }

  claim every saved: List<u8> {
    every other: Size {
      (other == position and not @reads_as(saved))
        or @page_at(saved, other) == (old self).page_at(saved, other)
    }
  }

  claim every saved: List<u8> {
    if @reads_as(saved) { @has_slots_of(old self, saved, excepted: []) }
  }

  claim every saved: List<u8> {
    if @reads_as(saved) and not fails io.Error(_) {
      if (old self).page_at(saved, position) is none {
        fails DamagedPage(damage) and damage.position == position
      } else {
        succeeds
      }
    }
  }

  if not @changed.has(position) { @start_changing(position, @read_saved(position)) }
}

// This and the next two change a page that's held, and note the change for the log.
fn HeapFile.store_moved_row(edit self, position: Size, row: [u8]) -> RowId {
  require position < @page_count()
  claim result.page == position and @only_sets(old self, result, :guest(row))
  claim every saved: List<u8> { @has_new_guest(old self, saved, result) }

  @note(:add_guest(position, row))
  @store_under_next_number(position, row)
}

fn HeapFile.replace(edit self, at: RowId, slot: Slot) {
  require at.page < @page_count()
  claim @only_sets(old self, at, slot)

  @changed[at.page].replace(at.number, slot)
  @note(:replace(at.page, at.number, slot))
}

fn HeapFile.remove(edit self, at: RowId) {
  claim @only_sets(old self, at, none)
  claim every saved: List<u8> {
    (old self).page_at(saved, at.page) is some(was)
      and @page_at(saved, at.page)
        == Contents { ..was, rows: was.rows.filter(row => row.number != at.number) }
  }

  if not @changed[at.page].delete(at.number) { panic("only a slot that's there is removed") }
  @note(:delete(at.page, at.number))
}

// Gives a guest the table's next guest number. It notes nothing, so that replay can use it too.
fn HeapFile.store_under_next_number(edit self, position: Size, row: [u8]) -> RowId {
  number = @changed[position].add_guest(@counts.next_guest, row)
  @counts.next_guest = number + 1
  RowId { page: position, number }
}

fn HeapFile.start_changing(edit self, position: Size, take current: Page) {
  @note(:image(position, current.encode(position)))
  @changed[position] = current
}

fn HeapFile.note(edit self, change: Change) { bytes.encode_to(change, edit @uncommitted) }
