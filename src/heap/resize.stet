// Adding a page at the end, and trimming the empty ones there.
part of heap

// Grows the file by an empty page.
pub fn HeapFile.add_page(edit self) {
  claim @page_count() == old @page_count() + 1 and @counts.first_number == old @counts.first_number
  claim @name() == old @name()
  claim every saved: List<u8> {
    @page_at(saved, old @page_count()) == Contents { rows: [], next_number: @counts.first_number }
      and every other in 0..old @page_count() {
        @page_at(saved, other) == (old self).page_at(saved, other)
      }
  }

  claim every saved: List<u8> { @has_slots_of(old self, saved, excepted: []) }
  claim every saved: List<u8> { @has_rows_of(old self, saved, excepted: none) }

  @start_changing(@page_count(), Page.empty(@counts.first_number))
  @counts.page_count += 1
}

// Removes the empty pages at the end, but for the first `min_pages`. Returns the damage that
// stopped it, if any did.
pub fn HeapFile.trim(edit self, min_pages: Size) -> DamagedPage? fails io.Error {
  claim min(min_pages, old @page_count()) <= @page_count() <= old @page_count()
  claim never uses files except [files.read]
  claim @name() == old @name()
  claim if fails { identical(self, old self) and io.File.read_exact failed _ }
  claim if succeeds and @page_count() == old @page_count() { identical(self, old self) }
  claim every saved: List<u8> {
    every position in 0..@page_count() {
      @page_at(saved, position) == (old self).page_at(saved, position)
    }
  }

  claim every saved: List<u8> {
    if @reads_as(saved) {
      every position in @page_count()..old @page_count() {
        (old self).room_at(saved, position) == 8176
      }
    }
  }

  claim every saved: List<u8> {
    if @reads_as(saved) { @has_slots_of(old self, saved, excepted: []) }
  }

  claim every saved: List<u8> {
    if succeeds and @reads_as(saved) {
      if @page_count() <= min_pages { result is none } else { @stops_trim(saved, result) }
    }
  }

  var page_count = @page_count(), first_number = @counts.first_number, damage: DamagedPage? = none

  // Every read comes before the change, so that a failure removes nothing.
  while page_count > min_pages {
    // A new page would begin above every number that's been given out in the pages that go.
    invariant first_number >= @counts.first_number
    invariant every saved: List<u8> {
      if @reads_as(saved) {
        every position in page_count..@page_count() {
          @page_at(saved, position) is some(gone) and gone.next_number <= first_number
        }
      }
    }

    invariant every saved: List<u8> {
      if @reads_as(saved) {
        every position in page_count..@page_count() { @room_at(saved, position) == 8176 }
      }
    }

    next_number = @next_number_if_empty(page_count - 1) catch DamagedPage(found) {
      damage = found
      break
    }

    first_number = max(first_number, next_number else break)
    page_count -= 1
  }

  if page_count < @page_count() {
    @note(:trim(page_count, first_number))
    @drop_pages_from(page_count, first_number)
  }

  damage
}

fn HeapFile.next_number_if_empty(self, position: Size) -> RowNumber? {
  @with_page(position, found => if found.free() == page.capacity {
    found.next_number
  } else {
    none
  })
}

fn HeapFile.drop_pages_from(edit self, page_count: Size, first_number: RowNumber) {
  @changed.retain((position, _) => position < page_count)
  @counts.page_count = page_count
  @counts.first_number = first_number
}
