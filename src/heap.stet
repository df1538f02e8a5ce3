// The file of pages, and the log that protects it. Nothing here knows about the free-space map.
//
// A changed page stays in memory until the next checkpoint. Its first change logs the whole page,
// so recovery never has to read a page that a crash may have torn.
//
// A row that has moved is a guest in another page, and its home has a forward that leads straight
// there. Both sides of a move are changed with no commit between them. Guests are numbered by one
// count that the log keeps, so a forward whose guest was lost never comes to lead to another.
//
// A trim is logged like any other change, and the next checkpoint cuts the file. The pages that go
// take their row counters with them, so later pages begin counting where the highest left off.
//
// After an `io.Error`, drop the heap. Opening it again recovers every commit that succeeded.
//
// This file has the types, and reads pages and rows. The parts in heap/ do the rest.
import bytes { Bytes }
import io
import ./file_names
import ./log { Counts, WriteAheadLog }
import ./page { Contents, Free, Page, Row, RowNumber, Slot, page_size }
import ./row_id { RowId }

part heap/recovery, heap/resize, heap/rows, heap/saving, heap/spec, proofs/heap

// A checkpoint is due once the log is this large with its next commit, or the changed pages are.
// Only tests ask for less than the most.
pub const max_backlog = 32 << 20
pub type Backlog = Int where page_size <= it <= max_backlog

// One entry of a commit. An image just past the last page adds a page to the file.
type Change =
  | image(position: Size, contents: [u8])
  | insert(position: Size, row: [u8])
  | delete(position: Size, number: Size)
  | legacy_guest(position: Size, row: [u8])  // only in older logs, whose guests have row numbers
  | replace(position: Size, number: Size, slot: Slot)
  | trim(page_count: Size, first_number: RowNumber)
  | add_guest(position: Size, row: [u8])

Change is Bytes {
  is_saved = true
  legacy_guest as "insert_guest"
}

pub data DamagedPage { position: Size }

pub DamagedPage is Shown {
  fn text(self) -> LogLine { "page {@position} is damaged" }
}

pub data ForeignLog {}

pub ForeignLog is Shown {
  fn text(self) -> LogLine { "the log doesn't match the heap file" }
}

pub type HeapFile {
  file: io.File?,  // only a reader goes without, if there's no space to make one
  log: WriteAheadLog,
  backlog: Backlog,
  counts: Counts,                    // as the next checkpoint would record them
  changed: Map<Size, Page> = Map(),  // the pages that are newer than the file's
  uncommitted: List<u8> = [],        // encoded changes
}
  // No page is lost, and an id that was given out never comes to name another row. A checkpoint
  // writes the file, an update changes a row and a trim removes empty pages, so they have claims of
  // their own. `replay` is only tested.
  claim every pub method except [checkpoint, update, trim] {
    @page_count() >= old @page_count() and every saved: List<u8> {
      if @reads_as(saved) {
        every position in 0..old @page_count() {
          if (old self).page_at(saved, position) is some(was) {
            @page_at(saved, position) is some(now) and page.keeps_ids(was, now)
          } else {
            @page_at(saved, position) is none
          }
        }
      }
    }
  }
  // A number that's used up stays so, even while its page is gone.
  claim every pub method except [checkpoint] {
    every saved: List<u8> {
      if @reads_as(saved) {
        every id: RowId {
          if (old self).is_used_up(saved, id) { @is_used_up(saved, id) }
        }
      }
    }
  }
  // So does a guest's.
  claim every pub method { @counts.next_guest >= old @counts.next_guest }

pub fn HeapFile.page_count(self) -> Size { @counts.page_count }

pub fn create(folder: io.Folder) { _ = log.create(folder, log.new_table) }

// The heap file, for code that reads a saved page or writes one.
fn HeapFile.required_file(self) -> read io.File {
  @file else panic("a heap with no file has all of its pages in memory, and is only read")
}

// Shows `look` the page as it is now, with changes that aren't committed yet.
pub fn HeapFile.with_page<T: Owned, E>(self, position: Size, look: fn(Page) -> T fails E) -> T {
  require position < @page_count()

  if @changed.get(position) is some(changed) { look(changed) } else { look(@read_saved(position)) }
}

fn HeapFile.read_saved(self, position: Size) -> Page {
  claim if fails io.Error(_) { io.File.read_exact failed _ }
  claim every saved: List<u8> {
    if @reads_as(saved) {
      fails io.Error
        or if saved_page(saved, position) is some(found) {
          succeeds and result.contents() == found
        } else {
          fails DamagedPage(damage) and damage.position == position
        }
    }
  }

  image = @required_file().read_exact(position * page_size, page_size)
    else fail DamagedPage { position }
  page.decode(position, image) else fail DamagedPage { position }
}

// A page's true free space.
pub fn HeapFile.free(self, position: Size) -> Free {
  claim if @is_in_memory(position) { succeeds }
  claim if fails io.Error(_) { io.File.read_exact failed _ }
  claim never uses files except [files.read]
  claim every saved: List<u8> {
    if @reads_as(saved) and not fails io.Error(_) {
      if @page_at(saved, position) is none {
        fails DamagedPage
      } else {
        succeeds and result == @room_at(saved, position)
      }
    }
  }

  @with_page(position, found => found.free())
}

pub fn HeapFile.get(self, id: RowId) -> List<u8>? {
  claim never uses files except [files.read]
  claim every saved: List<u8> {
    if @reads_as(saved) and not fails io.Error(_) {
      if @damage_for(saved, id) is some(position) {
        fails DamagedPage(damage) and damage.position == position
      } else {
        succeeds and result == @row_at(saved, id)
      }
    }
  }

  if id.page >= @page_count() { return none }
  @with_page(id.page, home => match try home.get(id.number) {
    :row(row) => copy row
    :forward(to) => @follow(id, to).row
    :guest(_) => none
  })
}

// A row that has moved, and the true free space of the page that it's in.
pub data Guest { row: List<u8>, free: Free }

// Reads the page that an id's forward leads to. A forward that leads nowhere counts as damage to
// the page that it's in.
pub fn HeapFile.follow(self, id: RowId, to: RowId) -> Guest {
  claim if succeeds { to.page < @page_count() and to.page != id.page }
  claim if fails io.Error(_) { io.File.read_exact failed _ }
  claim never uses files except [files.read]
  claim every saved: List<u8> {
    if @reads_as(saved) and not fails io.Error(_) {
      if to.page != id.page and @slot_at(saved, to) is some(:guest(row)) {
        succeeds and result.row == row and result.free == @room_at(saved, to.page)
      } else if to.page < @page_count() and @page_at(saved, to.page) is none {
        fails DamagedPage(damage) and damage.position == to.page
      } else {
        fails DamagedPage(damage) and damage.position == id.page
      }
    }
  }

  broken = DamagedPage { position: id.page }
  if to.page >= @page_count() or to.page == id.page { fail broken }

  @with_page(to.page, host => {
    some(:guest(row)) = host.get(to.number) else fail broken
    Guest { row, free: host.free() }
  })
}

// Where a row's bytes lie. Each room is a page's free space, plus what the row takes of that page.
pub data Location { place: RowId, room_in_place: Int, room_at_home: Int }

// Returns none if there's no such row.
pub fn HeapFile.locate(self, id: RowId) -> Location? {
  claim if succeeds and result is some(found) {
    id.page < @page_count() and found.place.page < @page_count()
  }

  claim if fails io.Error(_) { io.File.read_exact failed _ }
  claim never uses files except [files.read]
  claim every saved: List<u8> {
    if @reads_as(saved) and not fails io.Error(_) {
      if @damage_for(saved, id) is some(position) {
        fails DamagedPage(damage) and damage.position == position
      } else {
        succeeds and @is_location(saved, id, result)
      }
    }
  }

  if id.page >= @page_count() { return none }
  @with_page(id.page, home => @locate_from(home, id))
}

fn HeapFile.locate_from(self, home: Page, id: RowId) -> Location? {
  slot = try home.get(id.number)
  room_at_home = home.free() + slot.footprint()
  match slot {
    :row(_) => Location { place: id, room_in_place: room_at_home, room_at_home }
    :forward(to) => {
      guest = @follow(id, to)
      Location { place: to, room_in_place: guest.free + page.footprint(guest.row), room_at_home }
    }
    :guest(_) => none
  }
}
