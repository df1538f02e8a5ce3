// The file of pages, and the log that protects it. Nothing here knows about the free-space map.
//
// A changed page stays in memory until the next checkpoint. Its first change logs the whole page,
// so recovery never has to read a page that a crash may have torn.
//
// A row that has moved is a guest in another page, and its home has a forward that leads straight
// there. Both sides of a move are changed with no commit between them. Guests are numbered by one
// count that the log keeps, so a forward whose guest was lost never comes to lead to another.
//
// A trim is logged like any other change, and the next checkpoint cuts the file. The pages that go
// take their row counters with them, so later pages begin counting where the highest left off.
//
// After an `io.Error`, drop the heap. Opening it again recovers every commit that succeeded.
import bytes { Bytes }
import io
import ./file_names
import ./log { Counts, WriteAheadLog }
import ./page { Contents, Free, Page, Row, RowNumber, Slot, page_size }
import ./row_id { RowId }

part proofs/heap

// A checkpoint is due once the log is this large with its next commit, or the changed pages are.
// Only tests ask for less than the most.
pub const max_backlog = 32 << 20
pub type Backlog = Int where page_size <= it <= max_backlog

// One entry of a commit. An image just past the last page adds a page to the file.
type Change =
  | image(position: Size, contents: [u8])
  | insert(position: Size, row: [u8])
  | delete(position: Size, number: Size)
  | insert_guest(position: Size, row: [u8])  // an older release's, under a row number
  | replace(position: Size, number: Size, slot: Slot)
  | trim(page_count: Size, first_number: RowNumber)
  | add_guest(position: Size, row: [u8])

Change is Bytes { is_saved = true }

pub data DamagedPage { position: Size }

pub DamagedPage is Shown {
  fn text(self) -> LogLine { "page {@position} is damaged" }
}

pub data ForeignLog {}

pub ForeignLog is Shown {
  fn text(self) -> LogLine { "the log doesn't match the heap file" }
}

pub type HeapFile {
  file: io.File?,  // only a reader goes without, if there's no space to make one
  log: WriteAheadLog,
  backlog: Backlog,
  counts: Counts,                    // as the next checkpoint would record them
  changed: Map<Size, Page> = Map(),  // the pages that are newer than the file's
  uncommitted: List<u8> = [],        // encoded changes
}
  // No page is lost, and an id that was given out never comes to name another row. A checkpoint
  // writes the file, an update changes a row and a trim removes empty pages, so they have claims of
  // their own. `replay` is only tested.
  claim every pub method except [checkpoint, update, trim] {
    @page_count() >= old @page_count() and every saved: List<u8> {
      if @reads_as(saved) {
        every position in 0..old @page_count() {
          if (old self).page_at(saved, position) is some(was) {
            @page_at(saved, position) is some(now) and page.keeps_ids(was, now)
          } else {
            @page_at(saved, position) is none
          }
        }
      }
    }
  }
  // A number that's used up stays so, even while its page is gone.
  claim every pub method except [checkpoint] {
    every saved: List<u8> {
      if @reads_as(saved) {
        every id: RowId {
          if (old self).is_used_up(saved, id) { @is_used_up(saved, id) }
        }
      }
    }
  }
  // So does a guest's.
  claim every pub method { @counts.next_guest >= old @counts.next_guest }

pub fn HeapFile.page_count(self) -> Size { @counts.page_count }

// The file that `reads_as` is about.
pub spec fn HeapFile.name(self) -> Str { @file?.name else "" }

// A proof can't know what's on the disk. So a claim about rows is about any bytes, `saved`, that
// all of the call's reads of the file agreed with. A function that makes one mustn't write the
// file.
pub spec fn HeapFile.reads_as(self, saved: [u8]) -> Bool { io.holds(@name(), saved) }

// The same, and no read failed.
pub spec fn HeapFile.reads_well_as(self, saved: [u8]) -> Bool {
  @reads_as(saved) and io.File.read_exact never failed
}

// What a page holds now. It's none if the page is damaged.
pub spec fn HeapFile.page_at(self, saved: [u8], position: Size) -> Contents? {
  if @changed.get(position) is some(changed) {
    changed.contents()
  } else {
    saved_page(saved, position)
  }
}

spec fn saved_page(saved: [u8], position: Size) -> Contents? {
  start = position * 8192
  if start + 8192 <= saved.size {
    page.stored_in(position, saved[start..start + 8192])
  } else {
    none
  }
}

// Whether a page can be looked at without reading the file.
pub spec fn HeapFile.is_in_memory(self, position: Size) -> Bool { @changed.has(position) }

// A page's true free space, worked out from its rows. A damaged page has none.
pub spec fn HeapFile.room_at(self, saved: [u8], position: Size) -> Int {
  if @page_at(saved, position) is some(found) { page.room_beside(found.rows) } else { 0 }
}

// What a page keeps under an id, if it can be read.
pub spec fn HeapFile.slot_at(self, saved: [u8], id: RowId) -> Slot? {
  if id.page >= @page_count() { return none }
  (try @page_at(saved, id.page)).slot(id.number)
}

// The slot that should have an id's bytes.
pub spec fn HeapFile.place_of(self, saved: [u8], id: RowId) -> RowId {
  if @slot_at(saved, id) is some(:forward(to)) { to } else { id }
}

// The row that an id names, if its pages can be read.
pub spec fn HeapFile.row_at(self, saved: [u8], id: RowId) -> [u8]? {
  match try @slot_at(saved, id) {
    :row(row) => row
    :forward(to) => if to.page != id.page and @slot_at(saved, to) is some(:guest(row)) {
      row
    } else {
      none
    }
    :guest(_) => none
  }
}

// Whether every id, but for the one that's excepted, names just what it did in `was`.
pub spec fn HeapFile.has_rows_of(self, was: HeapFile, saved: [u8], excepted: RowId?) -> Bool {
  every id: RowId {
    id == excepted or @row_at(saved, id) == was.row_at(saved, id)
  }
}

// Whether every slot, but for those that are excepted, holds just what it did in `was`.
pub spec fn HeapFile.has_slots_of(self, was: HeapFile, saved: [u8], excepted: [RowId]) -> Bool {
  every at: RowId {
    excepted.has(at) or @slot_at(saved, at) == was.slot_at(saved, at)
  }
}

// Whether no forward leads to a slot that a new guest could get, and no two lead to the same one.
// That's true of a table in which no row has moved, and each insert, update and delete keeps it so.
// A forward may have lost its guest.
pub spec fn HeapFile.has_sound_forwards(self, saved: [u8]) -> Bool {
  (every id: RowId {
    if @slot_at(saved, id) is some(:forward(to)) {
      to.number < @counts.next_guest
        or (to.page < @page_count()
          and (@page_at(saved, to.page) is none or @slot_at(saved, to) is some(:guest(_))))
    }
  })
    and every a: RowId {
      every b: RowId {
        if @slot_at(saved, a) is some(:forward(to)) and @slot_at(saved, b) == :forward(to) {
          a == b
        }
      }
    }
}

// Whether sound forwards are still sound, and every other id names just what it did in `was`. The
// latter doesn't depend on the forwards if this id's row is at home both before and after.
pub spec fn HeapFile.keeps_other_rows(self, was: HeapFile, saved: [u8], id: RowId) -> Bool {
  if was.has_sound_forwards(saved) {
    @has_sound_forwards(saved) and @has_rows_of(was, saved, excepted: id)
  } else {
    was.place_of(saved, id) != id
      or @place_of(saved, id) != id
      or @has_rows_of(was, saved, excepted: id)
  }
}

// The page that keeps an id's row from being read, if there is one.
pub spec fn HeapFile.damage_for(self, saved: [u8], id: RowId) -> Size? {
  if id.page < @page_count() and @page_at(saved, id.page) is none { return id.page }
  some(:forward(to)) = @slot_at(saved, id) else return none
  if to.page < @page_count() and @page_at(saved, to.page) is none { return to.page }
  if @row_at(saved, id) is none { id.page } else { none }
}

// A page's true free space, plus what one of its slots takes.
pub spec fn HeapFile.room_around(self, saved: [u8], at: RowId) -> Int {
  @room_at(saved, at.page) + if @slot_at(saved, at) is some(slot) { page.room_for(slot) } else { 0 }
}

// Whether that's where an id's row lies, with the room that it has there and at home.
pub spec fn HeapFile.is_location(self, saved: [u8], id: RowId, found: Location?) -> Bool {
  if found is some(location) {
    @row_at(saved, id) is not none
      and location.place == @place_of(saved, id)
      and location.room_in_place == @room_around(saved, location.place)
      and location.room_at_home == @room_around(saved, id)
      and (location.place == id or location.room_at_home >= 20)
  } else {
    @row_at(saved, id) is none
  }
}

// Whether an id names a row, whose bytes are in that slot.
pub spec fn HeapFile.lies_at(self, saved: [u8], id: RowId, place: RowId) -> Bool {
  @row_at(saved, id) is not none and @place_of(saved, id) == place
}

// Whether an id now names these bytes, in a slot that it had or in an unused one. If it has left a
// guest's slot, that's empty, and no other slot has changed.
pub spec fn HeapFile.has_updated(self, was: HeapFile, saved: [u8], id: RowId, row: [u8]) -> Bool {
  left = was.place_of(saved, id)
  place = @place_of(saved, id)
  @row_at(saved, id) == row
    and (place == id or place == left or @has_new_guest(was, saved, place))
    and (left == id or left == place or @slot_at(saved, left) is none)
    and @has_slots_of(was, saved, excepted: [id, left, place])
}

// Whether an id's slots are both empty, and no other slot has changed.
pub spec fn HeapFile.has_deleted(self, was: HeapFile, saved: [u8], id: RowId) -> Bool {
  left = was.place_of(saved, id)
  @slot_at(saved, id) is none
    and @slot_at(saved, left) is none
    and @has_slots_of(was, saved, excepted: [id, left])
}

// Whether that slot was empty, and its guest number has been given out since `was`, and not before.
pub spec fn HeapFile.has_new_guest(self, was: HeapFile, saved: [u8], at: RowId) -> Bool {
  was.slot_at(saved, at) is none and was.counts.next_guest <= at.number < @counts.next_guest
}

// Whether the last page isn't empty, and `damage` names it just if it's damaged.
pub spec fn HeapFile.stops_trim(self, saved: [u8], damage: DamagedPage?) -> Bool {
  position = Size.of(@page_count() - 1) else return false
  @room_at(saved, position) < 8176
    and damage?.position == if @page_at(saved, position) is none { position } else { none }
}

// Whether an id can no longer be given out. A damaged page gives out none.
pub spec fn HeapFile.is_used_up(self, saved: [u8], id: RowId) -> Bool {
  if id.page >= @page_count() { return id.number < @counts.first_number }
  if @page_at(saved, id.page) is some(found) { id.number < found.next_number } else { true }
}

// Whether the pages that were there are as readable as they were, and neither they nor the table
// have gone back on a number that was given out.
pub spec fn HeapFile.has_numbers_of(self, was: HeapFile, saved: [u8]) -> Bool {
  @counts.next_guest >= was.counts.next_guest and every position in 0..was.page_count() {
    if was.page_at(saved, position) is some(before) {
      @page_at(saved, position) is some(now) and now.next_number >= before.next_number
    } else {
      @page_at(saved, position) is none
    }
  }
}

pub fn create(folder: io.Folder) { _ = log.create(folder, log.new_table) }

// Opens the heap, and finishes what a crash left in its log. That drops any torn end.
pub fn recover(folder: io.Folder, logged: log.Loaded, backlog: Backlog = max_backlog) -> HeapFile {
  opened_log = log.open(folder, logged)
  saved_pages = opened_log.header.counts.page_count
  file = folder.open_to_write("heap", create: saved_pages == 0)

  var heap = replay_all(file, opened_log, logged.commits, backlog)
  if not logged.commits.is_empty() {
    // New blocks whose sync once failed may never be saved, unless they're cut off first.
    heap.open_file().resize(saved_pages * page_size)
    heap.checkpoint(folder)
  }

  heap
}

// The same, but if the files can't be written, as on a full disk, it warns and keeps the log's
// changes in memory. A commit or a checkpoint of those would fail.
pub fn recover_even_if_unwritable(folder: io.Folder, logged: log.Loaded) -> HeapFile {
  recover(folder, logged) catch io.Error(e) {
    // However far that got, it only touched pages that the log has in full, or has trimmed.
    needs_file = logged.header.counts.page_count > 0 or folder.exists("heap")
    file = if needs_file { folder.open("heap") } else { none }
    opened_log = log.open_to_read(folder, logged)
    heap = replay_all(file, opened_log, logged.commits, max_backlog)
    Log.line("rowroom: the table's files couldn't be brought up to date: {e}")
    heap
  }
}

// Only changes pages in memory.
fn replay_all(
  take file: io.File?,
  take opened_log: WriteAheadLog,
  commits: [List<u8>],
  backlog: Backlog,
) -> HeapFile {
  saved = opened_log.header.counts
  var heap = HeapFile { file, log: opened_log, backlog, counts: saved }
  for commit in commits { heap.replay(commit) }

  // The file may still have the pages that a trim in the log has removed.
  max_size = max(saved.page_count, heap.page_count()) * page_size
  if heap.file is some(found) and found.size() > max_size { fail ForeignLog {} }

  heap
}

fn HeapFile.open_file(self) -> read io.File {
  @file else panic("a heap with no file has all of its pages in memory, and is only read")
}

fn HeapFile.replay(edit self, commit: [u8]) {
  var at = 0
  while at < commit.size {
    match bytes.try_decode_at<Change>(commit, edit at) else fail log.Damaged {} {
      :image(position, contents) => {
        if position > @page_count() { fail log.Damaged {} }
        @changed[position] = page.decode(position, contents) else fail log.Damaged {}
        if position == @page_count() { @counts.page_count += 1 }
      }
      :insert(position, row) => @replay_insert(position, :row(row))
      :insert_guest(position, row) => @replay_insert(position, :guest(row))
      :add_guest(position, row) => {
        target = @changed.get(position) else fail log.Damaged {}
        if page.footprint(row) > target.free() { fail log.Damaged {} }
        _ = @place_guest(position, row)
      }
      :replace(position, number, slot) => {
        edit target = @changed.get(position) else fail log.Damaged {}
        room = target.room_to_replace(number) else fail log.Damaged {}
        if slot.footprint() > room or not page.may_hold(number, slot) { fail log.Damaged {} }
        target.replace(number, slot)
      }
      :delete(position, number) => {
        edit target = @changed.get(position) else fail log.Damaged {}
        if not target.delete(number) { fail log.Damaged {} }
      }
      :trim(page_count, first_number) => {
        if page_count >= @page_count() or first_number < @counts.first_number {
          fail log.Damaged {}
        }

        @drop_pages_from(page_count, first_number)
      }
    }
  }
}

fn HeapFile.replay_insert(edit self, position: Size, slot: Slot) {
  edit target = @changed.get(position) else fail log.Damaged {}
  if slot.footprint() > target.free() { fail log.Damaged {} }
  _ = target.insert(slot)
}

// Shows `look` the page as it is now, with changes that aren't committed yet.
pub fn HeapFile.with_page<T: Owned, E>(self, position: Size, look: fn(Page) -> T fails E) -> T {
  require position < @page_count()

  if @changed.get(position) is some(changed) { look(changed) } else { look(@read_saved(position)) }
}

fn HeapFile.read_saved(self, position: Size) -> Page {
  claim if fails io.Error(_) { io.File.read_exact failed _ }
  claim every saved: List<u8> {
    if @reads_as(saved) {
      fails io.Error
        or if saved_page(saved, position) is some(found) {
          succeeds and result.contents() == found
        } else {
          fails DamagedPage(damage) and damage.position == position
        }
    }
  }

  image = @open_file().read_exact(position * page_size, page_size)
    else fail DamagedPage { position }
  page.decode(position, image) else fail DamagedPage { position }
}

// A page's true free space.
pub fn HeapFile.free(self, position: Size) -> Free {
  claim if @is_in_memory(position) { succeeds }
  claim if fails io.Error(_) { io.File.read_exact failed _ }
  claim never uses files except [files.read]
  claim every saved: List<u8> {
    if @reads_as(saved) and not fails io.Error(_) {
      if @page_at(saved, position) is none {
        fails DamagedPage
      } else {
        succeeds and result == @room_at(saved, position)
      }
    }
  }

  @with_page(position, found => found.free())
}

pub fn HeapFile.get(self, id: RowId) -> List<u8>? {
  claim never uses files except [files.read]
  claim every saved: List<u8> {
    if @reads_as(saved) and not fails io.Error(_) {
      if @damage_for(saved, id) is some(position) {
        fails DamagedPage(damage) and damage.position == position
      } else {
        succeeds and result == @row_at(saved, id)
      }
    }
  }

  if id.page >= @page_count() { return none }
  @with_page(id.page, home => match try home.get(id.number) {
    :row(row) => copy row
    :forward(to) => @follow(id, to).row
    :guest(_) => none
  })
}

// A row that has moved, and the true free space of the page that it's in.
pub data Guest { row: List<u8>, free: Free }

// Reads the page that an id's forward leads to. A forward that leads nowhere counts as damage to
// the page that it's in.
pub fn HeapFile.follow(self, id: RowId, to: RowId) -> Guest {
  claim if succeeds { to.page < @page_count() and to.page != id.page }
  claim if fails io.Error(_) { io.File.read_exact failed _ }
  claim never uses files except [files.read]
  claim every saved: List<u8> {
    if @reads_as(saved) and not fails io.Error(_) {
      if to.page != id.page and @slot_at(saved, to) is some(:guest(row)) {
        succeeds and result.row == row and result.free == @room_at(saved, to.page)
      } else if to.page < @page_count() and @page_at(saved, to.page) is none {
        fails DamagedPage(damage) and damage.position == to.page
      } else {
        fails DamagedPage(damage) and damage.position == id.page
      }
    }
  }

  broken = DamagedPage { position: id.page }
  if to.page >= @page_count() or to.page == id.page { fail broken }

  @with_page(to.page, host => {
    some(:guest(row)) = host.get(to.number) else fail broken
    Guest { row, free: host.free() }
  })
}

// Where a row's bytes lie. Each room is a page's free space, plus what the row takes of that page.
pub data Location { place: RowId, room_in_place: Int, room_at_home: Int }

// Returns none if there's no such row.
pub fn HeapFile.locate(self, id: RowId) -> Location? {
  claim if succeeds and result is some(found) {
    id.page < @page_count() and found.place.page < @page_count()
  }

  claim if fails io.Error(_) { io.File.read_exact failed _ }
  claim never uses files except [files.read]
  claim every saved: List<u8> {
    if @reads_as(saved) and not fails io.Error(_) {
      if @damage_for(saved, id) is some(position) {
        fails DamagedPage(damage) and damage.position == position
      } else {
        succeeds and @is_location(saved, id, result)
      }
    }
  }

  if id.page >= @page_count() { return none }
  @with_page(id.page, home => @locate_from(home, id))
}

fn HeapFile.locate_from(self, home: Page, id: RowId) -> Location? {
  slot = try home.get(id.number)
  room_at_home = home.free() + slot.footprint()
  match slot {
    :row(_) => Location { place: id, room_in_place: room_at_home, room_at_home }
    :forward(to) => {
      guest = @follow(id, to)
      Location { place: to, room_in_place: guest.free + page.footprint(guest.row), room_at_home }
    }
    :guest(_) => none
  }
}

// Grows the file by an empty page.
pub fn HeapFile.add_page(edit self) {
  claim @page_count() == old @page_count() + 1 and @counts.first_number == old @counts.first_number
  claim @name() == old @name()
  claim every saved: List<u8> {
    @page_at(saved, old @page_count()) == Contents { rows: [], next_number: @counts.first_number }
      and every other in 0..old @page_count() {
        @page_at(saved, other) == (old self).page_at(saved, other)
      }
  }

  claim every saved: List<u8> { @has_slots_of(old self, saved, excepted: []) }
  claim every saved: List<u8> { @has_rows_of(old self, saved, excepted: none) }

  @start_changing(@page_count(), Page.empty(@counts.first_number))
  @counts.page_count += 1
}

// The page must have room for the row.
pub fn HeapFile.insert(edit self, position: Size, row: [u8]) -> RowId {
  require position < @page_count()
  claim @page_count() == old @page_count()
  claim if succeeds { result.page == position and @is_in_memory(position) }

  // The row goes after the page's other rows, with the next number, and nothing else changes.
  claim never uses files except [files.read]
  claim @name() == old @name()
  claim if fails { identical(self, old self) }
  claim if fails io.Error(_) { io.File.read_exact failed _ }
  claim every saved: List<u8> {
    every other in 0..@page_count() {
      other == position or @page_at(saved, other) == (old self).page_at(saved, other)
    }
  }

  claim every saved: List<u8> {
    if @reads_as(saved) and not fails io.Error(_) {
      if (old self).page_at(saved, position) is some(was) {
        succeeds
          and result.number == was.next_number
          and @page_at(saved, position) == Contents {
            rows: was.rows + [Row { number: result.number, slot: :row(row) }],
            next_number: was.next_number + 1,
          }
      } else {
        fails DamagedPage
      }
    }
  }

  claim every saved: List<u8> {
    if succeeds and @reads_as(saved) {
      (old self).row_at(saved, result) is none
        and @row_at(saved, result) == row
        and @has_rows_of(old self, saved, excepted: result)
    }
  }

  claim every saved: List<u8> {
    if succeeds and @reads_as(saved) and (old self).has_sound_forwards(saved) {
      @has_sound_forwards(saved)
    }
  }

  @hold(position)
  number = @changed[position].insert(:row(row))
  @note(:insert(position, row))
  RowId { page: position, number }
}

// Gives a row new bytes in the page at `position`, which must have room for them. `place` is where
// `locate` found the old ones. If the row leaves home, that must have room for a forward.
pub fn HeapFile.update(edit self, id: RowId, place: RowId, position: Size, row: [u8]) {
  require id.page < @page_count(), place.page < @page_count(), position < @page_count()
  claim @page_count() == old @page_count() and @name() == old @name()
  claim never uses files except [files.read]
  claim if fails io.Error(_) { io.File.read_exact failed _ }
  claim if succeeds {
    @is_in_memory(position)
      and @is_in_memory(place.page)
      and (position == place.page or @is_in_memory(id.page))
  }

  claim every saved: List<u8> {
    if @reads_as(saved) { @has_numbers_of(old self, saved) }
  }

  claim every saved: List<u8> {
    if @reads_as(saved) {
      every other: Size {
        other == position
          or other == place.page
          or (other == id.page and position != place.page)
          or @page_at(saved, other) == (old self).page_at(saved, other)
      }
    }
  }

  claim every saved: List<u8> {
    if fails and @reads_as(saved) { @has_slots_of(old self, saved, excepted: []) }
  }

  claim every saved: List<u8> {
    if @reads_as(saved) and fails DamagedPage(_) {
      (old self).page_at(saved, id.page) is none
        or (old self).page_at(saved, place.page) is none
        or (old self).page_at(saved, position) is none
    }
  }

  // The new bytes are in that page, and the old ones are nowhere.
  claim every saved: List<u8> {
    if succeeds and @reads_as(saved) and (old self).lies_at(saved, id, place) {
      @has_updated(old self, saved, id, row) and @place_of(saved, id).page == position
    }
  }

  claim every saved: List<u8> {
    if succeeds and @reads_as(saved) and (old self).lies_at(saved, id, place) {
      @keeps_other_rows(old self, saved, id)
    }
  } by {
    if succeeds and @reads_as(saved) and (old self).lies_at(saved, id, place) {
      updated_alone(old self, self, saved, id, row)
    }
  }

  // Every read comes before the first change, so that a failure can't leave half of a move.
  @hold(place.page)
  if position == place.page {
    @replace(place, if place == id { :row(row) } else { :guest(row) })
    return
  }

  @hold(id.page)
  @hold(position)
  spec held = self
  prove every saved: List<u8> {
    if @reads_as(saved) { @has_slots_of(old self, saved, excepted: []) }
  }

  slot: Slot = if position == id.page { :row(row) } else { :forward(@add_guest(position, row)) }
  @replace(id, slot)
  if place != id { @remove(place) }
  prove every saved: List<u8> {
    if held.lies_at(saved, id, place) {
      @has_updated(held, saved, id, row) and @place_of(saved, id).page == position
    }
  }
}

// Returns where the row's bytes lay, or none if there's no such row.
pub fn HeapFile.delete(edit self, id: RowId) -> RowId? {
  claim @page_count() == old @page_count()

  // The row goes, its number stays used, and nothing else changes.
  claim never uses files except [files.read]
  claim @name() == old @name()
  claim if fails or result is none { identical(self, old self) }
  claim if succeeds and result is some(place) {
    id.page < @page_count() and place.page < @page_count()
  }

  claim every saved: List<u8> {
    every other in 0..@page_count() {
      other == id.page
        or (succeeds and other == result?.page)
        or @page_at(saved, other) == (old self).page_at(saved, other)
    }
  }

  claim if succeeds and result is some(place) {
    @is_in_memory(id.page) and @is_in_memory(place.page)
  }

  claim every saved: List<u8> {
    if @reads_as(saved) and not fails io.Error(_) {
      if (old self).damage_for(saved, id) is some(position) {
        fails DamagedPage(damage) and damage.position == position
      } else {
        succeeds and (result is none) == ((old self).row_at(saved, id) is none)
      }
    }
  }

  claim every saved: List<u8> {
    if succeeds and @reads_as(saved) and result is not none {
      (old self).page_at(saved, id.page) is some(was)
        and @page_at(saved, id.page)
          == Contents { ..was, rows: was.rows.filter(row => row.number != id.number) }
    }
  }

  claim every saved: List<u8> {
    if succeeds and @reads_as(saved) and result is some(place) {
      (old self).lies_at(saved, id, place) and @has_deleted(old self, saved, id)
    }
  }

  claim every saved: List<u8> {
    if succeeds and @reads_as(saved) and result is not none {
      @keeps_other_rows(old self, saved, id)
    }
  } by {
    if succeeds and @reads_as(saved) and result is not none {
      deleted_alone(old self, self, saved, id)
    }
  }

  if id.page >= @page_count() { return none }
  if edit @changed.get(id.page) is some(home) and home.delete_row(id.number) {
    @note(:delete(id.page, id.number))
    return id
  }

  saved_home = if @changed.has(id.page) { none } else { @read_saved(id.page) }
  found = if saved_home is some(home) { @locate_from(home, id) } else { @locate(id) }
  place = (try found).place
  prove every saved: List<u8> {
    if @reads_as(saved) { @lies_at(saved, id, place) }
  }

  if place != id {
    @hold(place.page)
    @remove(place)
  }

  if take saved_home is some(home) { @start_changing(id.page, home) }
  prove every saved: List<u8> {
    if @reads_as(saved) { @has_numbers_of(old self, saved) }
  }

  @remove(id)
  prove every saved: List<u8> {
    if @reads_as(saved) { @has_numbers_of(old self, saved) }
  }

  prove every saved: List<u8> {
    if @reads_as(saved) { @has_deleted(old self, saved, id) }
  }

  place
}

// Removes the empty pages at the end, but for the first `min_pages`. Returns the damage that
// stopped it, if any did.
pub fn HeapFile.trim(edit self, min_pages: Size) -> DamagedPage? fails io.Error {
  claim min(min_pages, old @page_count()) <= @page_count() <= old @page_count()
  claim never uses files except [files.read]
  claim @name() == old @name()
  claim if fails { identical(self, old self) and io.File.read_exact failed _ }
  claim if succeeds and @page_count() == old @page_count() { identical(self, old self) }
  claim every saved: List<u8> {
    every position in 0..@page_count() {
      @page_at(saved, position) == (old self).page_at(saved, position)
    }
  }

  claim every saved: List<u8> {
    if @reads_as(saved) {
      every position in @page_count()..old @page_count() {
        (old self).room_at(saved, position) == 8176
      }
    }
  }

  claim every saved: List<u8> {
    if @reads_as(saved) { @has_slots_of(old self, saved, excepted: []) }
  }

  claim every saved: List<u8> {
    if succeeds and @reads_as(saved) {
      if @page_count() <= min_pages { result is none } else { @stops_trim(saved, result) }
    }
  }

  var page_count = @page_count(), first_number = @counts.first_number, damage: DamagedPage? = none

  // Every read comes before the change, so that a failure removes nothing.
  while page_count > min_pages {
    // A new page would begin above every number that's been given out in the pages that go.
    invariant first_number >= @counts.first_number
    invariant every saved: List<u8> {
      if @reads_as(saved) {
        every position in page_count..@page_count() {
          @page_at(saved, position) is some(gone) and gone.next_number <= first_number
        }
      }
    }

    invariant every saved: List<u8> {
      if @reads_as(saved) {
        every position in page_count..@page_count() { @room_at(saved, position) == 8176 }
      }
    }

    next_number = @next_number_if_empty(page_count - 1) catch DamagedPage(found) {
      damage = found
      break
    }

    first_number = max(first_number, next_number else break)
    page_count -= 1
  }

  if page_count < @page_count() {
    @note(:trim(page_count, first_number))
    @drop_pages_from(page_count, first_number)
  }

  damage
}

fn HeapFile.next_number_if_empty(self, position: Size) -> RowNumber? {
  @with_page(position, found => if found.free() == page.capacity {
    found.next_number
  } else {
    none
  })
}

fn HeapFile.drop_pages_from(edit self, page_count: Size, first_number: RowNumber) {
  @changed.retain((position, _) => position < page_count)
  @counts.page_count = page_count
  @counts.first_number = first_number
}

// Brings a page into memory, where a change to it can't fail.
fn HeapFile.hold(edit self, position: Size) {
  claim @page_count() == old @page_count() and @name() == old @name()
  claim if fails { identical(self, old self) }
  claim if fails io.Error(_) { io.File.read_exact failed _ }
  claim every other: Size {
    @is_in_memory(other) == ((old self).is_in_memory(other) or (succeeds and other == position))
  }

  claim every saved: List<u8> {
    every other: Size {
      (other == position and not @reads_as(saved))
        or @page_at(saved, other) == (old self).page_at(saved, other)
    }
  }

  claim every saved: List<u8> {
    if @reads_as(saved) { @has_slots_of(old self, saved, excepted: []) }
  }

  claim every saved: List<u8> {
    if @reads_as(saved) and not fails io.Error(_) {
      if (old self).page_at(saved, position) is none {
        fails DamagedPage(damage) and damage.position == position
      } else {
        succeeds
      }
    }
  }

  if not @changed.has(position) { @start_changing(position, @read_saved(position)) }
}

// This and the next two change a page that's held.
fn HeapFile.add_guest(edit self, position: Size, row: [u8]) -> RowId {
  require position < @page_count()
  claim result.page == position and @only_sets(old self, result, :guest(row))
  claim every saved: List<u8> { @has_new_guest(old self, saved, result) }

  @note(:add_guest(position, row))
  @place_guest(position, row)
}

fn HeapFile.replace(edit self, at: RowId, slot: Slot) {
  require at.page < @page_count()
  claim @only_sets(old self, at, slot)

  @changed[at.page].replace(at.number, slot)
  @note(:replace(at.page, at.number, slot))
}

fn HeapFile.remove(edit self, at: RowId) {
  claim @only_sets(old self, at, none)
  claim every saved: List<u8> {
    (old self).page_at(saved, at.page) is some(was)
      and @page_at(saved, at.page)
        == Contents { ..was, rows: was.rows.filter(row => row.number != at.number) }
  }

  if not @changed[at.page].delete(at.number) { panic("only a slot that's there is removed") }
  @note(:delete(at.page, at.number))
}

fn HeapFile.place_guest(edit self, position: Size, row: [u8]) -> RowId {
  number = @changed[position].add_guest(@counts.next_guest, row)
  @counts.next_guest = number + 1
  RowId { page: position, number }
}

fn HeapFile.start_changing(edit self, position: Size, take current: Page) {
  @note(:image(position, current.encode(position)))
  @changed[position] = current
}

fn HeapFile.note(edit self, change: Change) { bytes.encode_to(change, edit @uncommitted) }

// Makes every change so far durable. A crash keeps all of a commit or none of it.
pub fn HeapFile.commit(edit self, folder: io.Folder) {
  claim @page_count() == old @page_count()
  claim if succeeds and not (old @uncommitted).is_empty() { WriteAheadLog.append returned _ }

  if @uncommitted.is_empty() { return }
  @log.append(folder, @uncommitted)
  @uncommitted.clear()
}

pub fn HeapFile.is_checkpoint_due(self) -> Bool {
  @log.size + @uncommitted.size >= @backlog or @changed.size >= @backlog / page_size
}

// Whether the log, with what's yet to be committed, is under 32 MiB, and so are the pages in
// memory.
pub spec fn HeapFile.has_small_backlog(self) -> Bool {
  @log.size + @uncommitted.size < 32 << 20 and @changed.size * 8192 < 32 << 20
}

// Commits, cuts any trimmed pages off the file, moves the changed ones into it and empties the log.
pub fn HeapFile.checkpoint(edit self, folder: io.Folder) {
  claim @counts == old @counts
  claim before HeapFile.write_page(_, _) { HeapFile.commit returned _ }
  claim if succeeds {
    @log.is_empty() and @uncommitted.is_empty() and @changed.is_empty()
  }

  // Neither the log nor memory lets go of a page until it has been written and synced.
  claim before WriteAheadLog.reset(_, _, counts) {
    counts == old @counts
      and (every position, _ in old @changed { HeapFile.write_page(_, position) returned _ })
      and after HeapFile.write_page(_, _) returned _ {
        any io.File.sync(synced) returned _ { synced.name == old @name() }
      }
  }

  // The file is only cut once the trim is committed, and just after the last page that's left. The
  // log keeps the trim until that cut has been synced.
  claim before io.File.resize(file, size) {
    HeapFile.commit returned _ and file.name == old @name() and size == old @page_count() * 8192
  }

  claim before WriteAheadLog.reset(_, _, _) {
    (old @page_count() >= old @log.header.counts.page_count or io.File.resize returned _)
      and after io.File.resize(_, _) returned _ {
        any io.File.sync(synced) returned _ { synced.name == old @name() }
      }
  }

  // The log is only emptied if the file that took the pages was still the table's afterwards.
  claim before WriteAheadLog.reset(_, _, _) {
    after HeapFile.write_page(_, _) returned _ {
      any file_names.check_leads_to(_, name, file) returned _ {
        name == "heap" and file.name == old @name()
      }
    }
  }

  claim before HeapFile.write_page(heap, _) { identical(heap.changed, old @changed) }
  claim identical(@changed, old @changed) or WriteAheadLog.reset returned _

  @commit(folder)
  if @changed.is_empty() and @log.is_empty() { return }

  if @page_count() < @log.header.counts.page_count {
    @open_file().resize(@page_count() * page_size)
  }

  positions = @changed.keys().sorted()
  for done, position in positions {
    invariant every earlier in positions[..done] { HeapFile.write_page(_, earlier) returned _ }

    @write_page(position)
  }

  @open_file().sync()
  file_names.check_leads_to(folder, "heap", @open_file())
  @log.reset(folder, @counts)
  @changed.clear()
}

fn HeapFile.write_page(self, position: Size) {
  require @changed.has(position)

  // It writes that page's place in the file and no other, with bytes that read back as the page.
  claim before io.File.write_at(file, at, image) {
    file.name == @name()
      and at == position * 8192
      and image.size == 8192
      and page.stored_in(position, image) == @changed[position].contents()
  }

  claim if succeeds { io.File.write_at returned _ }

  var image = @changed[position].encode(position)
  image.grow_to(page_size, 0)
  @open_file().write_at(position * page_size, image)
}
