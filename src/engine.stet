// A table: the heap file, and the map that steers inserts into it. The map only proposes a page.
// Whether a row fits is always decided by the page itself.
//
// Changes are durable after `commit`. After an `io.Error`, drop the engine and open it again.
import io
import ./free_map { FreeMap, Room }
import ./heap { Backlog, DamagedPage, HeapFile, Location }
import ./map_file { MapFile }
import ./page { Free, Page }
import ./row_id { RowId }
import ./table_folder { LockedTable }

// The largest entry has to cover the largest row, or no page would ever be reused for one.
pub const max_row_size = 255 * free_map.step - page.row_overhead

pub data RowTooLarge {}

// A row has to leave a home that has no room for its forward.
pub data NoRoomToMove { id: RowId }

// Writers are numbered from 0.
pub type Engine {
  folder: io.Folder,  // the table's, wherever it has been moved to
  _lock: io.Lock,
  pub readonly heap: HeapFile,
  pub readonly map: FreeMap,
  map_file: MapFile,
  pub readonly claims: List<Size?>,  // the page that each writer is filling
}
  claim @map.entries.size == @heap.page_count()
  // A page is hidden from searches exactly while a writer has it.
  claim every held in @claims {
    if held is some(position) { position < @map.entries.size }
  }
  claim every position in 0..@map.entries.size {
    @map.is_claimed[position] == @claims.has(position)
  }
  // No two writers have the same page.
  claim every a in 0..@claims.size {
    every b in 0..@claims.size { a == b or @claims[a] is none or @claims[a] != @claims[b] }
  }

// Whether an entry is its page's true free space, rounded down to the step.
spec fn Engine.is_entry_right(self, saved: [u8], position: Size) -> Bool {
  position < @map.entries.size and @map.entries[position] == @heap.room_at(saved, position) / 32
}

// Whether each entry is as it was, or has been put right.
spec fn Engine.only_corrects(self, was: [u8], saved: [u8]) -> Bool {
  every position in 0..@map.entries.size {
    was.get(position) == @map.entries[position] or @is_entry_right(saved, position)
  }
}

// Whether the entries that have changed are all for pages that lack this much room.
spec fn Engine.hides_no_room(self, was: [u8], saved: [u8], needed: Int) -> Bool {
  every position, entry in was {
    @map.entries.get(position) == entry or @heap.room_at(saved, position) < needed
  }
}

// The first of a row's own pages that can take `size` new bytes for it from this writer.
spec fn Engine.own_page_for(self, saved: [u8], writer: Size, id: RowId, size: Int) -> Size? {
  place = @heap.place_of(saved, id)
  is_home_open = place == id or not @claims.has(id.page) or @claims.get(writer) == some(id.page)
  if is_home_open and @heap.room_around(saved, id) >= size + 8 { return id.page }
  if @heap.room_around(saved, place) >= size + 8 { place.page } else { none }
}

// Finishes what a crash left in the log, and loads the map.
pub fn open_to_write(
  take locked: LockedTable,
  writer_count: Size,
  backlog: Backlog = heap.max_backlog,
) -> Engine {
  claim if succeeds { result.claims.size == writer_count }

  recovered = heap.recover(locked.folder, locked.logged, backlog)
  Engine.new(locked, recovered, writer_count)
}

// The same, even on a full disk. It has no writers, and may be unable to make a checkpoint.
pub fn open_to_read(take locked: LockedTable) -> Engine {
  recovered = heap.recover_even_if_unwritable(locked.folder, locked.logged)
  Engine.new(locked, recovered, writer_count: 0)
}

fn Engine.new(take locked: LockedTable, take recovered: HeapFile, writer_count: Size) -> Engine {
  LockedTable { folder, lock, .. } = take locked
  saved_map = map_file.load(folder, recovered.page_count())
  Engine {
    folder,
    _lock: lock,
    map: FreeMap.of(saved_map.entries(recovered.page_count())),
    heap: recovered,
    map_file: saved_map,
    claims: List<Size?>.filled(writer_count, none),
  }
}

// Puts a row in the writer's page, or else in one that it claims.
pub fn Engine.insert(edit self, writer: Size, row: [u8]) -> RowId {
  require writer < @claims.size
  claim if row.size > 8152 { fails RowTooLarge } else { never fails RowTooLarge }

  // Whatever the map says, the row only goes to a new page, or one just seen to have the room.
  claim before HeapFile.insert(_, chosen, _) {
    chosen == old @heap.page_count()
      or (last HeapFile.free(_, seen) returned free and seen == chosen and free >= row.size + 8)
  }

  // So a page that it passes over never fails it, even if the disk can't read that page.
  claim if row.size <= 8152 and HeapFile.insert never failed { succeeds }

  // On a disk that works, no map at all can fail it, or have it try to overfill a page.
  claim never uses files except [files.read]
  claim every saved: List<u8> {
    if row.size <= 8152 and @heap.reads_well_as(saved) { succeeds }
  }

  claim before Page.insert(target, _) {
    every saved: List<u8> {
      if (old @heap).reads_as(saved) { page.room_beside(target.rows()) >= row.size + 8 }
    }
  }

  // The row gets an id that named no row, and every other id names just what it did before.
  claim every saved: List<u8> {
    if succeeds and @heap.reads_as(saved) {
      (old @heap).row_at(saved, result) is none
        and @heap.row_at(saved, result) == row
        and @heap.has_rows_of(old @heap, saved, excepted: result)
    }
  }

  // That id had never been given out, even by a page that has since been trimmed.
  claim every saved: List<u8> {
    if succeeds and @heap.reads_as(saved) {
      not (old @heap).is_used_up(saved, result) and @heap.is_used_up(saved, result)
    }
  }

  claim every saved: List<u8> {
    if fails { @heap.has_rows_of(old @heap, saved, excepted: none) }
  }

  claim every saved: List<u8> {
    if @heap.reads_as(saved) and (old @heap).has_sound_forwards(saved) {
      @heap.has_sound_forwards(saved)
    }
  }

  // An entry is only ever set from its own page, so room can't be hidden to justify growing.
  claim before FreeMap.record(_, position, recorded) {
    (last HeapFile.free(_, seen) returned free and seen == position and recorded == free)
      or (recorded == 0 and HeapFile.free(_, position) failed _)
  }

  // The file grows by one page at most, and only if every page that shows room is another writer's.
  claim @heap.page_count() <= old @heap.page_count() + 1
  claim if succeeds and @heap.page_count() > old @heap.page_count() {
    every other in 0..old @heap.page_count() {
      Int(@map.entries[other]) * 32 < row.size + 8 or @claims.has(other)
    } and @claims[writer] == old @heap.page_count()
  }

  // By the rows themselves: it never grows past an unclaimed page that shows the room and has it.
  claim every saved: List<u8> {
    if succeeds and @heap.reads_well_as(saved) and @heap.page_count() > old @heap.page_count() {
      every other in 0..old @heap.page_count() {
        Int((old @map.entries)[other]) * 32 < row.size + 8
          or (old @heap).room_at(saved, other) < row.size + 8
          or @claims.has(other)
      }
    }
  }

  // It leaves its own page's entry right, and makes no entry wrong.
  claim every saved: List<u8> {
    if succeeds and @heap.reads_well_as(saved) {
      @is_entry_right(saved, result.page) and @only_corrects(old @map.entries, saved)
    }
  }

  // The row is in this writer's page, and the others keep theirs.
  claim if succeeds { @claims[writer] == result.page }
  claim @claims.size == old @claims.size
  claim every other in 0..@claims.size { other == writer or @claims[other] == (old @claims)[other] }

  needed = Room.of(page.footprint(row)) else fail RowTooLarge {}
  position = @claim_room(writer, needed)
  id = @heap.insert(position, row)
  @set_entry(position)
  id
}

// Gives a row new bytes, under the same id. Returns false if there's no such row.
pub fn Engine.update(edit self, writer: Size, id: RowId, row: [u8]) -> Bool {
  require writer < @claims.size
  claim if row.size > 8152 { fails RowTooLarge } else { never fails RowTooLarge }
  claim never uses files except [files.read]

  // The id then names the new bytes, the old ones take no room, and no other id is affected.
  claim every saved: List<u8> {
    if succeeds and @heap.reads_as(saved) { result == ((old @heap).row_at(saved, id) is not none) }
  }

  claim every saved: List<u8> {
    if succeeds and result and @heap.reads_as(saved) {
      @heap.has_updated(old @heap, saved, id, row) and @heap.keeps_other_rows(old @heap, saved, id)
    }
  }

  claim every saved: List<u8> {
    if fails and @heap.reads_as(saved) { @heap.has_slots_of(old @heap, saved, excepted: []) }
  }

  claim if fails RowTooLarge(_) or fails NoRoomToMove(_) or (succeeds and not result) {
    identical(self, old self)
  }

  // On a disk that works, whether it's refused depends on the row's own pages, and not on the map.
  claim every saved: List<u8> {
    if row.size <= 8152 and @heap.reads_well_as(saved) {
      if (old @heap).damage_for(saved, id) is not none {
        fails DamagedPage and identical(self, old self)
      } else if (old @heap).slot_at(saved, id) is some(:row(was))
          and was.size + (old @heap).room_at(saved, id.page) < min(row.size, 12) {
        fails NoRoomToMove
      } else {
        succeeds
      }
    }
  }

  // The row goes home or else stays where it lies, if it can, and then no claim changes. Otherwise
  // it goes to the page that this writer now has.
  claim every saved: List<u8> {
    if succeeds and result and @heap.reads_as(saved) {
      if (old self).own_page_for(saved, writer, id, row.size) is some(position) {
        @heap.place_of(saved, id).page == position and @claims == old @claims
      } else {
        @claims[writer] == @heap.place_of(saved, id).page
      }
    }
  }

  // So it never moves into another writer's page.
  claim @claims.size == old @claims.size
  claim every other in 0..@claims.size { other == writer or @claims[other] == (old @claims)[other] }
  claim every saved: List<u8> {
    if succeeds and result and @heap.reads_as(saved) {
      every other in 0..@claims.size {
        other == writer
          or @claims[other] != @heap.place_of(saved, id).page
          or @claims[other] == (old @heap).place_of(saved, id).page
      }
    }
  }

  // The file grows by one page at most, and never past an unclaimed page that shows the room and
  // has it.
  claim @heap.page_count() <= old @heap.page_count() + 1
  claim every saved: List<u8> {
    if succeeds and @heap.reads_well_as(saved) and @heap.page_count() > old @heap.page_count() {
      every other in 0..old @heap.page_count() {
        Int((old @map.entries)[other]) * 32 < row.size + 8
          or (old @heap).room_at(saved, other) < row.size + 8
          or @claims.has(other)
      }
    }
  }

  // It leaves right the entry of each page that it changes, and makes no entry wrong.
  claim every saved: List<u8> {
    if succeeds and result and @heap.reads_well_as(saved) {
      every position in 0..@heap.page_count() {
        @is_entry_right(saved, position)
          or ((old @map.entries).get(position) == @map.entries[position]
            and @heap.page_at(saved, position) == (old @heap).page_at(saved, position))
      }
    }
  }

  needed = Room.of(page.footprint(row)) else fail RowTooLarge {}
  found = @heap.locate(id) else return false
  position = @choose_page(writer, id, found, needed)
  prove every saved: List<u8> {
    if @heap.reads_as(saved) {
      @heap.lies_at(saved, id, found.place)
        and @heap.page_at(saved, position) is not none
        and if (old self).own_page_for(saved, writer, id, row.size) is some(own) {
          position == own and identical(self, old self)
        } else {
          @claims[writer] == position
        }
    }
  }

  prove every saved: List<u8> {
    if @heap.reads_well_as(saved) {
      every other in 0..@heap.page_count() {
        other == position
          or (other < old @heap.page_count()
            and @heap.page_at(saved, other) == (old @heap).page_at(saved, other)
            and (@is_entry_right(saved, other) or @map.entries[other] == (old @map.entries)[other]))
      }
    }
  }

  prove every saved: List<u8> {
    if @heap.reads_well_as(saved) and @heap.page_count() > old @heap.page_count() {
      every other in 0..old @heap.page_count() {
        Int((old @map.entries)[other]) * 32 < row.size + 8
          or (old @heap).room_at(saved, other) < row.size + 8
          or @claims.has(other)
      }
    }
  }

  @heap.update(id, found.place, position, row)
  prove every saved: List<u8> {
    if @heap.reads_as(saved) { @heap.place_of(saved, id).page == position }
  }

  @set_entries(id, found.place, position)
  true
}

// Sets the entries of the pages that an update has changed. The home is one if the row has moved.
fn Engine.set_entries(edit self, id: RowId, left: RowId, position: Size) {
  claim if @heap.is_in_memory(position)
      and @heap.is_in_memory(left.page)
      and (position == left.page or @heap.is_in_memory(id.page)) {
    succeeds
  }

  claim identical(@heap, old @heap) and @claims == old @claims
  claim every saved: List<u8> {
    if succeeds and @heap.reads_as(saved) {
      every other in 0..@heap.page_count() {
        if other == position or other == left.page or (other == id.page and position != left.page) {
          @is_entry_right(saved, other)
        } else {
          @map.entries[other] == (old @map.entries)[other]
        }
      }
    }
  }

  @set_entry(position)
  if position != left.page {
    @set_entry(left.page)
    @set_entry(id.page)
  }
}

// Returns the page for a row's new bytes: its home, where it lies, or else an insert's page.
fn Engine.choose_page(edit self, writer: Size, id: RowId, found: Location, needed: Room) -> Size {
  require writer < @claims.size

  is_home_anothers = @map.is_claimed[id.page] and @claims[writer] != id.page
  if needed <= found.room_at_home and not is_home_anothers { return id.page }

  // A row may stay where it lies whoever has claimed that page, and that may be its home.
  if needed <= found.room_in_place { return found.place.page }
  if found.room_at_home < page.forward_footprint { fail NoRoomToMove { id } }
  @claim_room(writer, needed)
}

// Returns a page that the writer has claimed, and that really has the room.
fn Engine.claim_room(edit self, writer: Size, needed: Room) -> Size {
  require writer < @claims.size
  claim result < @heap.page_count() <= old @heap.page_count() + 1
  claim @claims == (old @claims).with_item_at(writer, result)
  claim every saved: List<u8> {
    if @heap.reads_as(saved) { @heap.room_at(saved, result) >= needed }
  }

  // It may add an empty page, but leaves the others alone.
  claim @heap.name() == old @heap.name()
  claim every saved: List<u8> {
    every id: RowId {
      @heap.is_used_up(saved, id) == (old @heap).is_used_up(saved, id)
    }
  }

  claim every saved: List<u8> {
    @heap.has_rows_of(old @heap, saved, excepted: none)
      and every other in 0..old @heap.page_count() {
        @heap.page_at(saved, other) == (old @heap).page_at(saved, other)
      }
  }

  claim every saved: List<u8> { @heap.has_slots_of(old @heap, saved, excepted: []) }
  claim every saved: List<u8> {
    if (old @heap).has_sound_forwards(saved) { @heap.has_sound_forwards(saved) }
  }

  // It only adds one if every page that shows the room is claimed, and then claims the new one.
  claim if @heap.page_count() > old @heap.page_count() {
    result == old @heap.page_count() and every other in 0..old @heap.page_count() {
      Int(@map.entries[other]) * 32 < needed or @claims.has(other)
    }
  }

  // An entry that it changes is right. If the file grew, that page also lacked the room.
  claim every saved: List<u8> {
    if @heap.reads_well_as(saved) {
      every other in 0..old @heap.page_count() {
        room = (old @heap).room_at(saved, other)
        @map.entries[other] == (old @map.entries)[other]
          or (@map.entries[other] == room / 32
            and (@heap.page_count() == old @heap.page_count() or room < needed))
      }
    }
  }

  if @claims[writer] is some(own) and @has_room(own, needed) { return own }
  @release(writer)

  position = @find_room(needed) else @grow()
  @map.claim_page(position)
  @claims[writer] = position
  position
}

// Follows the map to an unclaimed page that has the room. Each page that doesn't has its entry
// corrected, and so isn't offered again.
fn Engine.find_room(edit self, needed: Room) -> Size? {
  claim identical(@heap, old @heap)
  claim every saved: List<u8> {
    if @heap.reads_well_as(saved) { @only_corrects(old @map.entries, saved) }
  }

  claim every saved: List<u8> {
    if result is none and @heap.reads_well_as(saved) {
      @hides_no_room(old @map.entries, saved, needed)
    }
  }

  claim every saved: List<u8> {
    if result is some(found) and @heap.reads_as(saved) { @heap.room_at(saved, found) >= needed }
  }

  // However wrong the map is, the search ends. It makes no more looks than there are pages.
  claim Engine.has_room.calls.size <= old @heap.page_count()

  loop {
    invariant Engine.has_room.calls.size + @map.entries.count(entry => Int(entry) * 32 >= needed)
      <= @heap.page_count()
    invariant every saved: List<u8> {
      if @heap.reads_well_as(saved) { @only_corrects(old @map.entries, saved) }
    }

    invariant every saved: List<u8> {
      if @heap.reads_well_as(saved) { @hides_no_room(old @map.entries, saved, needed) }
    }

    candidate = try @map.find(needed)
    if @has_room(candidate, needed) { return candidate }
  }
}

// Looks at the page itself, and corrects its entry. A page that's damaged or can't be read has no
// room, or else an entry that's too high could fail an insert that never needed that page.
fn Engine.has_room(edit self, position: Size, needed: Room) -> Bool {
  claim every saved: List<u8> {
    if @heap.reads_well_as(saved) { @is_entry_right(saved, position) }
  }

  claim @map.entries == (old @map.entries).with_item_at(position, @map.entries[position])
  claim result or Int(@map.entries[position]) * 32 < needed

  free: Free = @heap.free(position) catch e {
    match e {
      DamagedPage(damage) => Log.line("rowroom: {damage}, so no row will go there")
      io.Error(error) => Log.line("rowroom: no row will go to page {position}: {error}")
    }

    0
  }

  @map.record(position, free)
  free >= needed
}

fn Engine.grow(edit self) -> Size {
  position = @heap.page_count()
  @heap.add_page()
  @map.add_page()
  position
}

// Lets other writers have this one's page.
pub fn Engine.release(edit self, writer: Size) {
  require writer < @claims.size
  claim @claims == (old @claims).with_item_at(writer, none)
  claim @map.entries == old @map.entries and identical(@heap, old @heap)

  if @claims[writer].take() is some(position) { @map.release(position) }
}

// Returns false if there's no such row. A claim on its page doesn't stop this.
pub fn Engine.delete(edit self, id: RowId) -> Bool {
  claim never uses files except [files.read]
  claim @claims == old @claims and @heap.page_count() == old @heap.page_count()

  // The id then names no row, its slots are empty, and every other id names just what it did
  // before.
  claim every saved: List<u8> {
    if succeeds and @heap.reads_as(saved) {
      result == ((old @heap).row_at(saved, id) is not none) and @heap.row_at(saved, id) is none
    }
  }

  claim every saved: List<u8> {
    if succeeds and result and @heap.reads_as(saved) {
      @heap.has_deleted(old @heap, saved, id) and @heap.keeps_other_rows(old @heap, saved, id)
    }
  }

  claim if fails or not result {
    identical(@heap, old @heap) and @map.entries == old @map.entries
  }

  // The entries of the row's pages show the room that's there now, and no other entry changes.
  claim every saved: List<u8> {
    if succeeds and result and @heap.reads_as(saved) {
      every position in 0..@heap.page_count() {
        if position == id.page or position == (old @heap).place_of(saved, id).page {
          @is_entry_right(saved, position)
        } else {
          @map.entries[position] == (old @map.entries)[position]
        }
      }
    }
  }

  place = @heap.delete(id) else return false
  @set_entry(id.page)
  if place != id { @set_entry(place.page) }
  true
}

// Sets the entry of a page that has just changed.
fn Engine.set_entry(edit self, position: Size) {
  claim if @heap.is_in_memory(position) { succeeds }
  claim identical(@heap, old @heap) and @claims == old @claims
  claim @map.entries.size == old @map.entries.size
  claim every other in 0..@map.entries.size {
    other == position or @map.entries[other] == (old @map.entries)[other]
  }

  claim every saved: List<u8> {
    if succeeds and @heap.reads_as(saved) { @is_entry_right(saved, position) }
  }

  @map.record(position, @heap.free(position))
}

pub fn Engine.commit(edit self) { @heap.commit(@folder) }

pub fn Engine.checkpoint_if_due(edit self) {
  if @heap.is_checkpoint_due() { @checkpoint() }
}

// Commits, and brings the heap file and the map's file up to date.
pub fn Engine.checkpoint(edit self) {
  @heap.checkpoint(@folder)

  // The rows are safe without the map, so this is no reason to fail.
  @map_file.save(@folder, @map.entries) catch e { Log.line("rowroom: the map wasn't saved: {e}") }
}

// How many entries a sweep corrected, and the damaged pages. A page that can't be read stops it.
pub data Sweep { raised: Size = 0, lowered: Size = 0, damaged: List<Size> = [] }

// Sets every entry from its page, and saves the map durably.
pub fn Engine.sweep(edit self) -> Sweep fails io.Error {
  claim identical(@heap, old @heap) and @claims == old @claims
  claim if succeeds {
    every position in 0..@heap.page_count() {
      if result.damaged.has(position) {
        @map.entries[position] == 0
      } else {
        any HeapFile.free(_, seen) returned free {
          seen == position and @map.entries[position] == free / 32
        }
      }
    }
  }

  // That's the room that the page's rows leave, and it lists just the pages that are damaged.
  claim never uses files except [files.read, MapFile.save_durably]
  claim every saved: List<u8> {
    if succeeds and @heap.reads_as(saved) {
      every position in 0..@heap.page_count() {
        @is_entry_right(saved, position)
          and result.damaged.has(position) == (@heap.page_at(saved, position) is none)
      }
    }
  }

  claim if succeeds {
    every position in result.damaged { position < @heap.page_count() }
  }

  // Those entries are the ones that it saves.
  claim if succeeds {
    any io.Folder.save(_, name, entries, _, is_durable) returned _ {
      name == "map" and entries == @map.entries and is_durable
    }
  }

  var report = Sweep {}
  for position in 0..@heap.page_count() {
    invariant every damaged in report.damaged { damaged < position and @map.entries[damaged] == 0 }
    invariant every saved: List<u8> {
      if @heap.reads_as(saved) {
        every done in 0..position {
          @is_entry_right(saved, done)
            and report.damaged.has(done) == (@heap.page_at(saved, done) is none)
        }
      }
    }

    free: Free = @heap.free(position) catch DamagedPage(_) {
      report.damaged.push(position)
      0
    }

    before = @map.entries[position]
    @map.record(position, free)
    if @map.entries[position] > before { report.raised += 1 }
    if @map.entries[position] < before { report.lowered += 1 }
  }

  @map_file.save_durably(@folder, @map.entries)
  report
}

// How many pages a trim removed, and the damage that stopped it, if any did.
pub data Trim { removed: Size, damage: DamagedPage? = none }

// Removes pages from the end for as long as the last one is empty and unclaimed. The heap file
// shrinks at the next checkpoint.
pub fn Engine.trim(edit self) -> Trim fails io.Error {
  claim never uses files except [files.read]
  claim if fails { identical(self, old self) and io.File.read_exact failed _ }
  claim if succeeds {
    result.removed == old @heap.page_count() - @heap.page_count()
  }

  // No row is lost, changed or moved.
  claim every saved: List<u8> {
    if @heap.reads_as(saved) {
      @heap.has_rows_of(old @heap, saved, excepted: none)
        and @heap.has_slots_of(old @heap, saved, excepted: [])
    }
  }

  claim every saved: List<u8> {
    if @heap.reads_as(saved) and (old @heap).has_sound_forwards(saved) {
      @heap.has_sound_forwards(saved)
    }
  }

  // The pages that went were empty and unclaimed, and the last one that's left isn't both.
  claim every saved: List<u8> {
    if @heap.reads_as(saved) {
      every position in @heap.page_count()..old @heap.page_count() {
        (old @heap).room_at(saved, position) == 8176 and not @claims.has(position)
      }
    }
  }

  claim every saved: List<u8> {
    if succeeds and @heap.reads_as(saved) {
      if @heap.page_count() == 0 or @claims.has(@heap.page_count() - 1) {
        result.damage is none
      } else {
        @heap.stops_trim(saved, result.damage)
      }
    }
  }

  // The others keep their entries, and the writers keep their pages.
  claim @map.entries == (old @map.entries)[..@heap.page_count()] and @claims == old @claims

  var min_pages: Size = 0
  for held in @claims {
    if held is some(position) { min_pages = max(min_pages, position + 1) }
  }

  before = @heap.page_count()
  damage = @heap.trim(min_pages)
  @map.truncate(@heap.page_count())
  Trim { removed: before - @heap.page_count(), damage }
}
