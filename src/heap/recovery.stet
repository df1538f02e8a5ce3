// Opening the heap, and replaying what a crash left in its log.
part of heap

// Opens the heap, and finishes what a crash left in its log. That drops any torn end.
pub fn recover(folder: io.Folder, logged: log.Loaded, backlog: Backlog = max_backlog) -> HeapFile {
  opened_log = log.open(folder, logged)
  saved_pages = opened_log.header.counts.page_count
  file = folder.open_to_write("heap", create: saved_pages == 0)

  var heap = replay_all(file, opened_log, logged.commits, backlog)
  if not logged.commits.is_empty() {
    // New blocks whose sync once failed may never be saved, unless they're cut off first.
    heap.required_file().resize(saved_pages * page_size)
    heap.checkpoint(folder)
  }

  heap
}

// The same, but if the files can't be written, as on a full disk, it warns and keeps the log's
// changes in memory. A commit or a checkpoint of those would fail.
pub fn recover_even_if_unwritable(folder: io.Folder, logged: log.Loaded) -> HeapFile {
  recover(folder, logged) catch io.Error(e) {
    // However far that got, it only touched pages that the log has in full, or has trimmed.
    needs_file = logged.header.counts.page_count > 0 or folder.exists("heap")
    file = if needs_file { folder.open("heap") } else { none }
    opened_log = log.open_to_read(folder, logged)
    heap = replay_all(file, opened_log, logged.commits, max_backlog)
    Log.line("rowroom: the table's files couldn't be brought up to date: {e}")
    heap
  }
}

// Only changes pages in memory.
fn replay_all(
  take file: io.File?,
  take opened_log: WriteAheadLog,
  commits: [List<u8>],
  backlog: Backlog,
) -> HeapFile {
  saved = opened_log.header.counts
  var heap = HeapFile { file, log: opened_log, backlog, counts: saved }
  for commit in commits { heap.replay(commit) }

  // The file may still have the pages that a trim in the log has removed.
  max_size = max(saved.page_count, heap.page_count()) * page_size
  if heap.file is some(found) and found.size() > max_size { fail ForeignLog {} }

  heap
}

fn HeapFile.replay(edit self, commit: [u8]) {
  var at = 0
  while at < commit.size {
    match bytes.try_decode_at<Change>(commit, edit at) else fail log.Damaged {} {
      :image(position, contents) => {
        if position > @page_count() { fail log.Damaged {} }
        @changed[position] = page.decode(position, contents) else fail log.Damaged {}
        if position == @page_count() { @counts.page_count += 1 }
      }
      :insert(position, row) => @replay_insert(position, :row(row))
      :legacy_guest(position, row) => @replay_insert(position, :guest(row))
      :add_guest(position, row) => {
        target = @changed.get(position) else fail log.Damaged {}
        if page.footprint(row) > target.free() { fail log.Damaged {} }
        _ = @store_under_next_number(position, row)
      }
      :replace(position, number, slot) => {
        edit target = @changed.get(position) else fail log.Damaged {}
        room = target.room_to_replace(number) else fail log.Damaged {}
        if slot.footprint() > room or not page.may_hold(number, slot) { fail log.Damaged {} }
        target.replace(number, slot)
      }
      :delete(position, number) => {
        edit target = @changed.get(position) else fail log.Damaged {}
        if not target.delete(number) { fail log.Damaged {} }
      }
      :trim(page_count, first_number) => {
        if page_count >= @page_count() or first_number < @counts.first_number {
          fail log.Damaged {}
        }

        @drop_pages_from(page_count, first_number)
      }
    }
  }
}

fn HeapFile.replay_insert(edit self, position: Size, slot: Slot) {
  edit target = @changed.get(position) else fail log.Damaged {}
  if slot.footprint() > target.free() { fail log.Damaged {} }
  _ = target.insert(slot)
}
