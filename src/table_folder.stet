// A table's folder, and the lock that gives it to one process at a time.
//
// A table is opened in three steps, which a command may take at different times:
//  1. `find` opens the folder, and leaves the table free.
//  2. `lock_to_write` or `lock_to_read` locks it, reads its log and reports a torn end there.
//  3. `engine.open_to_write` or `engine.open_to_read` recovers it. Only this step changes a file.
import io
import ./file_names
import ./heap
import ./log

// How long to wait for another process to finish with the table.
const lock_wait = 10s

pub table Refusal | message: LogLine {
  no_table        | "there's no table in that folder"
  already_exists  | "that folder already has a table's files"
  in_use          | "another process is using the table"
}

pub data HardLink { file: Text }

pub HardLink is Shown {
  fn text(self) -> LogLine { "{@file} has a hard link, so remove its other name first" }
}

// A folder that has a table, which other processes may be using.
pub type TableFolder { folder: io.Folder }

// A table that this process has to itself, and has yet to recover. Any torn end has been reported.
pub data LockedTable { folder: io.Folder, lock: io.Lock, logged: log.Loaded }

pub fn create(path: Path) {
  folder = io.Folder.open_or_create(path)
  _lock = wait_for_lock(folder)
  if ["log", "heap", "map"].any(name => folder.exists(name)) { fail Refusal.already_exists }

  heap.create(folder)
}

pub fn find(path: Path) -> TableFolder {
  folder = io.Folder.open_to_edit(path) catch io.Error { reason: :missing | :not_folder, .. } {
    fail Refusal.no_table
  }

  if not folder.exists("log") { fail Refusal.no_table }
  TableFolder { folder }
}

// Reports a torn end with the table locked.
pub fn TableFolder.lock_to_write(take self) -> LockedTable {
  TableFolder { folder } = take self
  lock = wait_for_lock(folder)
  refuse_hard_links(folder)
  logged = log.load(folder)
  LockedTable { folder, lock, logged }
}

// Reports a torn end with the table free, since the report blocks for as long as nobody reads it.
// The log may change meanwhile, so it's then read again.
pub fn TableFolder.lock_to_read(take self) -> LockedTable {
  TableFolder { folder } = take self
  var reported_size = 0
  loop {
    lock = wait_for_lock(folder)
    refuse_hard_links(folder)
    logged = log.load_unreported(folder)
    if logged.torn_size == 0 or logged.torn_size == reported_size {
      return LockedTable { folder, lock, logged }
    }

    drop(lock)
    log.report_torn_end(logged.torn_size)
    reported_size = logged.torn_size
  }
}

fn wait_for_lock(folder: io.Folder) -> io.Lock {
  folder.lock(wait: lock_wait) catch io.Error { reason: :busy, .. } { fail Refusal.in_use }
}

// The lock only covers this folder. Through a second name, another folder's log could be replayed
// into this heap file, or this log into another.
fn refuse_hard_links(folder: io.Folder) {
  for name in ["heap", "log"] {
    if file_names.has_other_names(folder, name) { fail HardLink { file: folder.name_of(name) } }
  }
}
