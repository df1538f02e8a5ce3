// The write-ahead log, which holds the commits since the last checkpoint.
//
//     header: "rowroom1" | pages in the heap at the checkpoint (8) | salt (8) | checksum (4)
//         or: "rowroom2" | the same two | the first row number of a new page (8) | checksum (4)
//         or: "rowroom3" | the same three | the next guest number (8) | checksum (4)
//     commit: size (8) | checksum of the body (4) | seal (4) | body
//
// A shorter header is used for as long as the counts that it lacks are still a new table's.
//
// A seal covers the 12 bytes before it, the commit's offset and the file's random salt. So neither
// a row's contents nor what's left of an older log can pass for a commit. A body is never empty,
// or else the zeros that a crash leaves would pass for one wherever the seal came to zero.
import crc
import io
import ./file_names
import ./page { GuestNumber, RowNumber, first_guest }

const commit_header_size = 16

pub data Damaged {}

pub Damaged is Shown {
  fn text(self) -> LogLine { "the log is damaged" }
}

// What a checkpoint records of the table, beside its pages.
pub data Counts {
  page_count: Size,
  first_number: RowNumber,  // where a new page's row numbers begin
  next_guest: GuestNumber,  // above every number that a guest has had
}

pub const new_table = Counts { page_count: 0, first_number: 1, next_guest: first_guest }

pub type Header { pub readonly counts: Counts, salt: u64 }

pub type WriteAheadLog { file: io.File, pub readonly header: Header, pub readonly size: Size }

// Makes a table's first log. A table that's open has to use `reset`.
pub fn create(folder: io.Folder, counts: Counts) -> WriteAheadLog { write_anew(folder, counts, []) }

// What a log held when it was read. It may not be durable yet.
pub type Loaded {
  pub readonly header: Header,
  pub readonly commits: List<List<u8>>,
  pub readonly torn_size: Int,  // the bytes after those commits
  file_size: Size,
}

// Changes nothing. So a torn end is reported before it's dropped, and even if it never is.
pub fn load(folder: io.Folder) -> Loaded {
  loaded = load_unreported(folder)
  if loaded.torn_size > 0 { report_torn_end(loaded.torn_size) }
  loaded
}

pub fn report_torn_end(size: Int) {
  Log.line("rowroom: dropped {size} bytes from the end of the log")
}

// The caller has to report a torn end before it opens the log.
pub fn load_unreported(folder: io.Folder) -> Loaded {
  contents = folder.read("log")
  header = parse_header(contents) else fail Damaged {}
  commits = parse_commits(contents, header)
  torn_size = contents.size - header.size() - commits.sum(body => commit_header_size + body.size)
  Loaded { header, commits, torn_size, file_size: contents.size }
}

// Returns the log once the commits that were loaded from it are durable.
pub fn open(folder: io.Folder, loaded: Loaded) -> WriteAheadLog {
  header = loaded.header
  if loaded.file_size == header.size() { return open_at_end(folder, header, header.size()) }

  // After a sync has failed, bytes can still be read that no later sync will save. Only a copy is
  // sure to be on the disk. Making one also drops a torn end.
  write_anew(folder, header.counts, loaded.commits)
}

// Needs no space, and returns a log that refuses every append. The commits that were loaded are
// durable by then, unless a sync has failed, here or earlier.
pub fn open_to_read(folder: io.Folder, loaded: Loaded) -> WriteAheadLog {
  file = folder.open("log")

  // A writer that was killed may not have synced its last commit, or the file's name.
  {
    file.sync()
    folder.sync()
  } catch e {
    Log.line("rowroom: the log couldn't be synced: {e}")
  }

  WriteAheadLog { file, header: loaded.header, size: loaded.file_size }
}

// Returns once the commit is durable. After a failure it may or may not be, and the log has to be
// opened again before it's used.
pub fn WriteAheadLog.append(edit self, folder: io.Folder, body: [u8]) {
  require not body.is_empty()
  claim before io.File.write_at(_, at, written) { at == old @size and written.ends_with(body) }
  claim if succeeds { io.File.write_at returned _ }
  claim if succeeds {
    after io.File.write_at(_, _, _) returned _ { io.File.sync returned _ }
  }

  // The file that took the commit was still the table's log afterwards.
  claim if succeeds {
    after io.File.write_at(written, _, _) returned _ {
      any file_names.check_leads_to(_, name, file) returned _ {
        name == "log" and file.name == written.name
      }
    }
  }

  framed = frame(@header, @size, body)
  @file.write_at(@size, framed)
  @file.sync()
  file_names.check_leads_to(folder, "log", @file)
  @size += framed.size
}

pub fn WriteAheadLog.is_empty(self) -> Bool { @size == @header.size() }

// Empties the log, once the heap file has all of its changes. Unlike `create`, it only replaces the
// file that it has open.
pub fn WriteAheadLog.reset(edit self, folder: io.Folder, counts: Counts) {
  claim if succeeds { @is_empty() and @header.counts == counts }

  // If the log has been moved away, a copy of it may be about to land on the new one.
  file_names.check_leads_to(folder, "log", @file)
  self = write_anew(folder, counts, [])
}

// Saves a whole log under a new salt, all at once, over whatever file has its name.
fn write_anew(folder: io.Folder, counts: Counts, commits: [List<u8>]) -> WriteAheadLog {
  header = Header { counts, salt: Random.bytes(8).load_le64(0) }
  var contents = header.encode()
  for body in commits { contents.append(frame(header, contents.size, body)) }
  folder.save("log", contents)
  open_at_end(folder, header, contents.size)
}

fn open_at_end(folder: io.Folder, header: Header, size: Size) -> WriteAheadLog {
  // This also syncs the file's name, which the run that saved it may not have lived to do.
  WriteAheadLog { file: folder.open_to_write("log"), header, size }
}

fn Header.version(self) -> Size {
  if @counts.next_guest > first_guest { 3 } else if @counts.first_number > 1 { 2 } else { 1 }
}

fn Header.size(self) -> Size { 20 + 8 * @version() }

fn Header.encode(self) -> List<u8> {
  var encoded = List<u8>()
  encoded.extend("rowroom{@version()}")
  encoded.put_le64(u64(@counts.page_count))
  encoded.put_le64(@salt)
  if @version() >= 2 { encoded.put_le64(u64(@counts.first_number)) }
  if @version() >= 3 { encoded.put_le64(u64(@counts.next_guest)) }
  encoded.put_le32(crc.crc32c(0, encoded))
  encoded
}

fn parse_header(contents: [u8]) -> Header? {
  version = try contents.get("rowroom".size)?.to_digit(10)
  first_number = if version >= 2 { try contents.le_i64(24) } else { 1 }
  next_guest = if version >= 3 { try contents.le_i64(32) } else { first_guest }
  counts = Counts {
    page_count: try Size.of(try contents.le_i64(8)),
    first_number: try RowNumber.of(first_number),
    next_guest: try GuestNumber.of(next_guest),
  }

  header = Header { counts, salt: try contents.le64(16) }
  if contents.starts_with(header.encode()) { header } else { none }
}

fn seal(header: Header, offset: Size, size_and_checksum: [u8]) -> u32 {
  crc.crc32c(crc.crc32c(0, (header.salt ^ u64(offset)).le_bytes()), size_and_checksum)
}

fn frame(header: Header, offset: Size, body: [u8]) -> List<u8> {
  var framed = List<u8>()
  framed.put_le64(u64(body.size))
  framed.put_le32(crc.crc32c(0, body))
  framed.put_le32(seal(header, offset, framed))
  framed.extend(body)
  framed
}

// Returns the body of the commit at this offset, if its seal is right. The body may still be wrong.
fn sealed_body_at(contents: [u8], header: Header, offset: Size) -> [u8]? {
  start = offset + commit_header_size
  size = try contents.le_i64(offset)
  if not 1 <= size <= contents.size - start { return none }
  if contents.le32(offset + 12) != seal(header, offset, contents[offset..offset + 12]) {
    return none
  }

  contents[start..start + size]
}

// Returns the body of the commit at this offset, if a whole one is there.
fn commit_at(contents: [u8], header: Header, offset: Size) -> [u8]? {
  body = try sealed_body_at(contents, header, offset)
  if contents.le32(offset + 8) == crc.crc32c(0, body) { body } else { none }
}

fn parse_commits(contents: [u8], header: Header) -> List<List<u8>> {
  var commits = List<List<u8>>(), offset = header.size()
  while commit_at(contents, header, offset) is some(body) {
    commits.push(body)
    offset += commit_header_size + body.size
  }

  // Each commit is synced before the next is written, so a crash can only tear the last one. This
  // one isn't the last if the file goes on past its end, or has a whole commit further on.
  if sealed_body_at(contents, header, offset) is some(broken) {
    if offset + commit_header_size + broken.size < contents.size { fail Damaged {} }
  }

  for later in offset + 1..contents.size {
    if commit_at(contents, header, later) is not none { fail Damaged {} }
  }

  commits
}
