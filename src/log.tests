import system { FakeDisk, FakeLog }
import ./helpers { here }

with Fs, Disk, FileInfo, FileControl = FakeDisk.new(), Log = FakeLog {}

// The size of the shortest header.
const header_size = 28

const five_pages = Counts { ..new_table, page_count: 5 }

fn write_log(bodies: [Str]) {
  var log = create(here(), five_pages)
  for body in bodies { log.append(here(), body) }
}

fn reopen() -> WriteAheadLog { open(here(), load(here())) }

// Opens the log, and returns its commits.
fn read_log() -> List<Text> {
  found = load(here())
  _ = open(here(), found)
  found.commits.map(body => body.utf8_lossy())
}

test "commits come back in order, until the log is reset" {
  write_log(["one", "2", "three"])
  expect read_log() == ["one", "2", "three"]

  var log = reopen()
  expect log.header.counts == five_pages
  log.reset(here(), Counts { ..new_table, page_count: 7 })
  expect read_log() == []
  expect reopen().header.counts.page_count == 7
}

test "a torn last commit is dropped, and the log goes on from there" {
  write_log(["one", "two"])
  contents = io.read("log")
  io.save("log", contents[..contents.size - each(1..=19)])

  var log = reopen()
  log.append(here(), "three")
  expect read_log() == ["one", "three"]
}

test "damage before the last commit is reported, and the file is left alone" {
  write_log(["one", "two"])
  var contents = io.read("log")
  contents[each(0..header_size + commit_header_size + 3)] ^= 0x10
  io.save("log", contents)

  expect read_log() fails Damaged {}
  expect io.read("log") == contents
}

test "a commit from an older log isn't replayed" {
  write_log(["old"])
  older = io.read("log")
  write_log([])
  io.save("log", io.read("log") + older[header_size..])
  expect read_log() == []
}

test "a commit whose sync failed is durable once it has been read back" {
  var log = create(here(), new_table)
  Disk.failing_syncs = 1
  expect log.append(here(), "x".repeat(10_000)) fails io.Error { .. }
  expect read_log().size == 1

  Disk.restart(0)
  expect read_log().size == 1
}

// Makes a log with the salt under which twelve zeros at this offset have a seal of zero. Every salt
// has such an offset in its first 4 GiB.
fn create_unlucky_at(offset: Size) -> WriteAheadLog {
  header = Header { counts: five_pages, salt: 0xf39818b6 ^ u64(offset) }
  expect seal(header, offset, List.filled(12, u8(0))) == 0
  io.save("log", header.encode())
  reopen()
}

test "the zeros that a power cut leaves in the last commit aren't taken for a commit" {
  var log = create_unlucky_at(600)
  log.append(here(), "one")
  log.append(here(), "x".repeat(2000))

  log.file.write_at(512, List.filled(512, u8(0)))
  expect read_log() == ["one"]
}

// What a power cut did to the commit that was being written. Places count from that commit's start,
// and wrap around at its end.
data Tear { holes: List<(u16, u8)>, filler: u8?, lost_at_end: u8 }

// Each hole has a place and a size, and reads as the filler, or else as zeros.
fn Tear.applied_to(self, framed: [u8]) -> List<u8> {
  var torn = copy framed
  for (place, size) in @holes {
    start = Int(place) % torn.size
    torn[start..min(start + Int(size), torn.size)].fill(@filler else 0)
  }

  torn.truncate(max(torn.size - Int(@lost_at_end), 1))
  torn
}

test "however the last commit is torn, and whatever the salt, the ones before it come back" (
  tear: Tear,
  last: Text,
) {
  start = header_size + commit_header_size + "one".size
  body = "{last}{"x".repeat(500)}"
  unlucky = Int(tear.holes.first()?.0 else 0) % (commit_header_size + body.size)
  var log = create_unlucky_at(start + unlucky)
  log.append(here(), "one")
  log.append(here(), body)

  whole = io.read("log")
  torn = whole[..start] + tear.applied_to(whole[start..])
  io.save("log", torn)
  expected: List<Text> = if torn == whole { ["one", body] } else { ["one"] }
  expect read_log() == expected
}

test "a damaged commit isn't dropped because a crash tore the one after it" {
  write_log(["one", "two"])
  var contents = io.read("log")
  contents[header_size + commit_header_size] ^= 0x10
  contents.truncate(contents.size - 1)
  io.save("log", contents)

  expect read_log() fails Damaged {}
  expect io.read("log") == contents
}

type Flip = u8 where it != 0

test "damage to a body before the last is reported, whatever has become of the later commits" (
  earlier_count: u8,
  place: u8,
  flipped: Flip,
  tear: Tear,
) {
  var log = create(here(), five_pages)
  for _ in 0..earlier_count % 3 { log.append(here(), "earlier") }
  log.append(here(), List.filled(256, u8('x')))
  end = log.size
  for body in ["later", "last"] { log.append(here(), body) }

  whole = io.read("log")
  var contents = whole[..end] + tear.applied_to(whole[end..])
  contents[end - 1 - Int(place)] ^= flipped
  io.save("log", contents)

  expect read_log() fails Damaged {}
  expect io.read("log") == contents
}

test "bytes only leave the log once they've been reported, wherever its opening is stopped" (
  earlier_count: u8,
  tear: Tear?,
  power_lasts_for: u8?,
) {
  var log = create(here(), five_pages)
  for _ in 0..earlier_count % 3 { log.append(here(), "earlier") }
  start = log.size
  log.append(here(), "x".repeat(300))

  whole = io.read("log")
  contents = if tear is some(cut) { whole[..start] + cut.applied_to(whole[start..]) } else { whole }
  io.save("log", contents)

  if power_lasts_for is some(changes) { Disk.power_loss_after = changes % 8 }
  has_opened = {
    _ = read_log()
    true
  } catch io.Error(_) {
    false
  }

  Disk.restart(0)

  warning = "rowroom: dropped {contents.size - start} bytes from the end of the log"
  if contents == whole {
    expect Log.lines == []
  } else if has_opened or io.read("log") != contents {
    expect Log.lines == [warning]
  }
}

test "the header's counts outlast a reset, a commit and the copy that drops a torn end" (
  first_number: RowNumber,
  next_guest: GuestNumber,
) {
  var log = create(here(), five_pages)
  counts = Counts { page_count: 7, first_number, next_guest }
  log.reset(here(), counts)
  expect log.is_empty() and reopen().is_empty()

  log.append(here(), "one")
  io.save("log", io.read("log") + "torn".bytes)
  expect read_log() == ["one"]
  expect reopen().header.counts == counts
  expect Log.lines == ["rowroom: dropped 4 bytes from the end of the log"]
}

test "a long header that's damaged or cut short is reported" {
  (next_guest, size) = each((first_guest, 36), (first_guest + 1, 44))
  _ = create(here(), Counts { page_count: 5, first_number: 9, next_guest })
  var contents = io.read("log")
  expect contents.size == size

  at = each(0..size)
  if each(false, true) { contents.truncate(at) } else { contents[at] ^= each(u8(1), 3, 8, 0x80) }
  io.save("log", contents)
  expect read_log() fails Damaged {}
}
