// Prints a table's rows, or its map beside the truth. Neither corrects an entry.
import io
import queue { Queue }
import tasks
import ./engine { Engine }
import ./free_map
import ./heap { DamagedPage, HeapFile }
import ./page { Free, Page }
import ./row_id { RowId }
import ./table_folder

// Output is passed on once there are this many bytes of it.
const piece_size = 32 << 10

pub type Subject = rows | map

// A page that a listing needed, and had to do without.
data Gap { position: Size, cause: Cause }
type Cause = damaged | unreadable

pub type Gaps {
  causes: Map<Size, Cause> = Map(),  // each page's first, however many rows have moved there
  pub readonly has_failed_read: Bool = false,
}

pub fn Gaps.is_empty(self) -> Bool { @causes.is_empty() }

fn Gaps.add(edit self, gap: Gap) {
  if not @causes.has(gap.position) { @causes[gap.position] = gap.cause }
  if gap.cause is :unreadable { @has_failed_read = true }
}

fn Gaps.report(self) {
  for position, cause in @causes {
    match cause {
      :damaged => Log.line("rowroom: {DamagedPage { position }}")
      :unreadable => Log.line("rowroom: page {position} can't be read")
    }
  }
}

// The warnings that opening the table logs, which have to wait until it's free again.
shared type KeptWarnings { lines: List<LogLine> = [] }

KeptWarnings is Log {
  fn line(edit self, line: LogLine) { @lines.push(line) }

  forward record, is_enabled
}

fn KeptWarnings.report(self) {
  for line in @lines { Log.line(line) }
}

// Standard error blocks while it's unread, and may share a pipe with the listing. So warnings and
// gaps are only reported once the table is free, and the last line has gone out or failed to.
pub fn print(path: Path, subject: Subject) -> Gaps {
  locked = table_folder.find(path).lock_to_read()
  var warnings = KeptWarnings {}, gaps = Gaps {}
  {
    source = with Log = edit warnings { engine.open_to_read(locked) }
    print_table(source, subject, edit gaps)
  } catch e {
    warnings.report()
    gaps.report()
    if e is io.Error { reason: :closed, .. } { exit_quietly_at_closed_pipe() }
    fail e
  }

  warnings.report()
  gaps.report()
  gaps
}

// After `| head`, other tools end with 141 and no message. `write_stdout` only fails, but an
// ordinary print to the closed pipe ends the program in that way.
fn exit_quietly_at_closed_pipe() { io.with_stdout(add => add("\n")) }

// The pieces of the listing that have yet to be printed.
shared port Pieces = Queue<List<u8>> { handle }

fn pieces(take request: queue.Request<List<u8>>) -> queue.Response<List<u8>> {
  Pieces.handle(request)
}

// Whoever reads the output may be waiting for the table. So one task goes through the pages and
// lets go of the table, without ever waiting for the other, which prints. A file takes each piece
// at once.
fn print_table(take source: Engine, subject: Subject, edit gaps: Gaps) {
  var held: Engine? = source
  with Pieces = Queue<List<u8>>.new(Size.largest()) {
    _ = tasks.all(
      () => {
        list_pages(hand_over(edit held), subject, edit gaps)
        queue.close(pieces)
      },
      () => while queue.pop(pieces) is :ok(piece) { io.write_stdout(piece) },
    )
  }
}

// Moves the table into the task that lists it, so that its lock goes as soon as that task is done.
// A closure could otherwise only borrow it, and it would stay locked until all had been printed.
fn hand_over(edit held: Engine?) -> Engine { held.take() else panic("a table is listed once") }

// Goes on past a page that's damaged or can't be read, so that the rest can be rescued.
fn list_pages(take source: Engine, subject: Subject, edit gaps: Gaps) {
  var output = Output {}
  for position in 0..source.heap.page_count() {
    gap = catch_gap(position, () => source.heap.with_page(position, found => match subject {
      :rows => list_rows(source.heap, position, found, edit output, edit gaps)
      :map =>
        output.add_line("page={position}", compare(source.map.entries[position], found.free()))
    }))

    if gap is some(met) { gaps.add(met) }
    if not output.is_open { return }
  }

  if not output.piece.is_empty() { output.send() }
}

// Lists a moved row when it comes to the row's home, so that the ids are in order.
fn list_rows(source: HeapFile, position: Size, home: Page, edit output: Output, edit gaps: Gaps) {
  home.each_slot((number, slot) => {
    id = RowId { page: position, number }
    match slot {
      :row(row) => output.add_line(id.text(), row)
      :forward(to) => {
        gap = catch_gap(to.page, () => output.add_line(id.text(), source.follow(id, to).row))
        if gap is some(met) { gaps.add(met) }
      }
      :guest(_) => {}
    }
  })
}

// Runs something that reads the page at `position`, and returns the gap if it fails.
fn catch_gap(position: Size, read_page: fn() fails DamagedPage | io.Error) -> Gap? {
  read_page() catch e {
    return match e {
      DamagedPage(damage) => Gap { position: damage.position, cause: :damaged }
      io.Error(_) => Gap { position, cause: :unreadable }
    }
  }

  none
}

// Gathers lines into pieces for the task that prints. It's closed once that task has failed.
type Output { piece: List<u8> = [], is_open: Bool = true }

fn Output.add_line(edit self, first_word: Str, rest: [u8]) {
  @piece.extend(first_word)
  @piece.push(' ')
  @piece.extend(rest)
  @piece.push('\n')

  // This can't wait for the end of the page, whose moved rows may come to megabytes.
  if @piece.size >= piece_size { @send() }
}

fn Output.send(edit self) {
  @is_open = queue.put(pieces, replace(edit @piece, []))
  _ = tasks.sleep(0s)  // The task that prints gets a turn.
}

fn compare(entry: u8, free: Free) -> Text {
  right = free_map.entry_for(free)
  verdict = if entry < right { "low" } else if entry > right { "high" } else { "right" }
  "free={free} shown={Int(entry) * free_map.step} {verdict}"
}

test compare {
  1, 63 => "free=63 shown=32 right"
  1, 64 => "free=64 shown=32 low"
  2, 63 => "free=63 shown=64 high"
}
