// Prints a table's rows, or its map beside the truth. Neither corrects an entry.
import io
import queue { Queue }
import tasks
import ./engine { Engine }
import ./free_map
import ./heap { DamagedPage }
import ./page { Free, Page }
import ./row_id { RowId }
import ./table_folder

// Output is passed on once there are this many bytes of it.
const piece_size = 32 << 10

// The pages that a listing needed and had to do without.
pub data Gaps { damaged: Set<Size> = Set(), unreadable: Set<Size> = Set() }

// Reports a page once, however many rows have moved there.
fn Gaps.report_damaged(edit self, damage: DamagedPage) {
  if not @has(damage.position) { Log.line("rowroom: {damage}") }
  @damaged.add(damage.position)
}

fn Gaps.report_unreadable(edit self, position: Size) {
  if not @has(position) { Log.line("rowroom: page {position} can't be read") }
  @unreadable.add(position)
}

fn Gaps.has(self, position: Size) -> Bool { @damaged.has(position) or @unreadable.has(position) }

pub type Subject = rows | map

// Standard error blocks while it's unread, and may share a pipe with the listing. So whatever is
// logged with the table held is kept until that's been let go of, and the last line has gone out.
pub fn print(path: Path, subject: Subject) -> Gaps {
  locked = table_folder.find(path).lock_to_read()
  var kept = KeptLines {}
  gaps = {
    with Log = edit kept {
      source = engine.open_to_read(locked)
      if subject is :rows { print_rows(source) } else { print_map(source) }
    }
  } catch e {
    kept.report()

    // After `| head`, an ordinary print ends the program quietly, as it does other tools.
    if e is io.Error { reason: :closed, .. } { io.with_stdout(add => add("\n")) }
    fail e
  }

  kept.report()
  gaps
}

shared type KeptLines { lines: List<LogLine> = [] }

KeptLines is Log {
  fn line(edit self, line: LogLine) { @lines.push(line) }

  forward record, is_enabled
}

fn KeptLines.report(self) {
  for line in @lines { Log.line(line) }
}

// Lists a moved row when it comes to the row's home, so that the ids are in order.
fn print_rows(take source: Engine) -> Gaps {
  print_pages(source, (listed, position, found, edit gaps, add_line) => {
    found.each_slot((number, slot) => {
      id = RowId { page: position, number }
      match slot {
        :row(row) => add_line("{id}", row)
        :forward(to) => if moved_row(listed, id, to, edit gaps) is some(row) {
          add_line("{id}", row)
        }
        :guest(_) => {}
      }
    })
  })
}

fn moved_row(source: Engine, id: RowId, to: RowId, edit gaps: Gaps) -> List<u8>? {
  source.heap.follow(id, to).row catch e {
    match e {
      DamagedPage(damage) => gaps.report_damaged(damage)
      io.Error(_) => gaps.report_unreadable(to.page)
    }

    none
  }
}

fn print_map(take source: Engine) -> Gaps {
  print_pages(source, (listed, position, found, edit _, add_line) => {
    add_line("page={position}", compare(listed.map.entries[position], found.free()))
  })
}

fn compare(entry: u8, free: Free) -> Text {
  right = free_map.entry_for(free)
  verdict = if entry < right { "low" } else if entry > right { "high" } else { "right" }
  "free={free} shown={Int(entry) * free_map.step} {verdict}"
}

test compare {
  1, 63 => "free=63 shown=32 right"
  1, 64 => "free=64 shown=32 low"
  2, 63 => "free=63 shown=64 high"
}

// Whoever reads the output may be waiting for the table. So one task goes through the pages and
// lets go of the table, without ever waiting for the other, which prints. A file takes each piece
// at once. `describe` is given a function that adds a line, from its first word and the rest.
fn print_pages(
  take source: Engine,
  describe: fn(Engine, Size, Page, edit Gaps, fn(Str, [u8])),
) -> Gaps {
  var held: Engine? = source
  Queue<List<u8>>.new(Size.largest()).with_handle(pieces => {
    (gaps, _) = tasks.all(
      () => {
        gaps = list_pages(held.take() else panic("a table is listed once"), describe, piece => {
          is_sent = queue.put(pieces, piece)
          _ = tasks.sleep(0s)  // The other task gets a turn.
          is_sent
        })

        queue.close(pieces)
        gaps
      },
      () => while queue.pop(pieces) is :ok(piece) { io.write_stdout(piece) },
    )

    gaps
  })
}

// Goes on past a page that's damaged or can't be read, so that the rest can be rescued. `send`
// returns false once the output has failed.
fn list_pages(
  take source: Engine,
  describe: fn(Engine, Size, Page, edit Gaps, fn(Str, [u8])),
  send: fn(take List<u8>) -> Bool,
) -> Gaps {
  var gaps = Gaps {}, output = List<u8>(), is_open = true
  for position in 0..source.heap.page_count() {
    source.heap.with_page(position, found => {
      describe(source, position, found, edit gaps, (first_word, rest) => {
        output.extend(first_word)
        output.push(' ')
        output.extend(rest)
        output.push('\n')

        // This can't wait for the end of the page, whose moved rows may come to megabytes.
        if output.size >= piece_size { is_open = send(replace(edit output, [])) }
      })
    }) catch e {
      match e {
        DamagedPage(damage) => gaps.report_damaged(damage)
        io.Error(_) => gaps.report_unreadable(position)
      }
    }

    if not is_open { return gaps }
  }

  if not output.is_empty() { _ = send(output) }
  gaps
}
