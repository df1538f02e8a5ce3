// Prints a table's rows, or its map beside the truth. Neither corrects an entry.
import io
import queue { Queue }
import tasks
import ./engine { Engine }
import ./free_map
import ./heap { DamagedPage }
import ./page { Free, Page }
import ./row_id { RowId }

// Output is passed on once there are this many bytes of it.
const piece_size = 32 << 10

// The pages that a listing had to leave out.
pub data Gaps { damaged: Size = 0, unreadable: Size = 0 }

pub fn print_rows(take source: Engine) -> Gaps {
  print_pages(source, (_, position, found, edit output) => found.each_slot((number, slot) => {
    :row(row) = slot else return
    output.extend("{RowId { page: position, number }} ")
    output.extend(row)
    output.push('\n')
  }))
}

pub fn print_map(take source: Engine) -> Gaps {
  print_pages(source, (listed, position, found, edit output) => {
    output.extend("page={position} {compare(listed.map.entries[position], found.free())}\n")
  })
}

fn compare(entry: u8, free: Free) -> Text {
  right = free_map.entry_for(free)
  verdict = if entry < right { "low" } else if entry > right { "high" } else { "right" }
  "free={free} shown={Int(entry) * free_map.step} {verdict}"
}

test compare {
  1, 63 => "free=63 shown=32 right"
  1, 64 => "free=64 shown=32 low"
  2, 63 => "free=63 shown=64 high"
}

// Whoever reads the output may be waiting for the table. So one task goes through the pages and
// lets go of the table, without ever waiting for the other, which prints. A file takes each piece
// at once.
fn print_pages(take source: Engine, describe: fn(Engine, Size, Page, edit List<u8>)) -> Gaps {
  var held: Engine? = source
  Queue<List<u8>>.new(Size.largest()).with_handle(pieces => {
    (gaps, _) = tasks.all(
      () => {
        gaps = list_pages(held.take() else panic("a table is listed once"), describe, piece => {
          is_sent = queue.put(pieces, piece)
          _ = tasks.sleep(0s)  // The other task gets a turn.
          is_sent
        })

        queue.close(pieces)
        gaps
      },
      () => while queue.pop(pieces) is :ok(piece) { print(piece) },
    )

    gaps
  })
}

// Goes on past a page that's damaged or can't be read, so that the rest can be rescued. `send`
// returns false once the output has failed.
fn list_pages(
  take source: Engine,
  describe: fn(Engine, Size, Page, edit List<u8>),
  send: fn(take List<u8>) -> Bool,
) -> Gaps {
  var gaps = Gaps {}, output = List<u8>()
  for position in 0..source.heap.page_count {
    source.heap.with_page(
      position,
      found => describe(source, position, found, edit output),
    ) catch e {
      match e {
        DamagedPage(damage) => {
          Log.line("rowroom: {damage}")
          gaps.damaged += 1
        }
        io.Error(_) => {
          Log.line("rowroom: page {position} can't be read")
          gaps.unreadable += 1
        }
      }
    }

    if output.size >= piece_size or position == source.heap.page_count - 1 {
      if not send(replace(edit output, [])) { break }
    }
  }

  gaps
}

fn print(piece: [u8]) {
  // After `| head`, an ordinary print ends the program quietly, as it does other tools.
  io.write_stdout(piece) catch io.Error { reason: :closed, .. } {
    io.with_stdout(add => add(piece))
  }
}
