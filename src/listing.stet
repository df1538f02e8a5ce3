// Prints a table's rows, or its map beside the truth. Neither corrects an entry.
import io
import ./engine { Engine }
import ./free_map
import ./heap { DamagedPage }
import ./page { Free, Page }
import ./row_id { RowId }

// The pages that a listing had to leave out.
pub data Gaps { damaged: Size = 0, unreadable: Size = 0 }

pub fn print_rows(source: Engine) -> Gaps {
  print_pages(source, (position, found, edit output) => found.each_row((number, row) => {
    output.extend("{RowId { page: position, number }} ")
    output.extend(row)
    output.push('\n')
  }))
}

pub fn print_map(source: Engine) -> Gaps {
  print_pages(source, (position, found, edit output) => {
    output.extend("page={position} {compare(source.map.entries[position], found.free())}\n")
  })
}

fn compare(entry: u8, free: Free) -> Text {
  right = free_map.entry_for(free)
  verdict = if entry < right { "low" } else if entry > right { "high" } else { "right" }
  "free={free} shown={Int(entry) * free_map.step} {verdict}"
}

test compare {
  1, 63 => "free=63 shown=32 right"
  1, 64 => "free=64 shown=32 low"
  2, 63 => "free=63 shown=64 high"
}

// Goes on past a page that's damaged or can't be read, so that the rest can be rescued.
fn print_pages(source: Engine, describe: fn(Size, Page, edit List<u8>)) -> Gaps {
  var gaps = Gaps {}, output = List<u8>()
  io.with_stdout(
    print => for position in 0..source.heap.page_count {
      output.clear()
      source.heap.with_page(position, found => describe(position, found, edit output)) catch e {
        match e {
          DamagedPage(damage) => {
            Log.line("rowroom: {damage}")
            gaps.damaged += 1
          }
          io.Error(_) => {
            Log.line("rowroom: page {position} can't be read")
            gaps.unreadable += 1
          }
        }
      }

      print(output)
    }
  )

  gaps
}
