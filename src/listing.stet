// Prints a table's rows, or its map beside the truth. Neither corrects an entry.
import io
import ./engine { Engine }
import ./free_map
import ./heap { DamagedPage }
import ./page { Free, Page }
import ./row_id { RowId }

// Returns false if a page was damaged.
pub fn print_rows(source: Engine) -> Bool {
  print_pages(source, (position, found, edit output) => found.each_row((number, row) => {
    output.extend("{RowId { page: position, number }} ")
    output.extend(row)
    output.push('\n')
  }))
}

// Returns false if a page was damaged.
pub fn print_map(source: Engine) -> Bool {
  print_pages(source, (position, found, edit output) => {
    output.extend("page={position} {compare(source.map.entries[position], found.free())}\n")
  })
}

fn compare(entry: u8, free: Free) -> Text {
  right = free_map.entry_for(free)
  verdict = if entry < right { "low" } else if entry > right { "high" } else { "right" }
  "free={free} shown={Int(entry) * free_map.step} {verdict}"
}

test compare {
  1, 63 => "free=63 shown=32 right"
  1, 64 => "free=64 shown=32 low"
  2, 63 => "free=63 shown=64 high"
}

// Goes on past a damaged page, so that the rest of the table can be rescued.
fn print_pages(source: Engine, describe: fn(Size, Page, edit List<u8>)) -> Bool {
  var is_intact = true, output = List<u8>()
  io.with_stdout(
    print => for position in 0..source.heap.page_count {
      output.clear()
      source.heap.with_page(
        position,
        found => describe(position, found, edit output),
      ) catch DamagedPage(damage) {
        Log.line("rowroom: {damage}")
        is_intact = false
      }

      print(output)
    }
  )

  is_intact
}
