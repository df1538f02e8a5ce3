// The map's entries on disk, one byte for each page. The file has no log and no checksum, since
// any bytes at all will do.
import io
import ./file_names

const block_size = 4096

// `saved` is what the file is known to begin with.
pub type MapFile { saved: List<u8> }

// Reads the file. One that's missing or can't be read knows of no room.
pub fn load(folder: io.Folder, page_count: Size) -> MapFile {
  saved = read_start(folder, page_count) catch e {
    if e.reason is not :missing { Log.line("rowroom: going on without the map: {e}") }
    []
  }

  MapFile { saved }
}

fn read_start(folder: io.Folder, size: Size) -> List<u8> {
  var start = List<u8>()
  folder.open("map").read_with(max_bytes: size, piece => start.extend(piece))
  start
}

// Returns an entry for each page, which is zero where the file has none.
pub fn MapFile.entries(self, page_count: Size) -> List<u8> {
  claim result.size == page_count

  var entries = copy @saved.first_items(page_count)
  entries.grow_to(page_count, 0)
  entries
}

// Writes the blocks that have changed, with no sync.
pub fn MapFile.save(edit self, folder: io.Folder, entries: [u8]) {
  if entries == @saved { return }

  @leave_shared_file(folder)

  // If a write fails, nothing is known about the file any more.
  before = replace(edit @saved, [])
  file = folder.open_to_write("map", durable: false)
  for start in 0..entries.size by block_size {
    end = min(start + block_size, entries.size)
    if before.slice(start, end) != entries[start..end] { file.write_at(start, entries[start..end]) }
  }

  file.resize(entries.size)
  @saved = entries
}

// Replaces the whole file, so that a crash can't undo it.
pub fn MapFile.save_durably(edit self, folder: io.Folder, entries: [u8]) {
  @leave_shared_file(folder)
  @saved.clear()
  folder.save("map", entries)
  @saved = entries
}

// A file that has another name isn't ours to write, so the map starts again in a new one.
fn MapFile.leave_shared_file(edit self, folder: io.Folder) {
  if not file_names.has_other_names(folder, "map") { return }

  @saved.clear()
  folder.remove("map", durable: false)
}
