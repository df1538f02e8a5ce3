import file_details
import system { FakeDisk }
import ./helpers { here }

with Fs, Disk, FileInfo, FileControl = FakeDisk.new()

test "a file that's missing, short or long still gives one entry for each page" {
  expect load(here(), 2).entries(2) == [0, 0]
  io.save("map", [7, 8, 9])
  expect load(here(), 2).entries(2) == [7, 8]
  expect load(here(), 4).entries(4) == [7, 8, 9, 0]
}

test "a save writes only the blocks that changed" {
  var entries = List.filled(3 * block_size, u8(1))
  io.save("map", entries)
  var file = load(here(), entries.size)

  // This mark survives unless its block is written.
  io.open_to_write("map").write_at(0, [99])
  entries[block_size] = 2
  entries.push(3)
  file.save(here(), entries)
  expect io.read("map") == [u8(99)] + entries[1..]
}

test "a save that failed is made up by the next" {
  io.save("map", [1, 1])
  var file = load(here(), 2)
  Fs.failing_changes = [0]
  expect file.save(here(), [2, 2]) fails io.Error { .. }

  file.save(here(), [1, 1])
  expect io.read("map") == [1, 1]
}

test "a file that has another name keeps its bytes, even a read-only one, and the map is whole" {
  var entries = List.filled(2 * block_size, u8(1))
  io.save("notes", entries)
  file_details.chmod("notes", each(0o644, 0o444))
  file_details.make_hard_link("notes", "map")
  var file = load(here(), entries.size)

  entries[0] = 2
  if each(false, true) { file.save(here(), entries) } else { file.save_durably(here(), entries) }
  expect io.read("map") == entries and io.read("notes").all(byte => byte == 1)
}
