// Does to a table's files what people and backup tools do, between commands and in the middle of
// them. Whatever that is, no answered row may be lost, and no other file may change.
import file_details
import io
import random
import system { FakeDisk, FakeLog }
import ./engine { Engine }
import ./helpers { open_table, read_table }
import ./row_id { RowId }
import ./table_folder

with Fs, Disk, FileInfo, FileControl = FakeDisk.new(), Log = FakeLog {}

table File | path: Path {
  heap     | "yard/heap"
  log      | "yard/log"
  map      | "yard/map"
  notes    | "notes"
}

// The names that a hard link may take over.
table Link      | path: Path {
  map           | "yard/map"
  snapshot_heap | "snapshot/heap"
  snapshot_log  | "snapshot/log"
  snapshot_map  | "snapshot/map"
}

type Request = insert | sweep | trim | checkpoint

type Step =
  | request(Request)  // this starts a command, unless one is running
  | kill
  | link(File, Link)
  | link_all
  | unlink_all
  | use_snapshot
  | swap(File, during: Request?)  // a request may come while the name leads nowhere

const notes = "crane 4 is out of order"

type Yard {
  running: Engine? = none,
  swapped: List<Text> = [],  // the files that have been swapped since that command started
  answered: List<(RowId, Text)> = [],
}

fn name_count(path: Path) -> Int { file_details.metadata(path, follow: false)?.links else 0 }

fn contents() -> List<List<u8>?> {
  File.all.map(file => if io.exists(file.path) { io.read(file.path) } else { none })
}

// Returns none if the table was refused, as it has to be just while it has a second name.
fn start() -> Engine? {
  if name_count("yard/heap") <= 1 and name_count("yard/log") <= 1 { return open_table("yard", 1) }

  before = contents()
  for is_reader in [false, true] {
    refusal = {
      _ = if is_reader { read_table("yard") } else { open_table("yard", 1) }
      "the table was taken"
    } catch e {
      "{e}"
    }

    expect refusal.contains("hard link") and contents() == before
  }

  none
}

// A command may only stop at a file that was swapped, and has to name it.
fn Yard.request(edit self, request: Request) {
  if @running is none { (@running, @swapped) = (start(), []) }
  @carry_out(request) catch e {
    expect @swapped.any(name => name != "map" and "{e}".contains("yard/{name}"))
    @running = none
  }
}

fn Yard.carry_out(edit self, request: Request) {
  edit opened = @running else return
  match request {
    :insert => {
      row = "job {@answered.size} ".repeat(500)
      id = opened.insert(0, row)
      opened.commit()
      @answered.push((id, row))
    }
    :sweep => _ = opened.sweep()
    :trim => {
      expect opened.delete(opened.insert(0, "x".repeat(8152)))
      opened.release(0)
      expect opened.trim().removed == 1
      opened.checkpoint()
    }
    :checkpoint => opened.checkpoint()
  }
}

fn Yard.swap(edit self, file: File, during: Request?) {
  if not io.exists(file.path) { return }

  moved: Path = "snapshot/old {Fs.changes_tried}"
  io.rename(file.path, moved)
  @swapped.push(file.name)
  if @running is not none and during is some(request) { @request(request) }

  // Like `cp`, this writes in place if the name has been taken again.
  copied = io.open_to_write(file.path)
  copied.resize(0)
  copied.write_at(0, io.read(moved))
}

fn link(file: File, name: Link) {
  if file is :map and name is :map { return }

  io.remove(name.path)
  if io.exists(file.path) { file_details.make_hard_link(file.path, name.path) }
}

fn Yard.take_step(edit self, step: Step) {
  match step {
    :request(request) => @request(request)
    :kill => @running = none
    :link(file, name) => link(file, name)
    :link_all => {
      link(:heap, :snapshot_heap)
      link(:log, :snapshot_log)
      link(:map, :snapshot_map)
    }
    :unlink_all => {
      io.remove("yard/map")
      for name in io.list_names("snapshot") { io.remove("snapshot/{name}") }
    }
    :use_snapshot => {
      // It needn't be a table that works.
      var snapshot = open_table("snapshot", 1) catch _ { return }
      _ = snapshot.insert(0, "only in the snapshot")
      snapshot.checkpoint()
    }
    :swap(file, during) => @swap(file, during)
  }
}

fn check_steps(steps: [Step]) {
  table_folder.create("yard")
  io.make_folders("snapshot")
  io.save("notes", notes)

  var yard = Yard {}
  for step in steps + [Step.kill, :unlink_all] { yard.take_step(step) }

  expect io.read_text("notes") == notes
  reopened = open_table("yard", 0)
  for (id, row) in yard.answered { expect reopened.heap.get(id) == row.bytes }
}

test "whatever is done to its files, a table keeps its answered rows" (steps: List<Step>) {
  check_steps(steps)
}

// Generated lists are short, and seldom get far between two links.
test "a table keeps its answered rows through a long day of links, swaps and kills" {
  var rng = random.new(each(1..=20))
  check_steps(List.filled_by(60, _ => match rng.below(21) {
    0..=1 => Step.kill
    2..=3 => :link(File.all[rng.below(4)], Link.all[rng.below(4)])
    4 => :link_all
    5..=6 => :unlink_all
    7..=8 => :use_snapshot
    9 => :request(:sweep)
    10..=11 => :request(:checkpoint)
    12 => :request(:trim)
    13..=14 => :swap(File.all[rng.below(4)], none)
    15 => :swap(File.all[rng.below(4)], Request.all[rng.below(4)])
    else => :request(:insert)
  }))
}
