// Puts pages back as they were at earlier checkpoints, as a disk that lost their writes would.
// Rows may be gone after that, but no request may change what any other id gives.
import io
import random
import system { FakeDisk }
import ./engine { Engine, NoRoomToMove }
import ./heap { DamagedPage }
import ./helpers { open_table }
import ./row_id { RowId }
import ./table_folder

with Fs, Disk, FileInfo, FileControl = FakeDisk.new()

type RowSize = Int where 0 <= it <= 8100

type Step =
  | insert(RowSize)
  | update(choice: u8, RowSize)
  | delete(choice: u8)
  | trim
  | checkpoint
  | power_cut(seed: u8)
  | lose_writes(page: u8, age: u8)

type Outcome = found(List<u8>) | missing | refused(page: Size)

type Yard {
  real: Engine,
  ids: List<RowId> = [],
  heap_files: List<List<u8>> = [],  // as each checkpoint left it
}

fn Yard.outcomes(self) -> List<Outcome> {
  @ids.map(id => {
    row = @real.heap.get(id) catch e {
      DamagedPage(damage) = e else panic("{e}")
      return :refused(damage.position)
    }

    :found(row else return :missing)
  })
}

fn Yard.checkpoint(edit self) {
  @real.checkpoint()
  @heap_files.push(io.read("yard/heap"))
}

fn Yard.restart(edit self, seed: u8) {
  @real.commit()
  Disk.restart(seed)
  @real = open_table("yard", 1)
}

fn Yard.lose_writes(edit self, page: u8, age: u8) {
  @checkpoint()
  if @real.heap.page_count() == 0 { return }

  start = Int(page) % @real.heap.page_count() * 8192
  older = @heap_files[max(@heap_files.size - 1 - Int(age), 0)]
  if older.slice(start, start + 8192) is some(image) {
    io.open_to_write("yard/heap").write_at(start, image)
    io.sync("yard/heap")
  }
}

// Returns the id whose row it has changed, if any. An updated row begins with its own id.
fn Yard.take_step(edit self, step: Step) -> RowId? {
  match step {
    :insert(size) => {
      id = @real.insert(0, "-".repeat(size))
      @ids.push_unique(id)
      return id
    }
    :update(choice, size) => if not @ids.is_empty() {
      id = @ids[Int(choice) % @ids.size]
      if @real.update(0, id, "{id} {"-".repeat(size)}") { return id }
    }
    :delete(choice) => if not @ids.is_empty() {
      id = @ids[Int(choice) % @ids.size]
      if @real.delete(id) { return id }
    }
    :trim => {
      @real.release(0)
      _ = @real.trim()
    }
    :checkpoint => @checkpoint()
    :power_cut(seed) => @restart(seed)
    :lose_writes(page, age) => @lose_writes(page, age)
  }

  none
}

fn check_steps(steps: [Step]) {
  table_folder.create("yard")
  var yard = Yard { real: open_table("yard", 1) }
  for step in steps {
    before = yard.outcomes()
    changed = yard.take_step(step) catch e {
      expect e is DamagedPage(_) | NoRoomToMove(_)
      none
    }

    for at, outcome in yard.outcomes() {
      id = yard.ids[at]
      if id != changed and step is not :lose_writes(_, _) { expect outcome == before[at] }
      if outcome is :found(row) { expect row.starts_with("{id} ") or not row.has(':') }
    }
  }
}

test "whichever writes are lost, an id only reaches its own row" (steps: List<Step>) {
  check_steps(steps)
}

// Few rows and many updates, so that rows keep moving into pages that have lost some.
test "an id only reaches its own row as rows keep moving and writes keep being lost" {
  var rng = random.new(each(1..=20))
  check_steps(List.filled_by(150, done => match if done < 8 { 0 } else { rng.below(20) } {
    0 => Step.insert(rng.below(3000))
    1 => :delete(u8(rng.below(256)))
    2..=3 => :trim
    4 => :power_cut(u8(rng.below(256)))
    5..=6 => :checkpoint
    7..=8 => :lose_writes(u8(rng.below(256)), u8(1 + rng.below(3)))
    else => :update(u8(rng.below(256)), rng.below(8101) >> rng.below(2))
  }))
}
