// Runs generated steps on the engine and on a plain list of rows, and checks the rules in NOTES.md
// after each. The sizes here are worked out from README.md, and not by the engine's code.
import io
import random
import system { FakeDisk }
import ./engine { Engine }
import ./row_id { RowId }

with Fs, Disk, FileInfo, FileControl = FakeDisk.new()

const writer_count = 3
type Writer = Int where 0 <= it < writer_count
type RowSize = Int where 0 <= it <= 8152

type Step =
  | insert(Writer, RowSize)
  | delete(choice: u8)
  | release(Writer)
  | commit
  | checkpoint
  | sweep
  | power_cut(seed: u8)
  | replace_map(entries: List<u8>)

data Row { id: RowId, contents: List<u8> }

type Model {
  rows: List<Row> = [],
  committed: List<Row> = [],
  used_ids: Set<RowId> = Set(),  // every id that was ever committed
  new_ids: Set<RowId> = Set(),   // those given out since, even to rows that have gone again
  pages: Map<Int, Int> = Map(),  // the page that each writer last inserted into
}

fn Model.free(self, page: Int) -> Int {
  8176 - @rows.filter(row => row.id.page == page).sum(row => 8 + row.contents.size)
}

fn Model.is_anothers(self, page: Int, writer: Int) -> Bool {
  @pages.any((other, held) => other != writer and held == page)
}

fn Model.commit(edit self) {
  @committed = @rows
  @used_ids.add_all(@new_ids)
  @new_ids.clear()
}

fn check_insert(edit real: Engine, edit model: Model, writer: Writer, size: RowSize) {
  before = copy real.map.entries
  contents = List.filled(size, u8.wrap(model.rows.size))
  id = real.insert(writer, contents)
  expect not model.is_anothers(id.page, writer)
  expect not model.used_ids.has(id) and not model.new_ids.has(id)

  if real.heap.page_count > before.size {
    for page, entry in before {
      has_room = Int(entry) * 32 >= size + 8 and model.free(page) >= size + 8
      expect not has_room or model.is_anothers(page, writer)
    }
  }

  model.rows.push(Row { id, contents })
  model.new_ids.add(id)
  model.pages[writer] = id.page

  // An insert only ever changes an entry to the truth.
  for page, entry in real.map.entries {
    expect entry == model.free(page) / 32 or (page != id.page and entry == before[page])
  }
}

fn restart(edit real: Engine, edit model: Model) {
  real = engine.open("yard", writer_count)
  model.rows = model.committed
  model.new_ids.clear()
  model.pages.clear()
}

fn take_step(edit real: Engine, edit model: Model, step: Step) {
  match step {
    :insert(writer, size) => check_insert(edit real, edit model, writer, size)
    :delete(choice) => if not model.rows.is_empty() {
      id = model.rows.remove(Int(choice) % model.rows.size).id
      expect real.delete(id)
      expect not real.delete(id)
      expect real.map.entries[id.page] == model.free(id.page) / 32
    }
    :release(writer) => {
      real.release(writer)
      model.pages.swap_remove(writer)
    }
    :commit => {
      real.commit()
      model.commit()
    }
    :checkpoint => {
      real.checkpoint()
      model.commit()
    }
    :sweep => {
      _ = real.sweep()
      for page, entry in real.map.entries { expect entry == model.free(page) / 32 }
    }
    :power_cut(seed) => {
      Disk.restart(seed)
      restart(edit real, edit model)
    }
    :replace_map(entries) => {
      Disk.kill_process()
      io.save("yard/map", entries)
      restart(edit real, edit model)
    }
  }
}

fn check_steps(steps: [Step]) {
  engine.create("yard")
  var real = engine.open("yard", writer_count), model = Model {}
  for step in steps {
    take_step(edit real, edit model, step)
    for row in model.rows { expect real.heap.get(row.id) == row.contents }

    // So there are no other rows either.
    for page in 0..real.heap.page_count { expect real.heap.free(page) == model.free(page) }
  }
}

test "the engine agrees with a plain list of rows" (steps: List<Step>) { check_steps(steps) }

// Generated lists are short, so this one fills many pages, with rows that come and go.
test "it does so through a long day in the yard" {
  var rng = random.new(each(1..=3))
  check_steps(List.filled_by(250, _ => match rng.below(30) {
    0 => Step.power_cut(u8(rng.below(256)))
    1 => :replace_map(List.filled_by(rng.below(30), _ => u8(rng.below(256))))
    2 => :sweep
    3 => :checkpoint
    4 => :release(rng.below(writer_count))
    5..=10 => :commit
    11..=16 => :delete(u8(rng.below(256)))
    else => :insert(rng.below(writer_count), rng.below(8153) >> rng.below(6))
  }))
}
