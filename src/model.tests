// Runs generated steps on the engine and on a plain list of rows, and checks the rules in NOTES.md
// after each. The sizes here are worked out from README.md, and not by the engine's code.
import io
import random
import system { FakeDisk }
import ./engine { Engine, NoRoomToMove, Trim }
import ./helpers { open_table }
import ./row_id { RowId }
import ./table_folder

with Fs, Disk, FileInfo, FileControl = FakeDisk.new()

const writer_count = 3
type Writer = Int where 0 <= it < writer_count
type RowSize = Int where 0 <= it <= 8152

type Step =
  | insert(Writer, RowSize)
  | update(Writer, choice: u8, RowSize)
  | delete(choice: u8)
  | release(Writer)
  | commit
  | checkpoint
  | sweep
  | trim
  | power_cut(seed: u8)
  | replace_map(entries: List<u8>)

data Row { id: RowId, contents: List<u8>, moved_to: Int? = none }

fn Row.takes_of(self, page: Int) -> Int {
  if page == (@moved_to else @id.page) {
    8 + @contents.size
  } else if page == @id.page {
    20
  } else {
    0
  }
}

type Model {
  rows: List<Row> = [],
  committed: List<Row> = [],
  used_ids: Set<RowId> = Set(),  // every id that was ever committed
  new_ids: Set<RowId> = Set(),   // those given out since, even to rows that have gone again
  pages: Map<Int, Int> = Map(),  // the page that each writer last inserted or moved a row into
}

fn Model.free(self, page: Int) -> Int { 8176 - @rows.sum(row => row.takes_of(page)) }

fn Model.is_anothers(self, page: Int, writer: Int) -> Bool {
  @pages.any((other, held) => other != writer and held == page)
}

fn Model.commit(edit self) {
  @committed = @rows
  @used_ids.add_all(@new_ids)
  @new_ids.clear()
}

fn check_insert(edit real: Engine, edit model: Model, writer: Writer, size: RowSize) {
  before = copy real.map.entries
  contents = List.filled(size, u8.wrap(model.rows.size))
  id = real.insert(writer, contents)
  expect not model.is_anothers(id.page, writer)
  expect not model.used_ids.has(id) and not model.new_ids.has(id)

  if real.heap.page_count() > before.size {
    for page, entry in before {
      has_room = Int(entry) * 32 >= size + 8 and model.free(page) >= size + 8
      expect not has_room or model.is_anothers(page, writer)
    }
  }

  model.rows.push(Row { id, contents })
  model.new_ids.add(id)
  model.pages[writer] = id.page

  // An insert only ever changes an entry to the truth.
  for page, entry in real.map.entries {
    expect entry == model.free(page) / 32 or (page != id.page and entry == before[page])
  }
}

// The first page that really has the room, of the writer's own and then those that the map offers.
fn Model.page_for_insert(self, writer: Writer, size: RowSize, entries: [u8]) -> Int {
  if @pages.get(writer) is some(own) and @free(own) >= size + 8 { return own }
  for page, entry in entries {
    has_room = Int(entry) * 32 >= size + 8 and @free(page) >= size + 8
    if has_room and not @is_anothers(page, writer) { return page }
  }

  entries.size
}

fn check_update(edit real: Engine, edit model: Model, writer: Writer, index: Size, size: RowSize) {
  before = copy real.map.entries
  was = copy model.rows[index]
  contents = List.filled(size, u8.wrap(was.contents.size + 1))
  home = was.id.page
  can_go_home = model.free(home) + was.takes_of(home) >= size + 8
    and (was.moved_to is none or not model.is_anothers(home, writer))

  var moved_to: Int? = none, is_placed_anew = false
  if not can_go_home {
    if was.moved_to is some(page) and model.free(page) + was.takes_of(page) >= size + 8 {
      moved_to = page
    } else if was.moved_to is none and was.contents.size + model.free(home) < 12 {
      expect real.update(writer, was.id, contents) fails NoRoomToMove { id: was.id }
      expect real.map.entries == before
      return
    } else {
      page = model.page_for_insert(writer, size, before)
      model.pages[writer] = page
      (moved_to, is_placed_anew) = (page, true)
    }
  }

  expect real.update(writer, was.id, contents)
  model.rows[index] = Row { id: was.id, contents, moved_to }
  expect real.heap.page_count() == max(before.size, (moved_to else 0) + 1)
  if is_placed_anew {
    guest_slot = (real.heap.locate(was.id) else panic("the row should be there")).place
    expect not model.used_ids.has(guest_slot) and model.new_ids.add(guest_slot)
    expect real.heap.get(guest_slot) is none
    expect not real.update(writer, guest_slot, "") and not real.delete(guest_slot)
  }

  for page, entry in real.map.entries {
    is_changed = page == moved_to
      or page == was.moved_to
      or (page == home and (moved_to is none or is_placed_anew))
    is_right = entry == model.free(page) / 32
    expect if is_changed {
      is_right
    } else {
      entry == before[page] or (is_placed_anew and is_right)
    }
  }
}

fn check_trim(edit real: Engine, model: Model) {
  before = copy real.map.entries
  var left = before.size
  while left > 0 and model.free(left - 1) == 8176 and not model.pages.values().has(left - 1) {
    left -= 1
  }

  expect real.trim() == Trim { removed: before.size - left }
  expect real.heap.page_count() == left and real.map.entries == before[..left]
}

fn restart(edit real: Engine, edit model: Model) {
  real = open_table("yard", writer_count)
  model.rows = model.committed
  model.new_ids.clear()
  model.pages.clear()
}

fn take_step(edit real: Engine, edit model: Model, step: Step) {
  match step {
    :insert(writer, size) => check_insert(edit real, edit model, writer, size)
    :update(writer, choice, size) => if not model.rows.is_empty() {
      check_update(edit real, edit model, writer, Int(choice) % model.rows.size, size)
    }
    :delete(choice) => if not model.rows.is_empty() {
      Row { id, moved_to, .. } = model.rows.remove(Int(choice) % model.rows.size)
      expect real.delete(id)
      expect not real.delete(id)
      for page in [id.page, moved_to else id.page] {
        expect real.map.entries[page] == model.free(page) / 32
      }
    }
    :release(writer) => {
      real.release(writer)
      model.pages.swap_remove(writer)
    }
    :commit => {
      real.commit()
      model.commit()
    }
    :checkpoint => {
      real.checkpoint()
      model.commit()
      expect Fs.files["yard/heap"].size == real.heap.page_count() * 8192
    }
    :sweep => {
      _ = real.sweep()
      for page, entry in real.map.entries { expect entry == model.free(page) / 32 }
    }
    :trim => check_trim(edit real, model)
    :power_cut(seed) => {
      Disk.restart(seed)
      restart(edit real, edit model)
    }
    :replace_map(entries) => {
      Disk.kill_process()
      io.save("yard/map", entries)
      restart(edit real, edit model)
    }
  }
}

fn check_steps(steps: [Step]) {
  table_folder.create("yard")
  var real = open_table("yard", writer_count), model = Model {}
  for step in steps {
    take_step(edit real, edit model, step)
    for row in model.rows { expect real.heap.get(row.id) == row.contents }

    // So there are no other rows either.
    for page in 0..real.heap.page_count() { expect real.heap.free(page) == model.free(page) }
    for writer, held in real.claims { expect held == model.pages.get(writer) }
  }
}

test "the engine agrees with a plain list of rows" (steps: List<Step>) { check_steps(steps) }

// Generated lists are short, so this one fills many pages, with rows that come and go.
test "the engine agrees with a plain list of rows through a long day in the yard" {
  var rng = random.new(each(1..=3))
  check_steps(List.filled_by(250, _ => match rng.below(30) {
    0 => Step.power_cut(u8(rng.below(256)))
    1 => :replace_map(List.filled_by(rng.below(30), _ => u8(rng.below(256))))
    2 => :sweep
    3 => :checkpoint
    4 => :release(rng.below(writer_count))
    5..=10 => :commit
    11..=16 => :delete(u8(rng.below(256)))
    else => :insert(rng.below(writer_count), rng.below(8153) >> rng.below(6))
  }))
}

// Few rows and many updates, so that each row moves again and again.
test "the engine agrees with a plain list of rows as they grow and shrink" {
  var rng = random.new(each(1..=5))
  check_steps(
    List.filled_by(
      250,
      done => match if done < 20 { 9 } else if done == 20 { 4 } else { rng.below(30) } {
        0 => Step.power_cut(u8(rng.below(256)))
        1 => :replace_map(List.filled_by(rng.below(30), _ => u8(rng.below(256))))
        2 => :checkpoint
        3 => :release(rng.below(writer_count))
        4..=7 => :commit
        8 => :delete(u8(rng.below(256)))
        9..=11 => :insert(rng.below(writer_count), rng.below(8153) >> rng.below(6))
        else =>
          :update(rng.below(writer_count), u8(rng.below(256)), rng.below(8153) >> rng.below(3))
      },
    )
  )
}

// The table fills and drains by turns, so that the same pages go and come back again and again.
test "the engine agrees with a plain list of rows as the file grows and is trimmed" {
  var rng = random.new(each(1..=5))
  check_steps(List.filled_by(400, done => match rng.below(30) {
    0 => Step.power_cut(u8(rng.below(256)))
    1 => :replace_map(List.filled_by(rng.below(30), _ => u8(rng.below(256))))
    2 => :checkpoint
    3..=6 => :release(rng.below(writer_count))
    7..=11 => :commit
    12..=16 => :trim
    17..=18 => :update(rng.below(writer_count), u8(rng.below(256)), rng.below(8153))
    else => if done % 50 < 20 {
      :insert(rng.below(writer_count), rng.below(8153) >> rng.below(2))
    } else {
      :delete(u8(rng.below(256)))
    }
  }))
}
