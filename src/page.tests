type Step =
  | insert(Sample)
  | add_guest(lowest: Small, RowSize)
  | replace(Number, Sample)
  | delete(Number)
  | delete_row(Number)
  | reread

type RowSize = Int where 0 <= it <= 3000
type Small = Int where 0 <= it <= 6

// A row's number or a guest's, from the few that a short test reaches.
data Number { is_guest: Bool, offset: Small }

fn Number.value(self) -> Int {
  @offset + if @is_guest { first_guest } else { 0 }
}

// A slot that owns its bytes.
type Sample = row(RowSize, filler: u8) | guest(RowSize, filler: u8) | forward(Wide, Wide)
type Wide = Int where 0 <= it < 1 << 48

fn Sample.size(self) -> Int {
  match self {
    :row(size, _) | :guest(size, _) => size + 8
    :forward(_, _) => 20
  }
}

fn Sample.with_slot(self, use: fn(Slot)) {
  match self {
    :row(size, filler) => use(:row(List.filled(size, filler)))
    :guest(size, filler) => use(:guest(List.filled(size, filler)))
    :forward(page, number) => use(:forward(RowId { page, number }))
  }
}

fn Page.expect_slots(self, model: [(Int, Sample)]) {
  var seen = 0
  @each_slot((number, slot) => {
    expect number == model[seen].0 and @get(number) == slot
    model[seen].1.with_slot(expected => { expect slot == expected })
    seen += 1
  })

  expect seen == model.size
  expect @free() == 8176 - model.sum(entry => entry.1.size())
}

test "a page agrees with a plain list of slots" (steps: List<Step>) {
  var page = Page.empty(), model = List<(Int, Sample)>(), inserts = 0, last_guest = 0
  for step in steps {
    match step {
      :insert(sample) => if sample.size() <= page.free() {
        inserts += 1
        sample.with_slot(slot => { expect page.insert(slot) == inserts })
        model.push((inserts, sample))
      }
      :add_guest(lowest, size) => if size + 8 <= page.free() {
        inserts += 1
        last_guest = max(first_guest + lowest, last_guest + 1)
        expect page.add_guest(first_guest + lowest, List.filled(size, u8(7))) == last_guest
        model.push((last_guest, :guest(size, 7)))
      }
      :replace(drawn, sample) => if model.find_where(entry => entry.0 == drawn.value())
          is some(at) {
        number = drawn.value()
        room = page.free() + model[at].1.size()
        expect page.room_to_replace(number) == room
        if sample.size() <= room and (number < first_guest or sample is :guest(_, _)) {
          sample.with_slot(slot => page.replace(number, slot))
          model[at] = (number, sample)
        }
      }
      :delete(drawn) => {
        number = drawn.value()
        expect page.delete(number) == model.any(entry => entry.0 == number)
        expect page.get(number) is none
        model.retain(entry => entry.0 != number)
      }
      :delete_row(drawn) => {
        number = drawn.value()
        is_row = model.any(entry => entry.0 == number and entry.1 is :row(_, _))
        expect page.delete_row(number) == is_row
        if is_row { model.retain(entry => entry.0 != number) }
      }
      :reread => {
        page = decode(3, page.encode(3)) else panic("a page didn't read back")
        last_guest = model.map(entry => entry.0).max() else 0
      }
    }

    page.expect_slots(model)
  }
}

test "a page can be filled to its last byte" {
  var page = Page.empty()
  for _ in 0..1022 { _ = page.insert(:row("")) }
  expect page.free() == 0
  expect page.encode(0).size == page_size
  expect decode(0, page.encode(0)) == page
}

test "a row in the middle can grow to the page's last byte, and keeps its place" {
  var page = Page.empty()
  for row in ["a".repeat(3000), "b", "c".repeat(3000)] { _ = page.insert(:row(row)) }
  expect page.room_to_replace(2) == 2160 and page.room_to_replace(4) is none

  page.replace(2, :row("x".repeat(2152)))
  page.expect_slots([(1, :row(3000, 'a')), (2, :row(2152, 'x')), (3, :row(3000, 'c'))])
  expect page.free() == 0 and page.next_number == 4
}

test "a page that's changed, cut short, misplaced or blank is refused" {
  var page = Page.empty()
  _ = page.insert(:row("lift MSKU1"))
  image = page.encode(7)
  expect decode(7, image) == page
  expect decode(8, image) is none
  expect decode(0, List.filled(page_size, u8(0))) is none

  for at in 0..image.size {
    var changed = copy image
    changed[at] ^= 1
    expect decode(7, changed) is none
    expect decode(7, image[..at]) is none
  }
}

// No Page can have bad records, so this lays the bytes out by hand.
fn image_of(next_number: u64, records: [u8]) -> List<u8> {
  contents = concat([u32(records.size).le_bytes(), next_number.le_bytes(), records])
  concat([checksum(0, contents).le_bytes(), contents])
}

test "a page with a good checksum and bad records is refused" {
  var page = Page.empty()
  _ = page.insert(:row("lift MSKU1"))
  expect decode(0, image_of(2, page.records)) == page
  expect decode(0, image_of(2, page.records[..12])) is none
  expect decode(0, image_of(1, page.records)) is none
  expect decode(0, image_of(2, page.records + page.records)) is none
}

test "a record's tag says what it holds, and a row's is its size, as it was before rows moved" {
  body = "ab\0\0\0\0cd\0\0\0\0"
  (tag, expected) = each<(u16, Slot?)>(
    (0x000c, :row(body)),
    (0x200c, :guest(body)),
    (0x400c, :forward(RowId { page: 0x6261, number: 0x6463 })),
    (0x600c, none),
    (0x800c, none),
  )

  found = decode(0, image_of(2, concat([tag.le_bytes(), [1, 0, 0, 0, 0, 0], body])))
  expect (found is none) == (expected is none)
  if found is some(page) { expect page.get(1) == expected }
}

test "a forward that's the wrong size is refused" {
  expect decode(0, image_of(2, [0, 0x40, 1, 0, 0, 0, 0, 0])) is none
}

test "guest numbers are only for guests, and have to rise" {
  var page = Page.empty()
  _ = page.add_guest(first_guest, "")
  expect decode(0, image_of(2, page.records)) == page
  expect decode(0, image_of(2, page.records + page.records)) is none
  expect decode(0, image_of(2, [0, 0, 0, 0, 0, 0, 0, 0x80])) is none
}
