type Step = insert(size: RowSize, filler: u8) | delete(Number) | reread
type RowSize = Int where 0 <= it <= 3000
type Number = Int where 0 <= it <= 6

fn Page.listed(self) -> List<(Int, List<u8>)> {
  var rows = List<(Int, List<u8>)>()
  @each_row((number, row) => rows.push((number, copy row)))
  rows
}

test "a page agrees with a plain list of rows" (steps: List<Step>) {
  var page = Page.empty(), model = List<(Int, List<u8>)>(), inserts = 0
  for step in steps {
    match step {
      :insert(size, filler) => if size + 8 <= page.free() {
        row = List.filled(size, filler)
        inserts += 1
        expect page.insert(row) == inserts
        model.push((inserts, row))
      }
      :delete(number) => {
        expect page.delete(number) == model.any(entry => entry.0 == number)
        expect page.get(number) is none
        model.retain(entry => entry.0 != number)
      }
      :reread => page = decode(3, page.encode(3)) else panic("a page didn't read back")
    }

    expect page.listed() == model
    expect page.free() == 8176 - model.sum(entry => 8 + entry.1.size)
    for (number, row) in model { expect page.get(number) == row[..] }
  }
}

test "a page can be filled to its last byte" {
  var page = Page.empty()
  for _ in 0..1022 { _ = page.insert("") }
  expect page.free() == 0
  expect page.encode(0).size == page_size
  expect decode(0, page.encode(0)) == page
}

test "a page that's changed, cut short, misplaced or blank is refused" {
  var page = Page.empty()
  _ = page.insert("lift MSKU1")
  image = page.encode(7)
  expect decode(7, image) == page
  expect decode(8, image) is none
  expect decode(0, List.filled(page_size, u8(0))) is none

  for at in 0..image.size {
    var changed = copy image
    changed[at] ^= 1
    expect decode(7, changed) is none
    expect decode(7, image[..at]) is none
  }
}

// No Page can have bad records, so this lays the bytes out by hand.
fn image_of(next_number: u64, records: [u8]) -> List<u8> {
  contents = concat([u32(records.size).le_bytes(), next_number.le_bytes(), records])
  concat([checksum(0, contents).le_bytes(), contents])
}

test "a page with a good checksum and bad records is refused" {
  var page = Page.empty()
  _ = page.insert("lift MSKU1")
  expect decode(0, image_of(2, page.records)) == page
  expect decode(0, image_of(2, page.records[..12])) is none
  expect decode(0, image_of(1, page.records)) is none
  expect decode(0, image_of(2, page.records + page.records)) is none
}
