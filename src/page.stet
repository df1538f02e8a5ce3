// One page of the heap file. Its rows are packed end to end, so its free space is always in one
// piece, and all of it can be used.
//
//     page:   checksum (4) | size of the records (4) | next row number (8) | records | zeros
//     record: row number (6) and size (2), as one word | the row's bytes
//
// Every number is little-endian.
import crc

part proofs/page

pub const page_size = 8192
const header_size = 16
pub const capacity = page_size - header_size
pub const row_overhead = 8

// The number of bytes that a page has left.
pub type Free = Int where 0 <= it <= capacity

// A page numbers its rows from 1, and never uses a number twice.
type RowNumber = Int where 1 <= it < 1 << 47

pub type Page { pub readonly next_number: RowNumber = 1, pub readonly records: List<u8> = [] }
  where records.size <= capacity
  claim are_whole(@records)
  claim are_numbered_below(rows_in(@records), @next_number)
  claim every method { keeps_ids((old self).contents(), @contents()) }

// A row as the claims see it.
pub spec data Row { number: Int, bytes: [u8] }

pub spec fn Page.rows(self) -> [Row] { rows_in(@records) }

// All that a page holds.
pub spec data Contents { rows: [Row], next_number: Int }

pub spec fn Page.contents(self) -> Contents {
  Contents { rows: @rows(), next_number: @next_number }
}

pub spec fn Contents.row(self, number: Int) -> [u8]? {
  @rows[try @rows.find_where(row => row.number == number)].bytes
}

// Whether each number that a page had given out still means the same row, or else none.
pub spec fn keeps_ids(was: Contents, now: Contents) -> Bool {
  now.next_number >= was.next_number
    and every row in now.rows { row.number >= was.next_number or was.rows.has(row) }
}

// So what holds across each change holds across any number of them.
pub proof fn ids_stay_kept(first: Contents, second: Contents, third: Contents) {
  require keeps_ids(first, second), keeps_ids(second, third)
  claim keeps_ids(first, third)
}

// The true free space of a page that has these rows, as README.md gives it.
pub spec fn room_beside(rows: [Row]) -> Int { 8176 - rows.sum(row => 8 + row.bytes.size) }

// The rows in some records, as far as those are whole.
spec fn rows_in(records: [u8]) -> [Row] {
  decreases records.size

  if not starts_with_record(records) { return [] }
  [first_row(records)] + rows_in(records[first_end(records)..])
}

spec fn are_whole(records: [u8]) -> Bool {
  decreases records.size

  if starts_with_record(records) {
    are_whole(records[first_end(records)..])
  } else {
    records.size == 0
  }
}

spec fn starts_with_record(records: [u8]) -> Bool {
  records.size >= 8 and first_end(records) <= records.size
}

spec fn first_end(records: [u8]) -> Int {
  require records.size >= 8

  8 + records[0] + 256 * records[1]
}

spec fn first_row(records: [u8]) -> Row {
  require starts_with_record(records)

  number = records[2]
    + (records[3] << 8)
    + (records[4] << 16)
    + (records[5] << 24)
    + (records[6] << 32)
    + (records[7] << 40)
  Row { number, bytes: records[8..first_end(records)] }
}

// The numbers rise, so no two rows have the same one.
pub spec fn are_numbered_below(rows: [Row], next_number: Int) -> Bool {
  (every row in rows { 1 <= row.number < next_number }) and every i in 0..rows.size {
    every j in i + 1..rows.size { rows[i].number < rows[j].number }
  }
}

// Where one row's record lies in a page.
data Record { number: Int, start: Size, end: Size }

// The space that a row takes in a page.
pub fn footprint(row: [u8]) -> Int { row_overhead + row.size }

pub fn Page.empty() -> Page { Page {} }

pub fn Page.free(self) -> Free {
  claim result == room_beside(@rows())

  proof whole_size(@records)
  capacity - @records.size
}

// Adds a row, and returns its number.
pub fn Page.insert(edit self, row: [u8]) -> Int {
  require footprint(row) <= @free()
  claim @free() == (old self).free() - footprint(row)
  claim @records.starts_with(old @records) and @records.ends_with(row)
  claim result == old @next_number and @next_number == result + 1
  claim @rows() == (old self).rows() + [Row { number: result, bytes: row }]
  claim (old self).contents().row(result) is none and @contents().row(result) == row
  claim every other: Int {
    other == result or @contents().row(other) == (old self).contents().row(other)
  }

  number = @next_number
  spec before = @records
  @records.put_le64(u64((number << 16) + row.size))
  @records.extend(row)
  @next_number += 1
  proof {
    added = @records[before.size..]
    prove first_end(added) == added.size
    prove are_whole(added) and rows_in(added) == [Row { number, bytes: row }]
    joined(before, added)
  }

  number
}

pub fn Page.get(self, number: Int) -> [u8]? {
  claim (result is none) == every row in @rows() { row.number != number }
  claim every row in @rows() { row.number != number or result == row.bytes }

  @row_in(try @find(number))
}

// Returns false if there's no such row.
pub fn Page.delete(edit self, number: Int) -> Bool {
  claim @next_number == old @next_number
  claim result == any row in (old self).rows() { row.number == number }
  claim @rows() == (old self).rows().filter(row => row.number != number)
  claim result or self == old self
  claim @contents().row(number) is none
  claim every other: Int {
    other == number or @contents().row(other) == (old self).contents().row(other)
  }

  record = @find(number) else return false
  proof joined(@records[..record.start], @records[record.end..])
  proof without_row(
    rows_in(@records[..record.start]),
    first_row(@records[record.start..]),
    rows_in(@records[record.end..]),
    @next_number,
  )
  @records.remove_range(record.start, record.end)
  true
}

// Visits the rows in the order of their numbers.
pub fn Page.each_row<E>(self, visit: fn(Int, [u8]) fails E) {
  var at = 0
  while record_at(@records, at) is some(record) {
    visit(record.number, @row_in(record))
    at = record.end
  }
}

fn Page.row_in(self, record: Record) -> [u8] { @records[record.start + row_overhead..record.end] }

fn Page.find(self, number: Int) -> Record? {
  claim if result is some(record) {
    record.number == number
      and is_record(@records, record)
      and are_whole(@records[..record.start])
      and are_whole(@records[record.end..])
      and @rows()
        == rows_in(@records[..record.start])
          + [first_row(@records[record.start..])]
          + rows_in(@records[record.end..])
  } else {
    every row in @rows() { row.number != number }
  }

  var at = 0
  loop {
    // The walk is between two records, and none before it has the number.
    invariant at <= @records.size and are_whole(@records[..at])
    invariant every row in rows_in(@records[..at]) { row.number != number }

    proof split_at(@records, at)
    record = try record_at(@records, at)
    proof next_record(@records, record)
    if record.number == number { return record }
    at = record.end
  }
}

// Returns none unless a whole record starts there.
fn record_at(records: [u8], start: Size) -> Record? {
  claim if result is some(record) {
    record.start == start and is_record(records, record)
  } else {
    start > records.size or not starts_with_record(records[start..])
  }

  word = try records.le64(start)
  end = start + row_overhead + Int(word & 0xffff)
  if end > records.size { return none }
  Record { number: Int(word >> 16), start, end }
}

// The checksum covers the page's position, so a page that's written in the wrong place is noticed.
fn checksum(position: Size, contents: [u8]) -> u32 {
  crc.crc32c(crc.crc32c(0, u64(position).le_bytes()), contents)
}

// What an image holds, by the layout at the top of this file. It's none if the page is damaged.
pub spec fn stored_in(position: Size, image: [u8]) -> Contents? {
  opaque

  if image.size < 16 { return none }
  end = 16 + image.load_le32(4)
  if end > min(image.size, 8192) { return none }

  records = image[16..end]
  stored = Contents { rows: rows_in(records), next_number: image.load_le64(8) }
  is_healthy = image.load_le32(0) == checksum(position, image[4..end])
    and 1 <= stored.next_number < 1 << 47
    and are_whole(records)
    and are_numbered_below(stored.rows, stored.next_number)

  if is_healthy { stored } else { none }
}

// Returns the bytes of the page that's at this position in the file, without the zeros at its end.
pub fn Page.encode(self, position: Size) -> List<u8> {
  claim result.size <= 8192
  claim every image: List<u8> {
    if image.starts_with(result) { stored_in(position, image) == @contents() }
  }

  var image = List.filled(4, u8(0))
  image.put_le32(u32(@records.size))
  image.put_le64(u64(@next_number))
  image.extend(@records)
  image.store_le32(0, checksum(position, image[4..]))
  image
}

// Reads a page, with or without the zeros at its end. Returns none if it's damaged.
pub fn decode(position: Size, image: [u8]) -> Page? {
  claim result?.contents() == stored_in(position, image)

  size = Int(try image.le32(4))
  if size > capacity or header_size + size > image.size { return none }
  if image.load_le32(0) != checksum(position, image[4..header_size + size]) { return none }

  next_number = try RowNumber.of(try image.le_i64(8))
  records = image[header_size..header_size + size]
  if not is_well_formed(records, next_number) { return none }
  Page { next_number, records }
}

// Whether these are whole records, with rising numbers that have all been given out.
fn is_well_formed(records: [u8], next_number: RowNumber) -> Bool {
  claim result == (are_whole(records) and are_numbered_below(rows_in(records), next_number))

  var at = 0, last_number = 0
  while record_at(records, at) is some(record) and record.number > last_number {
    invariant at <= records.size and are_whole(records[..at])
    invariant last_number == if at == 0 { 0 } else { rows_in(records[..at]).last()?.number }

    proof next_record(records, record)
    (at, last_number) = (record.end, record.number)
  }

  proof split_at(records, at)
  at == records.size and last_number < next_number
}
