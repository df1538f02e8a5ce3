// One page of the heap file. Its rows are packed end to end, so its free space is always in one
// piece, and all of it can be used.
//
//     page:   checksum (4) | size of the records (4) | next row number (8) | records | zeros
//     record: row number (6) and size (2), as one word | the row's bytes
//
// Every number is little-endian.
import crc

pub const page_size = 8192
const header_size = 16
pub const capacity = page_size - header_size
pub const row_overhead = 8

// The number of bytes that a page has left.
pub type Free = Int where 0 <= it <= capacity

// A page numbers its rows from 1, and never uses a number twice.
type RowNumber = Int where 1 <= it < 1 << 47

pub type Page { pub readonly next_number: RowNumber = 1, pub readonly records: List<u8> = [] }
  where records.size <= capacity

// Where one row's record lies in a page.
data Record { number: Int, start: Size, end: Size }

// The space that a row takes in a page.
pub fn footprint(row: [u8]) -> Int { row_overhead + row.size }

pub fn Page.empty() -> Page { Page {} }

pub fn Page.free(self) -> Free { capacity - @records.size }

// Adds a row, and returns its number.
pub fn Page.insert(edit self, row: [u8]) -> Int {
  require footprint(row) <= @free()
  claim @free() == (old self).free() - footprint(row)
  claim @records.starts_with(old @records) and @records.ends_with(row)
  claim result == old @next_number and @next_number == result + 1

  number = @next_number
  @records.put_le64(u64((number << 16) + row.size))
  @records.extend(row)
  @next_number += 1
  number
}

pub fn Page.get(self, number: Int) -> [u8]? { @row_in(try @find(number)) }

// Returns false if there's no such row.
pub fn Page.delete(edit self, number: Int) -> Bool {
  claim @next_number == old @next_number

  record = @find(number) else return false
  @records.remove_range(record.start, record.end)
  true
}

// Visits the rows in the order of their numbers.
pub fn Page.each_row<E>(self, visit: fn(Int, [u8]) fails E) {
  var at = 0
  while record_at(@records, at) is some(record) {
    visit(record.number, @row_in(record))
    at = record.end
  }
}

fn Page.row_in(self, record: Record) -> [u8] { @records[record.start + row_overhead..record.end] }

fn Page.find(self, number: Int) -> Record? {
  var at = 0
  loop {
    record = try record_at(@records, at)
    if record.number == number { return record }
    at = record.end
  }
}

// Returns none unless a whole record starts there.
fn record_at(records: [u8], start: Size) -> Record? {
  word = try records.le64(start)
  end = start + row_overhead + Int(word & 0xffff)
  if end > records.size { return none }
  Record { number: Int(word >> 16), start, end }
}

// The checksum covers the page's position, so a page that's written in the wrong place is noticed.
fn checksum(position: Size, contents: [u8]) -> u32 {
  crc.crc32c(crc.crc32c(0, u64(position).le_bytes()), contents)
}

// Returns the bytes of the page that's at this position in the file, without the zeros at its end.
pub fn Page.encode(self, position: Size) -> List<u8> {
  var image = List.filled(4, u8(0))
  image.put_le32(u32(@records.size))
  image.put_le64(u64(@next_number))
  image.extend(@records)
  image.store_le32(0, checksum(position, image[4..]))
  image
}

// Reads a page, with or without the zeros at its end. Returns none if it's damaged.
pub fn decode(position: Size, image: [u8]) -> Page? {
  size = Int(try image.le32(4))
  if size > capacity or header_size + size > image.size { return none }
  if image.load_le32(0) != checksum(position, image[4..header_size + size]) { return none }

  next_number = try RowNumber.of(try image.le_i64(8))
  records = image[header_size..header_size + size]
  if not is_well_formed(records, next_number) { return none }
  Page { next_number, records }
}

// Whether these are whole records, with rising numbers that have all been given out.
fn is_well_formed(records: [u8], next_number: Int) -> Bool {
  var at = 0, last_number = 0
  while record_at(records, at) is some(record) and record.number > last_number {
    (at, last_number) = (record.end, record.number)
  }

  at == records.size and last_number < next_number
}
