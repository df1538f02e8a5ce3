// One page of the heap file. Its rows are packed end to end, so its free space is always in one
// piece, and all of it can be used.
//
//     page:    checksum (4) | size of the records (4) | next row number (8) | records | zeros
//     record:  row or guest number (6) and tag (2), as one word | body
//     tag:     the slot's kind (top 3 bits) and the body's size
//     body:    the row's bytes, or for a forward, its guest's page (6) and number (6)
//
// Every number is little-endian.
import crc
import ./row_id { RowId }

part proofs/page

pub const page_size = 8192
const header_size = 16
pub const capacity = page_size - header_size
pub const row_overhead = 8

// What a moved row keeps of its home page.
pub const forward_footprint = row_overhead + 12

// A row's tag is just its size, and a guest's is its size plus `guest_tag`.
const guest_tag = 1 << 13
const forward_tag = (2 << 13) + 12

// What a page keeps under one number. A row that has moved is in two slots.
pub type Slot =
  | row(bytes: [u8])    // a row that's at home
  | forward(to: RowId)  // where to find a row that has moved away
  | guest(bytes: [u8])  // a row that has moved here, whose number in this page names no row

// The number of bytes that a page has left.
pub type Free = Int where 0 <= it <= capacity

// A page numbers its rows in order, and never uses a number twice.
pub type RowNumber = Int where 1 <= it < 1 << 47

// A page that loses a write forgets which numbers it has used, while a forward in another page may
// still have one. So guests are numbered by the table, above all rows. Only a guest that an older
// release wrote has a row number.
pub type GuestNumber = Int where first_guest <= it < 1 << 48
pub const first_guest = 1 << 47

pub type Page {
  pub readonly next_number: RowNumber = 1,
  pub readonly records: List<u8> = [],
  last_guest: Size = 0,  // the highest guest number that it has had since it was read
} where records.size <= capacity
  claim are_whole(@records)
  claim are_well_numbered(rows_in(@records), @next_number)
  claim every row in rows_in(@records) { row.number < first_guest or row.number <= @last_guest }
  claim every method except [replace] { keeps_ids((old self).contents(), @contents()) }

// A row as the claims see it, or the part of a moved row that's in this page.
pub spec data Row { number: Int, slot: Slot }

pub spec fn Page.rows(self) -> [Row] { rows_in(@records) }

// All that a page holds.
pub spec data Contents { rows: [Row], next_number: Int }

pub spec fn Page.contents(self) -> Contents {
  Contents { rows: @rows(), next_number: @next_number }
}

pub spec fn Contents.slot(self, number: Int) -> Slot? {
  @rows[try @rows.find_where(row => row.number == number)].slot
}

// Whether each number that a page had given out still means the same row, or else none.
pub spec fn keeps_ids(was: Contents, now: Contents) -> Bool {
  now.next_number >= was.next_number
    and every row in now.rows { row.number >= was.next_number or was.rows.has(row) }
}

// So what holds across each change holds across any number of them.
pub proof fn ids_stay_kept(first: Contents, second: Contents, third: Contents) {
  require keeps_ids(first, second), keeps_ids(second, third)
  claim keeps_ids(first, third)
}

// The true free space of a page that has these rows, as README.md gives it.
pub spec fn room_beside(rows: [Row]) -> Int { 8176 - rows.sum(row => room_for(row.slot)) }

pub spec fn room_for(slot: Slot) -> Int {
  match slot {
    :row(bytes) | :guest(bytes) => 8 + bytes.size
    :forward(_) => 20
  }
}

// The rows in some records, as far as those are whole.
spec fn rows_in(records: [u8]) -> [Row] {
  decreases records.size

  if not starts_with_record(records) { return [] }
  [first_row(records)] + rows_in(records[first_end(records)..])
}

spec fn are_whole(records: [u8]) -> Bool {
  decreases records.size

  if starts_with_record(records) {
    are_whole(records[first_end(records)..])
  } else {
    records.size == 0
  }
}

spec fn starts_with_record(records: [u8]) -> Bool {
  records.size >= 8
    and first_end(records) <= records.size
    and (records[1] < 64 or (records[1] == 64 and records[0] == 12))
}

spec fn first_end(records: [u8]) -> Int {
  require records.size >= 8

  8 + records[0] + 256 * (records[1] % 32)
}

spec fn first_row(records: [u8]) -> Row {
  require starts_with_record(records)

  slot: Slot = match records[1] / 32 {
    0 => :row(records[8..first_end(records)])
    1 => :guest(records[8..first_end(records)])
    else => :forward(RowId { page: six_bytes_at(records, 8), number: six_bytes_at(records, 14) })
  }

  Row { number: six_bytes_at(records, 2), slot }
}

spec fn six_bytes_at(records: [u8], at: Int) -> Int {
  require 0 <= at, at + 6 <= records.size

  records[at]
    + (records[at + 1] << 8)
    + (records[at + 2] << 16)
    + (records[at + 3] << 24)
    + (records[at + 4] << 32)
    + (records[at + 5] << 40)
}

// Whether the row numbers are below `next_number`, and only guests have guest numbers. Each kind of
// number also has to rise through the page, so no two slots have the same one.
pub spec fn are_well_numbered(rows: [Row], next_number: Int) -> Bool {
  (every row in rows {
    if row.number < 1 << 47 { 1 <= row.number < next_number } else { row.slot is :guest(_) }
  })
    and every i in 0..rows.size {
      every j in i + 1..rows.size {
        rows[i].number < rows[j].number or rows[j].number < 1 << 47 <= rows[i].number
      }
    }
}

// Where one row's record lies in a page.
data Record { number: Int, start: Size, end: Size }

// The space that a row takes in a page.
pub fn footprint(row: [u8]) -> Int { row_overhead + row.size }

pub fn Slot.footprint(self) -> Int {
  claim result == room_for(self)

  match self {
    :row(bytes) | :guest(bytes) => footprint(bytes)
    :forward(_) => forward_footprint
  }
}

// Whether that kind of slot may have that number.
pub fn may_hold(number: Int, slot: Slot) -> Bool { number < first_guest or slot is :guest(_) }

pub fn Page.empty(first_number: RowNumber = 1) -> Page { Page { next_number: first_number } }

pub fn Page.free(self) -> Free {
  claim result == room_beside(@rows())

  proof whole_size(@records)
  capacity - @records.size
}

// Adds a slot under the next row number, and returns that.
pub fn Page.insert(edit self, slot: Slot) -> Int {
  require slot.footprint() <= @free()
  claim @free() == (old self).free() - room_for(slot)
  claim result == old @next_number and @next_number == result + 1
  claim @rows() == (old self).rows() + [Row { number: result, slot }]
  claim (old self).contents().slot(result) is none and @contents().slot(result) == slot
  claim every other: Int {
    other == result or @contents().slot(other) == (old self).contents().slot(other)
  }

  number = @next_number
  spec before = @records
  put_record(edit @records, number, slot)
  @next_number += 1
  proof joined(before, @records[before.size..])
  number
}

// Adds a guest, and returns its number. That's `lowest`, unless the page has had a guest that's as
// high, as it may if the log has lost a write. It also uses up a row number.
pub fn Page.add_guest(edit self, lowest: GuestNumber, row: [u8]) -> GuestNumber {
  require footprint(row) <= @free()
  claim result >= lowest and @next_number == old @next_number + 1
  claim @rows() == (old self).rows() + [Row { number: result, slot: :guest(row) }]
  claim (old self).contents().slot(result) is none and @contents().slot(result) == :guest(row)
  claim every other: Int {
    other == result or @contents().slot(other) == (old self).contents().slot(other)
  }

  number = GuestNumber(max(lowest, @last_guest + 1))
  spec before = @records
  put_record(edit @records, number, :guest(row))
  @last_guest = number
  @next_number += 1
  proof joined(before, @records[before.size..])
  number
}

fn put_record(edit records: List<u8>, number: Int, slot: Slot) {
  require 1 <= number < 1 << 48, slot.footprint() <= capacity
  claim records.starts_with(old records) and records.size == old records.size + room_for(slot)
  claim if slot is :row(bytes) | :guest(bytes) { records.ends_with(bytes) }
  claim are_whole(records[old records.size..])
  claim rows_in(records[old records.size..]) == [Row { number, slot }]

  tag = match slot {
    :row(bytes) => bytes.size
    :guest(bytes) => guest_tag + bytes.size
    :forward(_) => forward_tag
  }

  records.put_le64((u64(number) << 16) + u64(tag))
  match slot {
    :row(bytes) | :guest(bytes) => records.extend(bytes)
    :forward(to) => {
      put_le48(edit records, to.page)
      put_le48(edit records, to.number)
    }
  }
}

fn put_le48(edit records: List<u8>, number: Size) {
  records.put_le32(u32.wrap(number))
  records.put_le16(u16(number >> 32))
}

fn load_le48(records: [u8], at: Size) -> Size {
  Int(records.load_le32(at)) + (Int(records.load_le16(at + 4)) << 32)
}

pub fn Page.get(self, number: Int) -> Slot? {
  claim (result is none) == every row in @rows() { row.number != number }
  claim every row in @rows() { row.number != number or result == row.slot }
  claim result == @contents().slot(number)

  slot_in(@records, try @find(number))
}

// Changes what a number stands for. Its slot has to be there, and the new one has to fit.
pub fn Page.replace(edit self, number: Int, slot: Slot) {
  require may_hold(number, slot)
  claim @next_number == old @next_number
  claim (old self).contents().slot(number) is some(was)
    and @free() == (old self).free() + room_for(was) - room_for(slot)
  claim @contents().slot(number) == slot
  claim every other: Int {
    other == number or @contents().slot(other) == (old self).contents().slot(other)
  }

  record = @find(number) else panic("only a slot that's there is replaced")
  var replacement = List<u8>()
  put_record(edit replacement, number, slot)
  spec front = @records[..record.start]
  spec back = @records[record.end..]
  spec was = first_row(@records[record.start..])
  proof {
    joined(replacement, back)
    joined(front, replacement + back)
    with_slot(rows_in(front), was, rows_in(back), slot, @next_number)
  }

  @records.replace_range(record.start, record.end, replacement)
  prove @rows() == rows_in(front) + [Row { number, slot }] + rows_in(back)
}

// The most that a number's slot could take, if it has one.
pub fn Page.room_to_replace(self, number: Int) -> Int? { @free() + (try @get(number)).footprint() }

// Returns false if there's no such slot.
pub fn Page.delete(edit self, number: Int) -> Bool {
  claim @next_number == old @next_number
  claim result == any row in (old self).rows() { row.number == number }
  claim @rows() == (old self).rows().filter(row => row.number != number)
  claim result or self == old self
  claim @contents().slot(number) is none
  claim every other: Int {
    other == number or @contents().slot(other) == (old self).contents().slot(other)
  }

  @remove(@find(number) else return false)
  true
}

// The same, but only for a row that's at home. It walks the page once, where a `get` and a `delete`
// would walk it twice.
pub fn Page.delete_row(edit self, number: Int) -> Bool {
  claim result == ((old self).contents().slot(number) is some(:row(_)))
  claim @next_number == old @next_number
  claim if result {
    @rows() == (old self).rows().filter(row => row.number != number)
  } else {
    self == old self
  }

  claim every other: Int {
    @contents().slot(other)
      == if result and other == number { none } else { (old self).contents().slot(other) }
  }

  record = @find(number) else return false
  if slot_in(@records, record) is not :row(_) { return false }
  @remove(record)
  true
}

fn Page.remove(edit self, record: Record) {
  proved require lies_in(@records, record)
  claim @next_number == old @next_number
  claim @rows() == (old self).rows().filter(row => row.number != record.number)
  claim @contents().slot(record.number) is none
  claim every other: Int {
    other == record.number or @contents().slot(other) == (old self).contents().slot(other)
  }

  proof joined(@records[..record.start], @records[record.end..])
  proof without_row(
    rows_in(@records[..record.start]),
    first_row(@records[record.start..]),
    rows_in(@records[record.end..]),
    @next_number,
  )
  @records.remove_range(record.start, record.end)
}

// Visits the slots in the order that they were added, so the row numbers rise.
pub fn Page.each_slot<E>(self, visit: fn(Int, Slot) fails E) {
  var at = 0
  while record_at(@records, at) is some(record) {
    visit(record.number, slot_in(@records, record))
    at = record.end
  }
}

fn slot_in(records: [u8], record: Record) -> Slot {
  proved require is_record(records, record)
  claim result == first_row(records[record.start..]).slot

  tag = records.load_le16(record.start)
  body = records[record.start + row_overhead..record.end]
  if tag < guest_tag { return :row(body) }
  if tag != forward_tag { return :guest(body) }
  :forward(RowId { page: load_le48(body, 0), number: load_le48(body, 6) })
}

fn Page.find(self, number: Int) -> Record? {
  claim if result is some(record) {
    record.number == number and lies_in(@records, record)
  } else {
    every row in @rows() { row.number != number }
  }

  var at = 0
  loop {
    // The walk is between two records.
    invariant at <= @records.size and are_whole(@records[..at])

    // None before it has the number.
    invariant every row in rows_in(@records[..at]) { row.number != number }

    proof split_at(@records, at)
    record = try record_at(@records, at)
    proof next_record(@records, record)
    if record.number == number { return record }
    at = record.end
  }
}

// Returns none unless a whole record starts there.
fn record_at(records: [u8], start: Size) -> Record? {
  claim if result is some(record) {
    record.start == start and is_record(records, record)
  } else {
    start > records.size or not starts_with_record(records[start..])
  }

  word = try records.le64(start)
  tag = Int(word & 0xffff)
  if tag >= 2 * guest_tag and tag != forward_tag { return none }
  end = start + row_overhead + tag % guest_tag
  if end > records.size { return none }
  Record { number: Int(word >> 16), start, end }
}

// The checksum covers the page's position, so a page that's written in the wrong place is noticed.
fn checksum(position: Size, contents: [u8]) -> u32 {
  crc.crc32c(crc.crc32c(0, u64(position).le_bytes()), contents)
}

// What an image holds, by the layout at the top of this file. It's none if the page is damaged.
pub spec fn stored_in(position: Size, image: [u8]) -> Contents? {
  opaque

  if image.size < 16 { return none }
  end = 16 + image.load_le32(4)
  if end > min(image.size, 8192) { return none }

  records = image[16..end]
  stored = Contents { rows: rows_in(records), next_number: image.load_le64(8) }
  is_healthy = image.load_le32(0) == checksum(position, image[4..end])
    and 1 <= stored.next_number < 1 << 47
    and are_whole(records)
    and are_well_numbered(stored.rows, stored.next_number)

  if is_healthy { stored } else { none }
}

// Returns the bytes of the page that's at this position in the file, without the zeros at its end.
pub fn Page.encode(self, position: Size) -> List<u8> {
  claim result.size <= 8192
  claim every image: List<u8> {
    if image.starts_with(result) { stored_in(position, image) == @contents() }
  }

  var image = List.filled(4, u8(0))
  image.put_le32(u32(@records.size))
  image.put_le64(u64(@next_number))
  image.extend(@records)
  image.store_le32(0, checksum(position, image[4..]))
  image
}

// Reads a page, with or without the zeros at its end. Returns none if it's damaged.
pub fn decode(position: Size, image: [u8]) -> Page? {
  claim result?.contents() == stored_in(position, image)

  size = Int(try image.le32(4))
  if size > capacity or header_size + size > image.size { return none }
  if image.load_le32(0) != checksum(position, image[4..header_size + size]) { return none }

  next_number = try RowNumber.of(try image.le_i64(8))
  records = image[header_size..header_size + size]
  Page { next_number, records, last_guest: try check_records(records, next_number) }
}

// Returns the last guest number, or 0 if there's none, provided that these are whole records with
// rising numbers that have all been given out.
fn check_records(records: [u8], next_number: RowNumber) -> Size? {
  claim (result is not none)
    == (are_whole(records) and are_well_numbered(rows_in(records), next_number))
  claim if result is some(last) {
    every row in rows_in(records) { row.number < first_guest or row.number <= last }
  }

  var at = 0, last_row = 0, last_guest = 0
  while record_at(records, at) is some(record) {
    invariant at <= records.size and are_whole(records[..at])
    invariant 0 <= last_row < first_guest and last_guest >= 0
    invariant are_well_numbered(rows_in(records[..at]), last_row + 1)
    invariant every row in rows_in(records[..at]) { row.number <= max(last_row, last_guest) }
    invariant last_row == 0 or any row in rows_in(records[..at]) { row.number == last_row }
    invariant last_guest == 0
      or (last_guest >= first_guest
        and any row in rows_in(records[..at]) { row.number == last_guest })

    proof next_record(records, record)
    if record.number < first_guest {
      if record.number <= last_row { return none }
      last_row = record.number
    } else {
      if record.number <= last_guest or slot_in(records, record) is not :guest(_) { return none }
      last_guest = record.number
    }

    at = record.end
  }

  if at == records.size and last_row < next_number { last_guest } else { none }
}
