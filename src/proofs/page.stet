// Lemmas on how a page's rows lie in its bytes.
part of page

spec fn is_record(records: [u8], record: Record) -> Bool {
  record.start <= records.size
    and starts_with_record(records[record.start..])
    and record.end == record.start + first_end(records[record.start..])
    and record.number == first_row(records[record.start..]).number
}

// Whether it's one of the records, and not just some bytes that look like one.
spec fn lies_in(records: [u8], record: Record) -> Bool {
  is_record(records, record)
    and are_whole(records[..record.start])
    and are_whole(records[record.end..])
    and rows_in(records)
      == rows_in(records[..record.start])
        + [first_row(records[record.start..])]
        + rows_in(records[record.end..])
}

proof fn whole_size(records: [u8]) {
  require are_whole(records)
  decreases records.size
  claim rows_in(records).sum(row => room_for(row.slot)) == records.size

  if starts_with_record(records) { whole_size(records[first_end(records)..]) }
}

// Whole records don't affect how the bytes after them are read.
proof fn joined(front: [u8], back: [u8]) {
  require are_whole(front)
  decreases front.size
  claim rows_in(front + back) == rows_in(front) + rows_in(back)
  claim are_whole(front + back) == are_whole(back)

  if starts_with_record(front) { joined(front[first_end(front)..], back) }
}

proof fn split_at(records: [u8], at: Int) {
  require 0 <= at <= records.size, are_whole(records[..at])
  claim rows_in(records) == rows_in(records[..at]) + rows_in(records[at..])
  claim are_whole(records) == are_whole(records[at..])

  joined(records[..at], records[at..])
}

// One step of a walk over the records.
proof fn next_record(records: [u8], record: Record) {
  require is_record(records, record), are_whole(records[..record.start])
  claim are_whole(records[..record.end])
  claim rows_in(records[..record.end])
    == rows_in(records[..record.start]) + [first_row(records[record.start..])]
  claim rows_in(records) == rows_in(records[..record.end]) + rows_in(records[record.end..])
  claim are_whole(records) == are_whole(records[record.end..])

  one = records[record.start..record.end]
  joined(records[..record.start], one)
  split_at(records, record.end)
}

proof fn without_row(front: [Row], gone: Row, back: [Row], next_number: Int) {
  require are_well_numbered(front + [gone] + back, next_number)
  claim are_well_numbered(front + back, next_number)
  claim (front + [gone] + back).filter(row => row.number != gone.number) == front + back

  rows = front + [gone] + back

  // No row before the one that goes has its number.
  prove every i in 0..front.size { rows[i] == front[i] and front[i].number != gone.number }
}

proof fn with_slot(front: [Row], was: Row, back: [Row], slot: Slot, next_number: Int) {
  require are_well_numbered(front + [was] + back, next_number)
  require was.number < 1 << 47 or slot is :guest(_)

  spec before = Contents { rows: front + [was] + back, next_number }
  spec after = Contents { rows: front + [Row { number: was.number, slot }] + back, next_number }
  claim are_well_numbered(after.rows, next_number)
  claim before.slot(was.number) == was.slot and after.slot(was.number) == slot
  claim every other: Int {
    other == was.number or after.slot(other) == before.slot(other)
  }
}
