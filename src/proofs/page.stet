// Lemmas on how a page's rows lie in its bytes.
part of page

spec fn is_record(records: [u8], record: Record) -> Bool {
  record.start <= records.size
    and starts_with_record(records[record.start..])
    and record.end == record.start + first_end(records[record.start..])
    and record.number == first_row(records[record.start..]).number
}

proof fn word_of_record(records: [u8], at: Int) {
  require 0 <= at, at + 8 <= records.size
  claim records.load_le64(at) & 0xffff == records[at] + 256 * records[at + 1]
  claim records.load_le64(at) >> 16
    == records[at + 2]
      + (records[at + 3] << 8)
      + (records[at + 4] << 16)
      + (records[at + 5] << 24)
      + (records[at + 6] << 32)
      + (records[at + 7] << 40)
}

proof fn whole_size(records: [u8]) {
  require are_whole(records)
  decreases records.size
  claim rows_in(records).sum(row => 8 + row.bytes.size) == records.size

  if starts_with_record(records) { whole_size(records[first_end(records)..]) }
}

// Whole records don't affect how the bytes after them are read.
proof fn joined(front: [u8], back: [u8]) {
  require are_whole(front)
  decreases front.size
  claim rows_in(front + back) == rows_in(front) + rows_in(back)
  claim are_whole(front + back) == are_whole(back)

  if starts_with_record(front) {
    end = first_end(front)
    prove (front + back)[end..] == front[end..] + back
    prove first_row(front + back) == first_row(front)
    joined(front[end..], back)
  }
}

proof fn split_at(records: [u8], at: Int) {
  require 0 <= at <= records.size, are_whole(records[..at])
  claim rows_in(records) == rows_in(records[..at]) + rows_in(records[at..])
  claim are_whole(records) == are_whole(records[at..])

  prove records == records[..at] + records[at..]

  joined(records[..at], records[at..])
}

// One step of a walk over the records.
proof fn next_record(records: [u8], record: Record) {
  require is_record(records, record), are_whole(records[..record.start])
  claim are_whole(records[..record.end])
  claim rows_in(records[..record.end])
    == rows_in(records[..record.start]) + [first_row(records[record.start..])]
  claim rows_in(records) == rows_in(records[..record.end]) + rows_in(records[record.end..])
  claim are_whole(records) == are_whole(records[record.end..])

  one = records[record.start..record.end]
  prove first_row(one) == first_row(records[record.start..])
  prove are_whole(one) and rows_in(one) == [first_row(one)]
  prove records[..record.end] == records[..record.start] + one
  joined(records[..record.start], one)
  split_at(records, record.end)
}

proof fn without_row(front: [Row], gone: Row, back: [Row], next_number: Int) {
  require are_numbered_below(front + [gone] + back, next_number)
  claim are_numbered_below(front + back, next_number)
  claim (front + [gone] + back).filter(row => row.number != gone.number) == front + back

  rows = front + [gone] + back
  prove rows[front.size] == gone
  prove every i in 0..front.size { rows[i] == front[i] and front[i].number < gone.number }
  prove every i in 0..back.size {
    rows[front.size + 1 + i] == back[i] and back[i].number > gone.number
  }

  prove front.filter(row => row.number != gone.number) == front
  prove back.filter(row => row.number != gone.number) == back
}
