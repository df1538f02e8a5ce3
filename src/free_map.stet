// One rough byte of free space for each page, and the writers' claims on pages. An entry is only a
// hint: nothing here knows whether it's true.
import ./max_tree { MaxTree }
import ./page { Free }

// An entry counts free space in steps of this many bytes.
pub const step = 32

// An amount of room that an entry can show.
pub type Room = Int where 1 <= it <= 255 * step

pub type FreeMap {
  pub readonly entries: List<u8>,
  pub readonly is_claimed: List<Bool>,
  tree: MaxTree,
} where entries.size == is_claimed.size and entries.size <= tree.width
  // The tree has a zero for a claimed page, so a search passes over it at no cost.
  claim every page in 0..@tree.width {
    @tree.leaf(page)
      == if page < @entries.size and not @is_claimed[page] { @entries[page] } else { 0 }
  }

pub fn entry_for(free: Free) -> u8 {
  claim Int(result) * 32 <= free < Int(result) * 32 + 32

  u8(free / step)
}

// Whether the map shows this page as unclaimed, with at least `needed` bytes free.
pub spec fn FreeMap.offers(self, page: Int, needed: Int) -> Bool {
  0 <= page < @entries.size and not @is_claimed[page] and Int(@entries[page]) * 32 >= needed
}

pub fn FreeMap.of(take entries: List<u8>) -> FreeMap {
  claim result.entries == old entries
  claim every is_claimed in result.is_claimed { not is_claimed }

  FreeMap { tree: MaxTree.of(entries), is_claimed: List.filled(entries.size, false), entries }
}

// Returns the first unclaimed page whose entry shows enough room.
pub fn FreeMap.find(self, needed: Room) -> Size? {
  claim if result is some(page) {
    @offers(page, needed)
  } else {
    every page in 0..@entries.size { not @offers(page, needed) }
  }

  @tree.find(u8(needed.ceil_div(step)))
}

// Corrects a page's entry.
pub fn FreeMap.record(edit self, page: Size, free: Free) {
  require page < @entries.size
  claim @is_claimed == old @is_claimed
  claim every other in 0..@entries.size {
    @entries[other] == if other == page { entry_for(free) } else { (old @entries)[other] }
  }

  @entries[page] = entry_for(free)
  if not @is_claimed[page] { @tree.set(page, @entries[page]) }
}

// Hides a page from searches, until it's released.
pub fn FreeMap.claim_page(edit self, page: Size) {
  require page < @entries.size, not @is_claimed[page]
  claim @entries == old @entries
  claim every other in 0..@entries.size {
    @is_claimed[other] == (other == page or (old @is_claimed)[other])
  }

  @is_claimed[page] = true
  @tree.set(page, 0)
}

pub fn FreeMap.release(edit self, page: Size) {
  require page < @entries.size, @is_claimed[page]
  claim @entries == old @entries
  claim every other in 0..@entries.size {
    @is_claimed[other] == (other != page and (old @is_claimed)[other])
  }

  @is_claimed[page] = false
  @tree.set(page, @entries[page])
}

// Adds an unclaimed page at the end, with an entry of zero.
pub fn FreeMap.add_page(edit self) {
  claim @entries == old @entries + [0] and @is_claimed == old @is_claimed + [false]

  @entries.push(0)
  @is_claimed.push(false)
  if @entries.size > @tree.width { @tree = MaxTree.of(unclaimed_entries(@entries, @is_claimed)) }
}

// Keeps the first `page_count` pages as they are, and forgets the rest.
pub fn FreeMap.truncate(edit self, page_count: Size) {
  require page_count <= @entries.size
  claim @entries == (old @entries)[..page_count] and @is_claimed == (old @is_claimed)[..page_count]

  if page_count == @entries.size { return }
  @entries.truncate(page_count)
  @is_claimed.truncate(page_count)
  @tree = MaxTree.of(unclaimed_entries(@entries, @is_claimed))
}

fn unclaimed_entries(entries: [u8], is_claimed: [Bool]) -> List<u8> {
  require entries.size == is_claimed.size

  List.filled_by(entries.size, page => if is_claimed[page] { 0 } else { entries[page] })
}

test entry_for {
  0    => 0
  31   => 0
  32   => 1
  8159 => 254
  8176 => 255
}

test "a search rounds the row up, and takes the first page that shows room" {
  map = FreeMap.of([1, 3, 2, 255])
  expect map.find(32) == 0 and map.find(33) == 1 and map.find(96) == 1
  expect map.find(97) == 3 and map.find(8160) == 3
  expect FreeMap.of([]).find(1) is none
}

test "a claimed page stays hidden as its entry changes and the tree grows" {
  var map = FreeMap.of([9, 9])
  map.claim_page(0)
  map.record(0, 4000)
  map.add_page()
  expect map.find(100) == 1 and map.find(4000) is none

  map.release(0)
  expect map.find(4000) == 0
}

test "a search finds no page that was cut off, and a claimed one stays hidden" {
  var map = FreeMap.of([9, 5, 255, 255])
  map.claim_page(0)
  map.truncate(each(2, 1))
  expect map.find(200) is none

  map.release(0)
  expect map.find(200) == 0
}
