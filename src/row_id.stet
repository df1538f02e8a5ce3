// Names a slot by its page, and its number in that page. It's written as PAGE:NUMBER. A row's id is
// the slot that it was inserted into, and stays so if the row moves. A moved row's bytes are in a
// guest's slot, which has a RowId too, but that one is never a row's id.
pub data RowId { page: Size, number: Size }

pub RowId is Shown {
  fn text(self) -> Text { "{@page}:{@number}" }
}

pub RowId is FromText {
  misfit = "must be a row id, such as 3:17"

  fn read(text: Str) -> RowId? { parse(text) }
}

pub fn parse(text: [u8]) -> RowId? {
  (page, number) = text.cut(':')
  RowId { page: try parse_size(page), number: try parse_size(try number) }
}

fn parse_size(digits: [u8]) -> Size? { Size.of(try digits.parse_digits(10)) }

test "an id reads back as it's written" (id: RowId) { expect parse("{id}") == id }

test "text that isn't exactly PAGE:NUMBER isn't an id" {
  expect parse(each("", "3", "3:", ":1", "-3:1", "3:1:1", "3:1 ", "99999999999999999999:1")) is none
}
