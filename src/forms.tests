import ./fixtures { block_of, june }

test "a block reads back from its fields" (rooms: Block) {
  expect BlockFields.of(rooms).parse() == rooms
}

test "an inquiry is refused if any field is wrong" {
  var form = InquiryForm { group: " Choir ", block: BlockFields.of(block_of(1, 2, 10)) }
  expect form.request(june(1)) == Request { group: "Choir", block: block_of(1, 2, 10) }
  match each(0..6) {
    0 => form.group = " "
    1 => form.block.arrival = "2027-05-31"
    2 => form.block.arrival = "9999-12-31"
    3 => form.block.nights = "0"
    4 => form.block.rooms = "99999999999999999999"
    else => form.budget = "cheap"
  }

  expect form.request(june(1)) fails Problem { .. }
}

test "a hotel is chosen by its name, or by enough of it" {
  names: List<Text> = ["Inn Two", "Inn", "Lodge"]
  expect InquiryForm { hotel: "inn" }.hotel_index(names) == 1
  expect InquiryForm { hotel: "l" }.hotel_index(names) == 2
  expect InquiryForm { hotel: each("", "i", "Ritz") }.hotel_index(names) fails Problem { .. }
  expect InquiryForm {}.hotel_index(names[..1]) == 0
}
