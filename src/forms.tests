import ./fixtures { block_of, june, list_of }

test "a block reads back from its fields" (block: Block) {
  expect BlockFields.of(block).parse() == block
}

test "an inquiry is refused if any field is wrong" {
  var form = InquiryForm { group: " Choir ", block: BlockFields.of(block_of(1, 2, 10)) }
  expect form.request(june(1)) == Request { group: "Choir", block: block_of(1, 2, 10) }
  match each(0..6) {
    0 => form.group = " "
    1 => form.block.arrival = "2027-05-31"
    2 => form.block.arrival = "9999-12-31"
    3 => form.block.nights = "0"
    4 => form.block.rooms = "99999999999999999999"
    else => form.budget = "cheap"
  }

  expect form.request(june(1)) fails Problem { .. }
}

test "a hotel is chosen by its name, or by enough of it" {
  names: List<Text> = ["Inn Two", "Inn", "Lodge"]
  expect InquiryForm { hotel: "inn" }.hotel_index(names) == 1
  expect InquiryForm { hotel: "l" }.hotel_index(names) == 2
  expect InquiryForm { hotel: each("", "i", "Ritz") }.hotel_index(names) fails Problem { .. }
  expect InquiryForm {}.hotel_index(names[..1]) == 0
}

fn typed_block(nights: Int, rooms: Str) -> Block {
  BlockFields { arrival: "2027-06-11", nights: "{nights}", rooms }.parse()
}

test "a list may have spaces, zeros between its ends and up to 31 numbers" {
  expect typed_block(3, " 15 / 0/100000 ").allotment == :by_night([15, 0, 100_000])
  expect typed_block(31, "1/".repeat(30) + "2") == list_of(11, List.filled(30, 1) + [2])
  expect typed_block(2, "45/45") == block_of(11, 2, 45)
}

test "a list of equal numbers still needs one for each night" {
  expect typed_block(each(1, 3), "45/45") fails Problem { .. }
}
