import ./fixtures { block_of, list_of, offer_of, request_for }

test "an inquiry reads back as it was, but a group that has left is still confirmed" (
  record: Record,
) {
  var expected = record
  if record.inquiry.status is :departed(offer) { expected.inquiry.status = :confirmed(offer) }
  expect decode(encode([record])) == [expected]
}

test "a damaged file is refused" {
  record = Record {
    hotel_name: "Inn",
    inquiry: Inquiry { number: 1, request: request_for(block_of(12, 1, 40)) },
  }

  whole = encode([record])
  damaged: Text = each(
    "",
    whole.replace("40", "-40"),
    whole.replace("offer_count", "note"),
    encode([record, record]),
  )
  expect decode(damaged) fails Problem { .. }
}

fn countered(asked: Block, offered: Block) -> Record {
  status = Status.offered(offer_of(offered, 8))
  Record { hotel_name: "Inn", inquiry: Inquiry { number: 1, request: request_for(asked), status } }
}

test "lists read back, in a request and in an offer" (
  first: Rooms,
  between: List<NightRooms>,
  last: Rooms,
) {
  counts: List<NightRooms> = [first] + between.first_items(998) + [last]
  record = countered(list_of(11, counts), list_of(18, counts.reversed()))
  expect decode(encode([record])) == [record]
}

fn file_with(rooms: Str) -> Text {
  `{"inquiries": [{"number": 1, "hotel": "Inn", "group": "Tour", "status": "waiting", `
    + `"asked": {"arrival": "2027-06-11", "nights": 3`
    + rooms
    + `}}]}`
}

test "one number reads as it did before lists, and so does a list of equal ones" {
  found = decode(file_with(each(`, "rooms": 40`, `, "rooms_by_night": [40, 40, 40]`)))
  expect found[0].inquiry.request.block == block_of(11, 3, 40)
  expect encode(found).contains(`"asked":{"arrival":"2027-06-11","nights":3,"rooms":40}`)
}

test "a damaged list is refused" {
  list = each("[]", "[15, 40]", "[5, 5, 5, 5]", "[0, 40, 5]", "[15, 40, 0]", "[15, -1, 5]")
  expect decode(file_with(`, "rooms_by_night": ` + list)) fails Problem { .. }
}

test "a stay needs one number or a list, and not both" {
  expect decode(file_with(each("", `, "rooms": 40, "rooms_by_night": [15, 40, 5]`))) fails Problem {
    ..,
  }
}

test "an offer from before extensions loads, and is written back as it was" {
  block = `{"arrival":"2027-06-12","nights":1,"rooms":40}`
  file = `{"inquiries":[{"number":1,"hotel":"Inn","group":"Okafor wedding","asked":`
    + block
    + `,"status":{"offered":{"block":`
    + block
    + `,"rate":200.00,"made":"2027-06-01","expires":"2027-06-08"}},"offer_count":1}]}`
  found = decode(file)
  expect found[0].inquiry.status == :offered(offer_of(block_of(12, 1, 40), 8))
  expect encode(found) == file
}
