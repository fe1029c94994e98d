import ./fixtures { block_of, request_for }

test "an inquiry reads back as it was, but a group that has left is still confirmed" (
  record: Record,
) {
  var expected = record
  if record.inquiry.status is :departed(offer) { expected.inquiry.status = :confirmed(offer) }
  expect decode(encode([record])) == [expected]
}

test "a damaged file is refused" {
  record = Record {
    hotel: "Inn",
    inquiry: Inquiry { number: 1, request: request_for(block_of(12, 1, 40)) },
  }

  whole = encode([record])
  damaged: Text = each(
    "",
    whole.replace("40", "-40"),
    whole.replace("offer_count", "note"),
    encode([record, record]),
  )
  expect decode(damaged) fails Problem { .. }
}
