import ./block { Block }
import ./fixtures { block_of, june, list_of, offer_of, request_for }

// The words of a letter to a group that asked for 40 rooms on 12 and 13 June.
fn offering(offered: Block) -> Text {
  answered = Inquiry { number: 7, request: request_for(block_of(12, 2, 40)), offer_count: 2 }
  Letter.new("Inn", answered, offer_of(offered, 8)).text.words().list().join(" ")
}

test "a quote gives its terms and when it expires" {
  text = offering(block_of(12, 2, 40))
  expect text.starts_with("Inn Tuesday, 1 June 2027 Offer 7-2 Dear Okafor wedding,")
  expect text.contains("Departure Monday, 14 June 2027 Nights 2 Rooms 40 Rate $200.00")
  expect text.contains("Total $16,000.00") and not text.contains("instead")
  expect text.contains("expires at the end of Tuesday, 8 June 2027")
}

test "a counteroffer says what was asked for, and what's offered instead" {
  text = offering(block_of(19, 2, 30))
  expect text.contains("about 40 rooms for 2 nights from Sat 12 Jun 2027")
  expect text.contains("instead: Arrival Saturday, 19 June 2027") and text.contains("$12,000.00")
}

test "the same room nights in another order are a counteroffer, and neither list is cut" {
  asked = list_of(1, List.filled(30, 100) + [5])
  offered = list_of(1, [5] + List.filled(30, 100))
  answered = Inquiry { number: 7, request: request_for(asked) }
  text = Letter.new("Inn", answered, offer_of(offered, 1)).text
  expect text.contains("100/".repeat(30) + "5") and text.contains("instead")
  expect text.count("  100 on ") == 30 and text.contains("  100 on Thursday, 1 July 2027\n  Rate")
}

test "an extension's letter differs from its offer's only in its date and its first paragraph" {
  answered = Inquiry { number: 7, request: request_for(block_of(12, 2, 40)) }
  offer = offer_of(each(block_of(12, 2, 40), list_of(19, [30, 0, 5])), 8)
  first = Letter.new("Inn", answered, offer).text.replace("Tuesday, 1 June", "Saturday, 5 June")
  var paragraphs = first.split_text("\n\n").list()
  paragraphs[2] = "We are pleased to give you more time to consider our offer:"
  extension = Letter.new("Inn", answered, Offer { ..offer, extended: june(5) })
  expect extension.text == paragraphs.join("\n\n")
}
