import ./fixtures { block_of, june, list_of, offer_of, request_for }

fn Hotel.free_from(self, first: Int, last: Int) -> List<Int> {
  List.filled_by(last - first + 1, i => @free_on(june(first + i)))
}

test "a stay takes its nights, and not the day that it leaves" {
  var inn = Hotel.new("Inn", 50, june(1))
  inn.add_stay(block_of(10, 2, 50))
  inn.add_stay(block_of(12, 1, 20))
  expect inn.free_from(9, 13) == [50, 0, 0, 30, 50]
}

test "a stay that's one room over on one night takes nothing" {
  var inn = Hotel.new("Inn", 50, june(1))
  inn.add_stay(block_of(12, 1, 20))
  expect inn.add_stay(block_of(10, 3, 31)) fails Shortage { free: 30, .. }
  expect inn.free_from(10, 12) == [50, 50, 30]
}

test "only live offers and confirmed groups hold rooms" {
  var inn = Hotel.new("Inn", 50, june(1))
  request = request_for(block_of(12, 1, 20))
  offer = offer_of(request.block, 8)
  for number, status in [
    inquiry.Status.waiting,
    :offered(offer),
    :confirmed(offer),
    :expired(offer),
    :declined,
  ] {
    inn.add_inquiry(Inquiry { number, request, status })
  }

  expect inn.free_from(11, 13) == [50, 10, 50]
  expect inn.add_inquiry(Inquiry { number: 9, request, status: :offered(offer) }) fails Shortage {
    free: 10,
    ..,
  }
}

// Two groups each want 30 of the 50 rooms on 12 June.
fn inn_with_rivals() -> Hotel {
  var inn = Hotel.new("Inn", 50, june(1))
  for number in 1..=2 {
    inn.add_inquiry(Inquiry { number, request: request_for(block_of(12, 1, 30)) })
  }

  inn
}

test "the same rooms can't be offered twice, but the rest can" {
  var inn = inn_with_rivals()
  inn.make_offer(0, offer_of(block_of(12, 1, 30), 8))
  expect inn.make_offer(1, offer_of(block_of(11, 2, 21), 8)) fails Shortage { free: 20, .. }
  inn.make_offer(1, offer_of(block_of(11, 2, 20), 8))
  expect inn.free_from(11, 13) == [30, 0, 50]
}

test "a counteroffer lasts through its last day, and then releases what was offered" {
  var inn = inn_with_rivals()
  inn.make_offer(0, offer_of(block_of(12, 1, 30), 9))
  inn.make_offer(1, offer_of(block_of(11, 2, 15), 8))
  inn.expire_offers(june(8))
  expect inn.free_from(11, 12) == [35, 5]
  for _ in 0..2 {
    inn.expire_offers(june(9))
    expect inn.free_from(11, 12) == [50, 20]
  }
}

test "an offer can be accepted on its last day and no later, and then never expires" {
  var inn = inn_with_rivals()
  inn.make_offer(0, offer_of(block_of(12, 1, 30), 8))
  expect inn.accept(0, june(9)) fails :no_live_offer
  inn.accept(0, june(8))
  inn.expire_offers(june(11))
  expect inn.free_on(june(12)) == 20
  inn.reopen(0)
  expect inn.free_on(june(12)) == 50
}

test "an offer's dates have to be in order" {
  var inn = inn_with_rivals()
  expect inn.make_offer(0, offer_of(block_of(0, 1, 30), 1)) fails Refusal.arrival_passed
  expect inn.make_offer(0, offer_of(block_of(12, 1, 30), 0)) fails Refusal.expiry_passed
  expect inn.make_offer(0, offer_of(block_of(12, 1, 30), 13)) fails Refusal.expires_after_arrival
  inn.make_offer(0, offer_of(block_of(1, 1, 30), 1))
}

test "an inquiry that has been answered can't be changed or declined" {
  var inn = inn_with_rivals()
  inn.make_offer(0, offer_of(block_of(12, 1, 30), 8))
  inn.decline(1)
  expect inn.decline(0) fails :not_waiting
  expect inn.amend(each(0, 1), request_for(block_of(5, 1, 1))) fails :not_waiting
}

test "a list holds each night's own rooms, and releases just those" {
  var inn = inn_with_rivals()
  inn.add_stay(block_of(12, 1, 50))
  inn.add_stay(block_of(13, 1, 45))
  inn.make_offer(0, offer_of(list_of(11, [40, 0, 5]), 8))
  expect inn.free_from(10, 14) == [50, 10, 0, 0, 50]
  if each(true, false) {
    inn.expire_offers(june(9))
  } else {
    inn.accept(0, june(8))
    expect inn.free_from(10, 14) == [50, 10, 0, 0, 50]
    inn.reopen(0)
  }

  expect inn.free_from(10, 14) == [50, 50, 0, 5, 50]
}

test "a list's shortage is its first night that's short, and not its busiest" {
  var inn = Hotel.new("Inn", 50, june(1))
  inn.add_stay(block_of(11, 3, 40))
  expect inn.shortage(list_of(11, [10, 11, 40])) == Shortage { night: june(12), free: 10 }
}

test "a live offer is extended without holding its rooms twice, and keeps its age" {
  var inn = inn_with_rivals()
  offer = offer_of(list_of(11, [50, 0, 5]), 8)
  inn.make_offer(0, offer)
  inn.extend(0, june(8), june(9))
  expect inn.inquiries[0].status == :offered(Offer { ..offer, expires: june(9), extended: june(8) })
  expect inn.inquiries[0].offer_count == 2 and inn.free_from(10, 14) == [50, 0, 50, 45, 50]
}

test "an expired offer gets its rooms back only if they're free, and counts from that day" {
  var inn = inn_with_rivals()
  offer = offer_of(block_of(12, 1, 30), 8)
  inn.make_offer(0, offer)
  inn.expire_offers(june(9))
  inn.make_offer(1, offer_of(block_of(12, 1, 21), 10))
  before = copy inn.inquiries
  expect inn.extend(0, june(9), june(9)) fails Shortage { free: 29, .. }
  expect inn.inquiries == before

  inn.reopen(1)
  inn.extend(0, june(9), june(9))
  expect inn.inquiries[0].status
    == :offered(Offer { ..offer, held_since: june(9), expires: june(9), extended: june(9) })
  expect inn.free_on(june(12)) == 20
}

test "an extension needs an open offer, and a later last day between today and the arrival" {
  var inn = inn_with_rivals()
  inn.make_offer(0, offer_of(block_of(14, 1, 30), 8))
  expect inn.extend(0, june(1), june(each(7, 8))) fails Refusal.expiry_not_later
  inn.expire_offers(june(10))
  expect inn.extend(0, june(10), june(9)) fails Refusal.expiry_passed
  expect inn.extend(0, june(10), june(15)) fails Refusal.expires_after_arrival
  expect inn.extend(0, june(15), june(each(14, 15))) fails Refusal.arrival_passed
  inn.extend(0, june(10), june(13))
  inn.extend(0, june(10), june(14))
  inn.accept(0, june(10))
  expect inn.extend(each(0, 1), june(10), june(12)) fails Refusal.nothing_to_extend
}
