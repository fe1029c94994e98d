import ./fixtures { block_of, june, offer_of, request_for }

fn Hotel.free_from(self, first: Int, last: Int) -> List<Int> {
  List.filled_by(last - first + 1, i => @free_on(june(first + i)))
}

test "a stay takes its nights, and not the day that it leaves" {
  var inn = Hotel.new("Inn", 50)
  inn.add_stay(block_of(10, 2, 50))
  inn.add_stay(block_of(12, 1, 20))
  expect inn.free_from(9, 13) == [50, 0, 0, 30, 50]
}

test "a stay that's one room over on one night takes nothing" {
  var inn = Hotel.new("Inn", 50)
  inn.add_stay(block_of(12, 1, 20))
  expect inn.add_stay(block_of(10, 3, 31)) fails Shortage { free: 30, .. }
  expect inn.free_from(10, 12) == [50, 50, 30]
}

test "only live offers and confirmed groups hold rooms" {
  var inn = Hotel.new("Inn", 50)
  request = request_for(block_of(12, 1, 20))
  offer = offer_of(request.block, 8)
  for number, status in [
    inquiry.Status.waiting,
    :offered(offer),
    :confirmed(offer),
    :expired(offer),
    :declined,
  ] {
    inn.add_inquiry(Inquiry { number, request, status })
  }

  expect inn.free_from(11, 13) == [50, 10, 50]
  expect inn.add_inquiry(Inquiry { number: 9, request, status: :offered(offer) }) fails Shortage {
    free: 10,
    ..,
  }
}
