import ./fixtures { block_of, demand_of, june }
import ./hotel { Hotel }
import ./outlook { Demand, Forecast }

// The days of June that are suggested, on the 1st, for 40 of 50 rooms.
fn suggested(day: Int, demand: [Demand], stays: [Block] = []) -> List<Int> {
  var inn = Hotel.new("Inn", 50)
  for stay in stays { inn.add_stay(stay) }
  place = Property.new(inn, Frozen.of(Forecast { demand }), june(1))
  better_dates(place, block_of(day, 1, 40)).map(each => each.block.span.arrival - june(0))
}

test "the cheapest and nearest come first, and the same weekday keeps a place" {
  quiet_month = demand_of(1, 30, 1, 100)
  expect suggested(12, [quiet_month, demand_of(11, 3, 50, 100), demand_of(14, 1, 50, 80)])
    == [10, 9, 15, 8, 5]
}

test "a date that costs the same isn't better" { expect suggested(12, []).is_empty() }

test "a group that doesn't fit gets dates that do, within two weeks and not in the past" {
  expect suggested(2, [], [block_of(1, 14, 11)]) == [15, 16]
}

test "dates that are cheap only for want of a forecast come last" {
  expect suggested(12, [demand_of(12, 1, 50, 100), demand_of(13, 1, 50, 80)]) == [13, 11, 10, 14, 5]
}
