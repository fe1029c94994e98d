// Why the best mixes of the separate stretches make up the best calendar for the whole hotel.
part of outlook

// The kinds are these rows, with their nights counted from `start`.
spec fn are_kinds_of(kinds: [Kind], demand: [Demand], room_cost: Rate, start: Int) -> Bool {
  kinds.size == demand.size and every k, row in demand {
    kinds[k].first == row.span.arrival - start
      and kinds[k].end == row.span.arrival + row.span.nights - start
      and kinds[k].wanted == row.rooms.units
      and kinds[k].margin == amount(row, :margin_over(room_cost))
  }
}

spec fn are_rooms_of(free: [Int], hotel: Hotel, block: Block?, start: Day) -> Bool {
  start + free.size <= dates.last_day
    and every night, rooms in free { rooms == for_sale(hotel, block, start + night) }
}

spec fn leaves_room(hotel: Hotel, block: Block?) -> Bool {
  every night: Int { for_sale(hotel, block, night) >= 0 }
}

spec fn lie_within(demand: [Demand], start: Int, end: Int) -> Bool {
  every row in demand {
    start <= row.span.arrival and row.span.arrival + row.span.nights <= end
  }
}

// Every stay before the row `cut` has left by `day`, and none of the others arrives before it.
spec fn parts_at(demand: [Demand], cut: Int, day: Int) -> Bool {
  every k, row in demand {
    if k < cut { row.span.arrival + row.span.nights <= day } else { row.span.arrival >= day }
  }
}

spec fn Stretch.is_part_of(self, demand: [Demand], room_cost: Rate, hotel: Hotel) -> Bool {
  @first_row < @end_row <= demand.size
    and hotel.first_night <= @start
    and parts_at(demand, @first_row, @start)
    and lie_within(demand[@first_row..@end_row], @start, @end)
    and are_kinds_of(@filled.kinds, demand[@first_row..@end_row], room_cost, @start)
    and @filled.free.size == @end - @start
    and are_rooms_of(@filled.free, hotel, none, @start)
}

// How many rows come before the stretch at that index.
spec fn rows_before(stretches: [Stretch], index: Int) -> Int {
  if stretches.get(index - 1) is some(previous) { previous.end_row } else { 0 }
}

spec fn follow_on(stretches: [Stretch], demand: [Demand], room_cost: Rate, hotel: Hotel) -> Bool {
  every index, stretch in stretches {
    stretch.first_row == rows_before(stretches, index)
      and stretch.is_part_of(demand, room_cost, hotel)
  }
}

proof fn same_earnings(
  kinds: [Kind],
  demand: [Demand],
  room_cost: Rate,
  start: Int,
  taken: [Int],
  count: Int,
) {
  require are_kinds_of(kinds, demand, room_cost, start), 0 <= count <= demand.size
  claim mix.earned(kinds, taken, count) == total(demand[..count], taken, :margin_over(room_cost))

  if count > 0 {
    same_earnings(kinds, demand, room_cost, start, taken, count - 1)
  }
}

proof fn no_rooms_outside(demand: [Demand], taken: [Int], night: Int, measure: Measure) {
  require measure is :room_on(its_night) and its_night == night
  require every row in demand {
    night < row.span.arrival or night >= row.span.arrival + row.span.nights
  }

  claim total(demand, taken, measure) == 0

  if demand.size > 0 {
    no_rooms_outside(demand[..demand.size - 1], taken, night, measure)
  }
}

proof fn same_fit(
  kinds: [Kind],
  free: [Int],
  demand: [Demand],
  room_cost: Rate,
  hotel: Hotel,
  block: Block?,
  start: Day,
  taken: [Int],
) {
  require are_kinds_of(kinds, demand, room_cost, start), are_rooms_of(free, hotel, block, start)
  require lie_within(demand, start, start + free.size), leaves_room(hotel, block)
  claim mix.fits(kinds, free, taken) == fits(demand, hotel, block, taken)
}

// A stretch's best mix is the best calendar for its rows.
proof fn same_best(
  kinds: [Kind],
  free: [Int],
  demand: [Demand],
  room_cost: Rate,
  hotel: Hotel,
  block: Block?,
  start: Day,
  taken: [Int],
) {
  require are_kinds_of(kinds, demand, room_cost, start), are_rooms_of(free, hotel, block, start)
  require lie_within(demand, start, start + free.size), leaves_room(hotel, block)
  require mix.is_best(kinds, free, taken)
  claim is_best(demand, room_cost, hotel, block, taken)

  same_fit(kinds, free, demand, room_cost, hotel, block, start, taken)
  same_earnings(kinds, demand, room_cost, start, taken, demand.size)
  prove every other: List<Int> {
    if fits(demand, hotel, block, other) {
      earned(demand, other, room_cost) <= earned(demand, taken, room_cost)
    }
  } by {
    same_fit(kinds, free, demand, room_cost, hotel, block, start, other)
    same_earnings(kinds, demand, room_cost, start, other, demand.size)
  }
}

proof fn total_splits(demand: [Demand], taken: [Int], cut: Int, measure: Measure) {
  require 0 <= cut <= demand.size <= taken.size
  claim total(demand, taken, measure)
    == total(demand[..cut], taken[..cut], measure) + total(demand[cut..], taken[cut..], measure)

  if cut < demand.size { total_splits(demand[..demand.size - 1], taken, cut, measure) }
}

proof fn fit_splits(
  demand: [Demand],
  hotel: Hotel,
  block: Block?,
  taken: [Int],
  cut: Int,
  day: Int,
) {
  require 0 <= cut <= demand.size,
    taken.size == demand.size,
    parts_at(demand, cut, day),
    leaves_room(hotel, block)
  claim fits(demand, hotel, block, taken)
    == (fits(demand[..cut], hotel, block, taken[..cut])
      and fits(demand[cut..], hotel, block, taken[cut..]))

  // Only one side of the cut uses any night.
  prove every night: Int {
    total(demand, taken, :room_on(night))
        == total(demand[..cut], taken[..cut], :room_on(night))
          + total(demand[cut..], taken[cut..], :room_on(night))
      and (total(demand[..cut], taken[..cut], :room_on(night)) == 0
        or total(demand[cut..], taken[cut..], :room_on(night)) == 0)
  } by {
    if night < day {
      // None of the later rows has arrived yet.
      no_rooms_outside(demand[cut..], taken[cut..], night, :room_on(night))
    } else {
      no_rooms_outside(demand[..cut], taken[..cut], night, :room_on(night))
    }
  }
}

// Rows that share no night can be filled separately.
proof fn bests_join(
  demand: [Demand],
  room_cost: Rate,
  hotel: Hotel,
  block: Block?,
  taken: [Int],
  cut: Int,
  day: Int,
) {
  require 0 <= cut <= demand.size,
    taken.size == demand.size,
    parts_at(demand, cut, day),
    leaves_room(hotel, block)
  require is_best(demand[..cut], room_cost, hotel, block, taken[..cut])
  require is_best(demand[cut..], room_cost, hotel, block, taken[cut..])
  claim is_best(demand, room_cost, hotel, block, taken)

  fit_splits(demand, hotel, block, taken, cut, day)
  prove every other: List<Int> {
    if fits(demand, hotel, block, other) {
      earned(demand, other, room_cost) <= earned(demand, taken, room_cost)
    }
  } by {
    fit_splits(demand, hotel, block, other, cut, day)
    total_splits(demand, other, cut, :margin_over(room_cost))
  }
}

// What the changes to the first `count` rows take from a total.
spec fn changed(changes: [Change], demand: [Demand], measure: Measure, count: Int) -> Int {
  changes.sum(change => if change.kind < count and demand.get(change.kind) is some(row) {
    change.lost * amount(row, measure)
  } else {
    0
  })
}

spec fn lost_from(changes: [Change], k: Int) -> Int {
  changes.sum(change => if change.kind == k { change.lost } else { 0 })
}

proof fn one_more_row(changes: [Change], demand: [Demand], measure: Measure, k: Int) {
  require 0 <= k < demand.size
  claim changed(changes, demand, measure, k + 1)
    == changed(changes, demand, measure, k) + lost_from(changes, k) * amount(demand[k], measure)

  if changes.size > 0 {
    one_more_row(changes[..changes.size - 1], demand, measure, k)
  }
}

proof fn changes_add_up(
  changes: [Change],
  demand: [Demand],
  before: [Int],
  after: [Int],
  measure: Measure,
  count: Int,
) {
  require 0 <= count <= demand.size, before.size == demand.size, after.size == demand.size
  require every k in 0..demand.size { lost_from(changes, k) == before[k] - after[k] }
  claim changed(changes, demand, measure, count)
    == total(demand[..count], before, measure) - total(demand[..count], after, measure)

  if count > 0 {
    changes_add_up(changes, demand, before, after, measure, count - 1)
    one_more_row(changes, demand, measure, count - 1)
  }
}
