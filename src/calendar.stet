// What it means to fill a whole hotel in the best way, in terms of its own rooms and demand. These
// are only for claims.
//
// A calendar, `taken`, says how many stays of each row of demand get a room, in hundredths of one.
// It has no way to say that a stay gets only some of its nights.
import ./block { Block }
import ./hotel { Hotel }
import ./money { Rate }
import ./outlook { Demand }

// What a stay adds to a total: a room on one night, or the cents that it earns above a room cost.
pub type Measure = room_on(Int) | margin_over(Rate)

pub spec fn amount(row: Demand, measure: Measure) -> Int {
  match measure {
    :room_on(night) => if row.span.covers(night) { 1 } else { 0 }
    :margin_over(cost) => (row.rate.units - cost.units) * row.span.nights
  }
}

pub spec fn total(demand: [Demand], taken: [Int], measure: Measure) -> Int {
  row = demand.last() else return 0
  last = demand.size - 1
  total(demand[..last], taken, measure) + (taken.get(last) else 0) * amount(row, measure)
}

// In hundredths of a cent.
pub spec fn earned(demand: [Demand], taken: [Int], room_cost: Rate) -> Int {
  total(demand, taken, :margin_over(room_cost))
}

// What's left after confirmed stays, confirmed groups, live offers and any new group.
pub spec fn for_sale(hotel: Hotel, block: Block?, night: Int) -> Int {
  if night < hotel.first_night { return 0 }
  100 * (
    hotel.capacity - hotel.taken(night)
      - if block is some(wanted) { wanted.rooms_on(night) } else { 0 }
  )
}

pub spec fn fits(demand: [Demand], hotel: Hotel, block: Block?, taken: [Int]) -> Bool {
  taken.size == demand.size
    and every k, row in demand { 0 <= taken[k] <= row.rooms.units }
    and every night: Int {
      total(demand, taken, :room_on(night)) <= for_sale(hotel, block, night)
    }
}

pub spec fn is_best(
  demand: [Demand],
  room_cost: Rate,
  hotel: Hotel,
  block: Block?,
  taken: [Int],
) -> Bool {
  fits(demand, hotel, block, taken) and every other: List<Int> {
    if fits(demand, hotel, block, other) {
      earned(demand, other, room_cost) <= earned(demand, taken, room_cost)
    }
  }
}
