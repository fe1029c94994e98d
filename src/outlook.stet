// How a hotel's free rooms are expected to fill, and which stays a group would push out.
part proofs/outlook

import ./block { Block, Span }
import ./calendar { Measure, amount, earned, fits, for_sale, is_best, total }
import ./dates { Day }
import ./fill { Change, Fill }
import ./hotel { Hotel }
import ./mix { Kind }
import ./money { Money, Rate }

// A forecast can expect a part of a room, as it often does for long stays. A Fill counts in
// hundredths of one.
pub type RoomCount = Decimal(2)
pub const parts_per_room = 100

pub type Expected = RoomCount where 0 <= it <= 100_000

// Ordinary bookings that are still to come, each for one room.
pub data Demand { span: Span, rooms: Expected, rate: Rate }

// `room_cost` is what the hotel spends on a room for each night that it's occupied.
pub data Forecast { room_cost: Rate = 0, demand: List<Demand> = [] }

// Some weekdays may have no arrivals, but a longer gap is taken for a hole in the forecast.
const max_days_between_arrivals = 7

// Where no arrivals were forecast a hotel looks empty, though it may not be. A long stay that
// reaches a night says nothing of who else would come for it.
pub fn Forecast.covers(self, span: Span) -> Bool {
  last_night = span.departure() - 1
  earliest = span.arrival - max_days_between_arrivals
  latest = last_night + max_days_between_arrivals
  nearby = @demand.filter(row => earliest <= row.span.arrival <= latest)

  var reached: Day? = none
  for day in nearby.map(row => row.span.arrival).sorted() {
    follows_on = reached is some(before) and day - before <= max_days_between_arrivals
    if day > span.arrival and not follows_on { return false }
    if day >= last_night { return true }
    reached = day
  }

  false
}

// Stays that lose their room for the whole of `span`, or gain one if `lost` is negative. `margin`
// is what each earns after costs.
pub data Displaced { span: Span, rate: Rate, margin: Money, lost: RoomCount }

// A run of nights that overlapping stays tie together. What happens in one can't affect another.
data Stretch { start: Day, end: Day, first_row: Size, end_row: Size, filled: Fill }

pub type Outlook {
  pub readonly hotel: ProofOnly<Hotel>,
  pub readonly room_cost: Rate,
  // The rows that the hotel might take, in order of arrival.
  pub readonly demand: List<Demand>,
  // How many stays of each row get a room if there's no new group.
  pub readonly without_group: List<Int>,
  stretches: List<Stretch>,
}
  claim is_best(@demand, @room_cost, @hotel, none, @without_group)
  claim follow_on(@stretches, @demand, @room_cost, @hotel)
  claim rows_before(@stretches, @stretches.size) == @demand.size

pub fn Outlook.new(hotel: Hotel, forecast: Forecast, today: Day) -> Outlook {
  require hotel.first_night <= today

  claim result.is_for(hotel, forecast, today)

  coming = forecast.demand
    .filter(row => row.span.arrival >= today and row.rate >= forecast.room_cost)
    .sorted_by(row => row.span.arrival)

  stretches = split(hotel, coming, forecast.room_cost, today)
  Outlook {
    hotel: proof_only(hotel),
    room_cost: forecast.room_cost,
    demand: coming,
    without_group: fill_each(
      stretches,
      none,
      proof_only(coming),
      proof_only(forecast.room_cost),
      proof_only(hotel),
    ),
    stretches,
  }
}

// It has each row of the forecast once, but for those that were due earlier or would lose money.
pub spec fn Outlook.is_for(self, hotel: Hotel, forecast: Forecast, today: Day) -> Bool {
  identical(@hotel, hotel)
    and @room_cost == forecast.room_cost
    and is_permutation(
      @demand,
      forecast.demand.filter(row => row.span.arrival >= today and row.rate >= forecast.room_cost),
    )
}

// Cuts the rows wherever no stay spans the gap.
fn split(hotel: Hotel, demand: [Demand], room_cost: Rate, today: Day) -> List<Stretch> {
  proved require every row in demand { row.span.arrival >= hotel.first_night }
  proved require every i in 0..demand.size {
    every j in i..demand.size { demand[i].span.arrival <= demand[j].span.arrival }
  }

  claim follow_on(result, demand, room_cost, hotel)
    and rows_before(result, result.size) == demand.size

  var stretches = List<Stretch>(), first = 0, end = today
  for index, row in demand {
    invariant first == rows_before(stretches, stretches.size) and 0 <= first <= index
    invariant if first < demand.size {
      index < demand.size and parts_at(demand, first, demand[first].span.arrival)
    }

    // Every stay so far has left by `end`, so a row that arrives no sooner can start a new stretch.
    invariant every k in 0..index { demand[k].span.arrival + demand[k].span.nights <= end }

    end = max(end, row.span.departure())
    if demand.get(index + 1) is some(next) and next.span.arrival < end { continue }
    stretches.push(Stretch.new(hotel, demand, first, index + 1, end, room_cost))
    first = index + 1
  }

  stretches
}

fn Stretch.new(
  hotel: Hotel,
  demand: [Demand],
  first_row: Size,
  end_row: Size,
  end: Day,
  room_cost: Rate,
) -> Stretch {
  require first_row < end_row <= demand.size
  proved require demand[first_row].span.arrival >= hotel.first_night
  proved require parts_at(demand, first_row, demand[first_row].span.arrival)
  proved require every k in first_row..end_row {
    demand[k].span.arrival + demand[k].span.nights <= end
  }

  claim result.first_row == first_row and result.end_row == end_row
  claim result.is_part_of(demand, room_cost, hotel)

  start = demand[first_row].span.arrival
  kinds = demand[first_row..end_row].map(row => Kind {
    first: row.span.arrival - start,
    end: row.span.departure() - start,
    wanted: row.rooms.units,
    margin: (row.rate - room_cost).units * row.span.nights,
  })

  free = List.filled_by(end - start, night => hotel.free_on(start + night) * parts_per_room)
  Stretch { start, end, first_row, end_row, filled: Fill.new(kinds, free) }
}

// Joins the stretches' best mixes into one calendar.
fn fill_each(
  stretches: [Stretch],
  block: Block?,
  demand: ProofOnly<List<Demand>>,
  room_cost: ProofOnly<Rate>,
  hotel: ProofOnly<Hotel>,
) -> List<Int> {
  proved require follow_on(stretches, demand, room_cost, hotel), leaves_room(hotel, block)
  proved require rows_before(stretches, stretches.size) == demand.size
  claim is_best(demand, room_cost, hotel, block, result)

  var taken = List<Int>()
  for index, stretch in stretches {
    invariant taken.size == rows_before(stretches, index) and taken.size <= demand.size
    invariant is_best(demand[..taken.size], room_cost, hotel, block, taken)

    added = stretch.best_mix(block, demand, room_cost, hotel)
    taken.extend(added)
    proof bests_join(
      demand[..stretch.end_row],
      room_cost,
      hotel,
      block,
      taken,
      stretch.first_row,
      stretch.start,
    )
  }

  taken
}

fn Stretch.best_mix(
  self,
  block: Block?,
  demand: ProofOnly<List<Demand>>,
  room_cost: ProofOnly<Rate>,
  hotel: ProofOnly<Hotel>,
) -> List<Int> {
  proved require @is_part_of(demand, room_cost, hotel), leaves_room(hotel, block)
  claim is_best(demand[@first_row..@end_row], room_cost, hotel, block, result)

  if block is some(wanted) {
    first = max(wanted.span.arrival, @start) - @start
    end = min(wanted.span.departure(), @end) - @start
    if first < end {
      parts = parts_by_night(wanted, @start + first, @start + end)
      taken = @filled.with_group(first, parts)
      proof same_best(
        @filled.kinds,
        fill.left_free(@filled.free, first, parts),
        demand[@first_row..@end_row],
        room_cost,
        hotel,
        block,
        @start,
        taken,
      )
      return taken
    }
  }

  proof same_best(
    @filled.kinds,
    @filled.free,
    demand[@first_row..@end_row],
    room_cost,
    hotel,
    block,
    @start,
    @filled.without_group(),
  )
  @filled.without_group()
}

// A block's rooms on the nights `first..end`, in the parts that a Fill counts.
fn parts_by_night(block: Block, first: Int, end: Int) -> List<Size> {
  List.filled_by(end - first, night => block.rooms_on(first + night) * parts_per_room)
}

// How many stays of each row get a room beside the group.
pub fn Outlook.with_group(self, block: Block) -> List<Int> {
  proved require @hotel.has_room(block)
  claim is_best(@demand, @room_cost, @hotel, block, result)

  fill_each(@stretches, block, proof_only(@demand), proof_only(@room_cost), @hotel)
}

// In order of arrival.
pub fn Outlook.displaced_by(self, block: Block) -> List<Displaced> {
  proved require @hotel.has_room(block)

  // The list is the whole difference between the two calendars, in money and on every night.
  spec after = @with_group(block)
  claim margin_lost(result)
    == earned(@demand, @without_group, @room_cost) - earned(@demand, after, @room_cost)
  claim every night: Int {
    rooms_lost(result, night)
      == total(@demand, @without_group, :room_on(night)) - total(@demand, after, :room_on(night))
  }

  taken = @with_group(block)
  changes = fill.changes(@without_group, taken)
  displaced = changes.map(change => {
    row = @demand[change.kind]
    Displaced {
      span: row.span,
      rate: row.rate,
      margin: (row.rate - @room_cost) * row.span.nights,
      lost: RoomCount.units(change.lost),
    }
  })

  proof changes_add_up(
    changes,
    @demand,
    @without_group,
    taken,
    :margin_over(@room_cost),
    @demand.size,
  )
  prove every night: Int {
    rooms_lost(displaced, night)
      == total(@demand, @without_group, :room_on(night)) - total(@demand, taken, :room_on(night))
  } by {
    changes_add_up(changes, @demand, @without_group, taken, :room_on(night), @demand.size)
  }

  displaced
}

// The margin that each block would lose by itself, in hundredths of a cent. They all have to fit.
// This is quick if each is much like the one before.
pub fn Outlook.losses(self, blocks: [Block]) -> List<i128> {
  var losses = List.filled(blocks.size, i128(0))
  for stretch in @stretches {
    (start, end) = (stretch.start, stretch.end)
    if blocks.all(block => block.span.departure() <= start or block.span.arrival >= end) {
      continue
    }

    placements = blocks.map(block => parts_by_night(block, start, end))
    for at, loss in stretch.filled.losses(placements) { losses[at] += loss }
  }

  losses
}

// In hundredths of a cent.
pub spec fn margin_lost(displaced: [Displaced]) -> Int {
  displaced.sum(each => each.lost.units * each.margin.units)
}

spec fn rooms_lost(displaced: [Displaced], night: Int) -> Int {
  displaced.sum(each => if each.span.covers(night) { each.lost.units } else { 0 })
}

// The rooms that ordinary bookings are expected to take on a night, if there's no new group.
pub fn Outlook.expected_on(self, night: Day) -> RoomCount {
  claim result.units == total(@demand, @without_group, :room_on(night))

  var parts = 0
  for index, row in @demand {
    if row.span.covers(night) { parts += @without_group[index] }
  }

  RoomCount.units(parts)
}
