import random
import ./block { NightRooms }
import ./fixtures { block_of, demand_of, june, list_of }
import ./hotel { Hotel }
import ./outlook { Demand, Forecast }

// The days of June that are suggested, on the 1st, for 40 of 50 rooms.
fn suggested(day: Int, demand: [Demand], stays: [Block] = []) -> List<Int> {
  var inn = Hotel.new("Inn", 50, june(1))
  for stay in stays { inn.add_stay(stay) }
  property = Property.new(inn, Frozen.of(Forecast { demand }), june(1))
  better_dates(property, block_of(day, 1, 40)).map(each => each.block.span.arrival - june(0))
}

test "the cheapest and nearest come first, and the same weekday keeps a place" {
  quiet_month = List.filled_by(30, day => demand_of(day + 1, 1, 1, 100))
  expect suggested(12, quiet_month + [demand_of(11, 3, 50, 100), demand_of(14, 1, 50, 80)])
    == [10, 9, 15, 8, 5]
}

test "a date that costs the same isn't better" { expect suggested(12, []).is_empty() }

test "a group that doesn't fit gets dates that do, within two weeks and not in the past" {
  expect suggested(2, [], [block_of(1, 14, 11)]) == [15, 16]
}

test "dates that are cheap only for want of a forecast come last" {
  expect suggested(12, [demand_of(12, 1, 50, 100), demand_of(13, 1, 50, 80)]) == [13, 11, 10, 14, 5]
}

// A hotel of 4 rooms on 3 June. Few rates make for many ties, and its forecast may begin late or
// end early.
fn drawn_hotel(edit rng: random.Rng) -> Property {
  var inn = Hotel.new("Inn", 4, june(1)), demand = List<Demand>()
  first = 1 + rng.below(15)
  for day in first..first + rng.below(35) {
    rate = money.Money.units(5000 * (1 + rng.below(3)))
    demand.push(demand_of(day, 1 + rng.below(3), outlook.RoomCount.units(50 * rng.below(9)), rate))
  }

  for day in 1..45 {
    if rng.below(6) == 0 { inn.add_stay(block_of(day, 1, 1 + rng.below(4))) }
  }

  Property.new(inn, Frozen.of(Forecast { demand }), june(3))
}

// Every date that's better, in the order of the calendar.
fn all_better(property: Property, day: Int, rooms: [NightRooms]) -> List<Suggestion> {
  own = property.appraise(list_of(day, rooms))
  var better = List<Suggestion>()
  for other in max(day - 14, 3)..=day + 14 {
    moved = list_of(other, rooms)
    :priced(there) = property.appraise(moved) else continue
    first = property.forecast.demand.map(row => row.span.arrival).min() else Int.max_value()
    last = property.forecast.demand.map(row => row.span.arrival).max() else 0
    is_forecast = first <= june(other) and june(other + rooms.size - 1) <= last
    is_cheaper = if own is :priced(here) { there.break_even < here.break_even } else { true }
    if is_cheaper {
      better.push(Suggestion {
        block: moved,
        shift: other - day,
        break_even: there.break_even,
        is_forecast,
      })
    }
  }

  better
}

fn Suggestion.beats(self, other: Suggestion) -> Bool {
  if @is_forecast != other.is_forecast { return @is_forecast }
  if @break_even != other.break_even { return @break_even < other.break_even }
  if @shift.abs() != other.shift.abs() { return @shift.abs() < other.shift.abs() }
  @shift < other.shift
}

test "the dates are the best of all that are better, in order, with one on the same weekday" (
  seed: u32,
  is_list: Bool,
) {
  var rng = random.new(seed)
  property = drawn_hotel(edit rng)
  day = 1 + rng.below(28)
  nights = 1 + rng.below(3)
  var rooms: List<NightRooms> = List.filled(nights, 1 + rng.below(4))
  if is_list { rooms += [rng.below(5), 1 + rng.below(4)] }
  found = better_dates(property, list_of(day, rooms))
  better = all_better(property, day, rooms)

  expect found.size == min(better.size, 5) and found.all(each => better.has(each))
  for at in 1..found.size { expect found[at - 1].beats(found[at]) }

  // Only the best on the group's weekday may take the place of a date that beats it.
  same_weekday = better.filter(each => [-14, -7, 7, 14].has(each.shift))
  kept = same_weekday.first_where(each => not same_weekday.any(other => other.beats(each)))
  if kept is some(date) { expect found.has(date) }
  for left_out in better.filter(each => not found.has(each)) {
    expect found.all(each => each.beats(left_out) or kept == each)
  }
}
