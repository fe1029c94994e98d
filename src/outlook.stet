// How a hotel's free rooms are expected to fill, and which stays a group would push out.
import ./block { Block, Span }
import ./dates { Day }
import ./fill { Fill }
import ./hotel { Hotel }
import ./mix { Kind }
import ./money { Money, Rate }

// A forecast can expect a part of a room, as it often does for long stays. A Fill counts in
// hundredths of one.
pub type RoomCount = Decimal(2)
pub const parts_per_room = 100

pub type Expected = RoomCount where 0 <= it <= 100_000

// Ordinary bookings that are still to come, each for one room.
pub data Demand { span: Span, rooms: Expected, rate: Rate }

// `room_cost` is what the hotel spends on a room for each night that it's occupied.
pub data Forecast { room_cost: Rate = 0, demand: List<Demand> = [] }

// Outside the dates of its demand a hotel looks empty, though it may not be.
pub fn Forecast.covers(self, span: Span) -> Bool {
  @demand.any(row => row.span.arrival <= span.arrival)
    and @demand.any(row => row.span.departure() >= span.departure())
}

// Stays that lose their room for the whole of `span`, or gain one if `lost` is negative. `margin`
// is what each earns after costs.
pub data Displaced { span: Span, rate: Rate, margin: Money, lost: RoomCount }

// A run of nights that overlapping stays tie together. What happens in one can't affect another.
data Stretch { start: Day, end: Day, demand: List<Demand>, filled: Fill }

pub type Outlook { stretches: List<Stretch> }

pub fn Outlook.new(place: Hotel, forecast: Forecast, today: Day) -> Outlook {
  coming = forecast.demand
    .filter(row => row.span.arrival >= today and row.rate >= forecast.room_cost)
    .sorted_by(row => row.span.arrival)

  var stretches = List<Stretch>(), first = 0, end = today
  for index, row in coming {
    end = max(end, row.span.departure())
    if coming.get(index + 1) is some(next) and next.span.arrival < end { continue }
    stretches.push(Stretch.new(place, coming[first..index + 1], end, forecast.room_cost))
    first = index + 1
  }

  Outlook { stretches }
}

fn Stretch.new(place: Hotel, demand: [Demand], end: Day, room_cost: Rate) -> Stretch {
  start = demand[0].span.arrival
  kinds = demand.map(row => Kind {
    first: row.span.arrival - start,
    end: row.span.departure() - start,
    wanted: row.rooms.units,
    margin: (row.rate - room_cost).units * row.span.nights,
  })

  free = List.filled_by(end - start, night => place.free_on(start + night) * parts_per_room)
  Stretch { start, end, demand, filled: Fill.new(kinds, free) }
}

// In order of arrival. The hotel has to have room for the group.
pub fn Outlook.displaced_by(self, group: Block) -> List<Displaced> {
  @stretches.flat_map(stretch => stretch.displaced_by(group))
}

fn Stretch.displaced_by(self, group: Block) -> List<Displaced> {
  first = max(group.span.arrival, @start) - @start
  end = min(group.span.departure(), @end) - @start
  if first >= end { return [] }

  with_group = @filled.with_group(first, end, group.rooms * parts_per_room)
  fill.changes(@filled.without_group(), with_group).map(change => Displaced {
    span: @demand[change.kind].span,
    rate: @demand[change.kind].rate,
    margin: Money.units(@filled.kinds[change.kind].margin),
    lost: RoomCount.units(change.lost),
  })
}

// The rooms that ordinary bookings are expected to take on a night, if there's no new group.
pub fn Outlook.expected_on(self, night: Day) -> RoomCount {
  stretch = @stretches.first_where(each => each.start <= night < each.end) else return 0
  taken = stretch.filled.without_group()
  var parts = 0
  for index, row in stretch.demand {
    if row.span.covers(night) { parts += taken[index] }
  }

  RoomCount.units(parts)
}
