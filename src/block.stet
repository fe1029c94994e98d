// Some rooms for a run of nights: what a stay, an inquiry and an offer are all about.
import ./dates { Day }

// These limits are far beyond any hotel's, and keep every total within 64 bits.
pub const max_rooms = 100_000
pub const max_nights = 1_000

pub type Rooms = Int where 1 <= it <= max_rooms
pub type Nights = Int where 1 <= it <= max_nights

pub data Span { arrival: Day, nights: Nights } where arrival + nights <= dates.last_day

// Returns none if the departure is too late to have a date.
pub fn Span.starting(arrival: Day, nights: Nights) -> Span? {
  if arrival + nights <= dates.last_day { Span { arrival, nights } } else { none }
}

// The morning on which the rooms are free again.
pub fn Span.departure(self) -> Day { @arrival + @nights }

pub fn Span.covers(self, night: Int) -> Bool { @arrival <= night < @arrival + @nights }

// A stay of more nights than this is slow to price, and nobody moves it by a few days.
pub const max_short_stay = 31

pub fn Span.is_long(self) -> Bool { @nights > max_short_stay }

// A tour that leaves and returns has no rooms on the nights between.
pub type NightRooms = Int where 0 <= it <= max_rooms

// Equal numbers are never a list, so a block can be written in only one way.
pub type RoomList = List<NightRooms>
  where it.size >= 2 and it[0] >= 1 and it[it.size - 1] >= 1 and it.any(rooms => rooms != it[0])

// A block's rooms: one count for all of its nights, or one for each.
pub type Allotment = same(Rooms) | by_night(RoomList)

pub Allotment is Shown {
  fn text(self) -> Text {
    match self {
      :same(rooms) => "{rooms}"
      :by_night(counts) => counts.map(rooms => "{rooms}").join("/")
    }
  }
}

// Drops numbers from the end of this list, where `line` has it, until the line fits the columns.
pub fn Allotment.cut_in(self, line: Str, columns: Int) -> Text {
  excess = line.char_count() - columns
  if self is :same(_) or excess <= 0 { return line }
  whole = @text()
  fitting = whole.first_bytes(max(whole.size - excess - 1, 0))
  kept = if fitting.find_last('/') is some(at) { fitting[..at + 1] } else { "" }
  line.replace(whole, "{kept}…")
}

test "a list is cut only if it has to be, and never inside a number" {
  list = Allotment.by_night([15, 40, 500])
  expect [15, 14, 13, 12, 10, 9, 0].map(columns => list.cut_in("{list} at $9", columns)).join(", ")
    == "15/40/500 at $9, 15/40/… at $9, 15/40/… at $9, 15/… at $9, 15/… at $9, … at $9, … at $9"
}

pub data Block { span: Span, allotment: Allotment }
  where if allotment is :by_night(counts) { counts.size == span.nights } else { true }

// Returns none unless there's a number for each night, and the first and last have a room.
pub fn Block.listing(span: Span, counts: [NightRooms]) -> Block? {
  claim (result is not none)
    == (counts.size == span.nights and counts[0] >= 1 and counts[counts.size - 1] >= 1)
  claim if result is some(listed) {
    listed.span == span
      and every at, rooms in counts { listed.rooms_on(span.arrival + at) == rooms }
  }

  if counts.size != span.nights or counts[0] == 0 or counts[counts.size - 1] == 0 { return none }
  differs = counts.any(rooms => rooms != counts[0])
  Block { span, allotment: if differs { :by_night(counts) } else { :same(counts[0]) } }
}

pub fn Block.rooms_on(self, night: Int) -> NightRooms {
  claim result
    == if 0 <= night - @span.arrival < @span.nights {
      match @allotment {
        :same(rooms) => rooms
        :by_night(counts) => counts[night - @span.arrival]
      }
    } else {
      0
    }

  if not @span.covers(night) { return 0 }
  match @allotment {
    :same(rooms) => rooms
    :by_night(counts) => counts[night - @span.arrival]
  }
}

pub fn Block.room_nights(self) -> Int {
  // A price and a letter's total count just the rooms that are held.
  claim result == range_list(@span.arrival, @span.departure()).sum(night => @rooms_on(night))

  match @allotment {
    :same(rooms) => rooms * @span.nights
    :by_night(counts) => counts.sum(rooms => Int(rooms))
  }
}

pub Block is Shown {
  fn text(self) -> Text {
    amount: Text = match @allotment {
      :same(count) => count.with_noun("room", "rooms")
      :by_night(_) => "{@allotment} rooms"
    }

    "{amount} for {@span.nights.with_noun("night", "nights")} from {dates.with_year(@span.arrival)}"
  }
}
