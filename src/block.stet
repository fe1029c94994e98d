// Some rooms for a run of nights: what a stay, an inquiry and an offer are all about.
import ./dates { Day }

// These limits are far beyond any hotel's, and keep every total within 64 bits.
pub const max_rooms = 100_000
pub const max_nights = 1_000

pub type Rooms = Int where 1 <= it <= max_rooms
pub type Nights = Int where 1 <= it <= max_nights

pub data Span { arrival: Day, nights: Nights } where arrival + nights <= dates.last_day

// Returns none if the departure is too late to have a date.
pub fn Span.starting(arrival: Day, nights: Nights) -> Span? {
  if arrival + nights <= dates.last_day { Span { arrival, nights } } else { none }
}

// The morning on which the rooms are free again.
pub fn Span.departure(self) -> Day { @arrival + @nights }

pub fn Span.covers(self, night: Int) -> Bool { @arrival <= night < @arrival + @nights }

pub data Block { span: Span, rooms: Rooms }

pub fn Block.rooms_on(self, night: Int) -> Int {
  claim result == if 0 <= night - @span.arrival < @span.nights { @rooms } else { 0 }

  if @span.covers(night) { @rooms } else { 0 }
}

pub fn Block.room_nights(self) -> Int { @rooms * @span.nights }

pub Block is Shown {
  fn text(self) -> Text {
    rooms = @rooms.with_noun("room", "rooms")
    "{rooms} for {@span.nights.with_noun("night", "nights")} from {dates.with_year(@span.arrival)}"
  }
}
