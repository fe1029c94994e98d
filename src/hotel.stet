// One hotel's rooms, and who has them. Only this module can hold or release a room.
import ./block { Block, Rooms }
import ./dates { Day }
import ./inquiry { Inquiry }

// `booked` has the rooms that ordinary confirmed stays take on each night. An inquiry is never
// removed, so its index always means the same one.
pub type Hotel {
  pub readonly name: Text,
  pub readonly capacity: Rooms,
  pub readonly inquiries: List<Inquiry> = [],
  booked: Map<Int, Size> = Map(),
}
  // Confirmed rooms and live offers never exceed capacity on any night.
  claim every night: Int {
    (@booked.get(night) else 0) + held(@inquiries, night) <= @capacity
  }

spec fn held(inquiries: [Inquiry], night: Int) -> Int {
  inquiries.sum(each => each.status.rooms_on(night))
}

spec fn Hotel.taken(self, night: Int) -> Int {
  (@booked.get(night) else 0) + held(@inquiries, night)
}

spec fn Hotel.has_room(self, wanted: Block) -> Bool {
  every night in wanted.span.arrival..wanted.span.departure() {
    @taken(night) + wanted.rooms <= @capacity
  }
}

// The first night on which a block doesn't fit.
pub data Shortage { night: Day, free: Int }

pub Shortage is Shown {
  fn text(self) -> Text {
    "{dates.with_year(@night)} has {@free.with_noun("room", "rooms")} free"
  }
}

pub fn Hotel.new(name: Str, capacity: Rooms) -> Hotel { Hotel { name, capacity } }

pub fn Hotel.booked_on(self, night: Int) -> Size { @booked.get(night) else 0 }

// The rooms of confirmed groups and live offers.
pub fn Hotel.held_on(self, night: Int) -> Int {
  @inquiries.sum(each => each.status.rooms_on(night))
}

pub fn Hotel.free_on(self, night: Int) -> Int {
  claim result == @capacity - @taken(night) and result >= 0

  @capacity - @booked_on(night) - @held_on(night)
}

pub fn Hotel.shortage(self, wanted: Block) -> Shortage? {
  claim (result is none) == @has_room(wanted)

  for night in wanted.span.arrival..wanted.span.departure() {
    free = @free_on(night)
    if free < wanted.rooms { return Shortage { night, free } }
  }

  none
}

// Records an ordinary confirmed stay.
pub fn Hotel.add_stay(edit self, stay: Block) {
  claim succeeds == (old self).has_room(stay)
  claim if succeeds {
    every night: Int {
      @taken(night) == (old self).taken(night) + stay.rooms_on(night)
    }
  }

  if @shortage(stay) is some(shortage) { fail shortage }
  add_rooms(edit @booked, stay)
}

fn add_rooms(edit booked: Map<Int, Size>, stay: Block) {
  claim every night: Int {
    (booked.get(night) else 0) == ((old booked).get(night) else 0) + stay.rooms_on(night)
  }

  for next in stay.span.arrival..stay.span.departure() {
    invariant every night: Int {
      (booked.get(night) else 0)
        == ((old booked).get(night) else 0) + if night < next { stay.rooms_on(night) } else { 0 }
    }

    booked[next] = (booked.get(next) else 0) + stay.rooms
  }
}

// Adds a new inquiry, or a saved one along with any rooms that it holds.
pub fn Hotel.add_inquiry(edit self, take added: Inquiry) {
  claim fails == (added.status.held() is some(wanted) and not (old self).has_room(wanted))
  claim @inquiries == if succeeds { old @inquiries + [added] } else { old @inquiries }

  if added.status.held() is some(wanted) and @shortage(wanted) is some(shortage) { fail shortage }
  @inquiries.push(added)
}
