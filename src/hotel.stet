// One hotel's rooms, and who has them. Only this module can hold or release a room.
import ./block { Block, NightRooms, Rooms }
import ./dates { Day }
import ./inquiry { Inquiry, Offer, Request }

// `booked` has the rooms that ordinary confirmed stays take on each night. An inquiry is never
// removed, so its index always means the same one. The nights before `first_night` were over when
// the hotel was loaded, so it has no true figures for them, and none of them can be short.
pub type Hotel {
  pub readonly name: Text,
  pub readonly capacity: Rooms,
  pub readonly first_night: Day,
  pub readonly inquiries: List<Inquiry> = [],
  booked: Map<Int, Size> = Map(),
}
  // Confirmed rooms and live offers never exceed capacity on any night that isn't over.
  claim every night: Int {
    if night >= @first_night {
      (@booked.get(night) else 0) + held(@inquiries, night) <= @capacity
    }
  }

pub spec fn held(inquiries: [Inquiry], night: Int) -> Int {
  inquiries.sum(each => each.status.rooms_on(night))
}

pub spec fn Hotel.taken(self, night: Int) -> Int {
  (@booked.get(night) else 0) + held(@inquiries, night)
}

pub spec fn Hotel.has_room(self, wanted: Block) -> Bool {
  every night in max(wanted.span.arrival, @first_night)..wanted.span.departure() {
    @taken(night) + wanted.rooms_on(night) <= @capacity
  }
}

// They differ at most in their inquiries.
pub spec fn Hotel.has_same_stays(self, other: Hotel) -> Bool {
  @name == other.name
    and @capacity == other.capacity
    and @first_night == other.first_night
    and identical(@booked, other.booked)
}

// No inquiry is added, lost or renumbered, and only the one at that index may differ.
spec fn Hotel.has_changed_only(self, before: Hotel, index: Int) -> Bool {
  @has_same_stays(before)
    and @inquiries.size == before.inquiries.size
    and every at, each in @inquiries {
      each.number == before.inquiries[at].number and (at == index or each == before.inquiries[at])
    }
}

// The first night on which a block doesn't fit.
pub data Shortage { night: Day, free: Int }

pub Shortage is Shown {
  fn text(self) -> Text {
    "{dates.with_year(@night)} has {@free.with_noun("room", "rooms")} free"
  }
}

pub fn Hotel.new(name: Str, capacity: Rooms, first_night: Day) -> Hotel {
  Hotel { name, capacity, first_night }
}

pub fn Hotel.booked_on(self, night: Int) -> Size { @booked.get(night) else 0 }

// The rooms of confirmed groups and live offers.
pub fn Hotel.held_on(self, night: Int) -> Int {
  @inquiries.sum(each => each.status.rooms_on(night))
}

pub fn Hotel.free_on(self, night: Int) -> Int {
  claim result == @capacity - @taken(night)
  claim if night >= @first_night { result >= 0 }

  @capacity - @booked_on(night) - @held_on(night)
}

pub fn Hotel.shortage(self, wanted: Block) -> Shortage? {
  claim (result is none) == @has_room(wanted)
  claim if result is some(short) {
    short.night >= @first_night
      and short.free == @capacity - @taken(short.night)
      and 0 <= short.free < wanted.rooms_on(short.night)
  }

  // It's the first night that's short.
  claim if result is some(short) {
    every night in @first_night..short.night { @taken(night) + wanted.rooms_on(night) <= @capacity }
  }

  for night in max(wanted.span.arrival, @first_night)..wanted.span.departure() {
    free = @free_on(night)
    if free < wanted.rooms_on(night) { return Shortage { night, free } }
  }

  none
}

// Cuts each night to the rooms that are free. Returns none if a night that's wanted has none.
pub fn Hotel.cut_to_fit(self, wanted: Block) -> Block? {
  require wanted.span.arrival >= @first_night

  claim (result is none) == @has_full_night(wanted)
  claim if result is some(cut) { @is_most_that_fits(cut, wanted) }

  counts: List<NightRooms> = List.filled_by(wanted.span.nights, at => {
    night = wanted.span.arrival + at
    min(wanted.rooms_on(night), @free_on(night))
  })

  for at, rooms in counts {
    if rooms == 0 and wanted.rooms_on(wanted.span.arrival + at) > 0 { return none }
  }

  Block.listing(wanted.span, counts)
}

pub spec fn Hotel.has_full_night(self, wanted: Block) -> Bool {
  any night: Int { wanted.rooms_on(night) > 0 and @taken(night) == @capacity }
}

// It fits and is no more than was wanted, and one more room on any night would undo one of those.
pub spec fn Hotel.is_most_that_fits(self, cut: Block, wanted: Block) -> Bool {
  cut.span == wanted.span and @has_room(cut) and every night: Int {
    cut.rooms_on(night) == wanted.rooms_on(night)
      or (cut.rooms_on(night) < wanted.rooms_on(night)
        and @taken(night) + cut.rooms_on(night) == @capacity)
  }
}

// Records an ordinary confirmed stay.
pub fn Hotel.add_stay(edit self, stay: Block) {
  claim succeeds == (old self).has_room(stay)
  claim if succeeds {
    every night: Int {
      @taken(night) == (old self).taken(night) + stay.rooms_on(night)
        and @booked_on(night) == (old self).booked_on(night) + stay.rooms_on(night)
    }
  }

  claim identical(self, Hotel { ..old self, booked: @booked })

  if @shortage(stay) is some(shortage) { fail shortage }
  add_rooms(edit @booked, stay)
}

fn add_rooms(edit booked: Map<Int, Size>, stay: Block) {
  claim every night: Int {
    (booked.get(night) else 0) == ((old booked).get(night) else 0) + stay.rooms_on(night)
  }

  for next in stay.span.arrival..stay.span.departure() {
    invariant every night: Int {
      (booked.get(night) else 0)
        == ((old booked).get(night) else 0) + if night < next { stay.rooms_on(night) } else { 0 }
    }

    booked[next] = (booked.get(next) else 0) + stay.rooms_on(next)
  }
}

// Adds a new inquiry, or a saved one along with any rooms that it holds.
pub fn Hotel.add_inquiry(edit self, take added: Inquiry) {
  claim fails == (added.status.held() is some(wanted) and not (old self).has_room(wanted))
  claim @inquiries == if succeeds { old @inquiries + [added] } else { old @inquiries }
  claim @has_same_stays(old self)

  if added.status.held() is some(wanted) and @shortage(wanted) is some(shortage) { fail shortage }
  @inquiries.push(added)
}

pub table Refusal       | message: Str {
  not_waiting           | "this inquiry isn't waiting for an answer"
  no_live_offer         | "this inquiry has no live offer"
  nothing_to_extend     | "this inquiry has no live or expired offer"
  arrival_passed        | "the arrival date has passed"
  expiry_passed         | "the expiration date has passed"
  expiry_not_later      | "the new last day must be after the old one"
  expires_after_arrival | "an offer can't expire after the group arrives"
}

pub Refusal is Shown {
  fn text(self) -> Text { @message }
}

// Corrects what a waiting group asked for.
pub fn Hotel.amend(edit self, index: Size, take request: Request) {
  require index < @inquiries.size

  claim succeeds == ((old @inquiries)[index].status is :waiting)
  claim if succeeds {
    @inquiries[index] == Inquiry { ..(old @inquiries)[index], request }
  }

  claim @has_changed_only(old self, index)

  if @inquiries[index].status is not :waiting { fail Refusal.not_waiting }
  @inquiries[index].request = request
}

// Holds the offer's rooms. It's a counteroffer if they aren't the ones that were asked for.
pub fn Hotel.make_offer(edit self, index: Size, offer: Offer) {
  require index < @inquiries.size

  claim succeeds
    == ((old @inquiries)[index].status is :waiting
      and offer.held_since <= offer.expires <= offer.block.span.arrival
      and (old self).has_room(offer.block))
  claim if succeeds { @inquiries[index].status == :offered(offer) }
  claim if succeeds {
    every night: Int {
      @taken(night) == (old self).taken(night) + offer.block.rooms_on(night)
    }
  }

  claim if fails { identical(self, old self) }
  claim @has_changed_only(old self, index)

  if @inquiries[index].status is not :waiting { fail Refusal.not_waiting }
  if offer.block.span.arrival < offer.held_since { fail Refusal.arrival_passed }
  if offer.expires < offer.held_since { fail Refusal.expiry_passed }
  if offer.expires > offer.block.span.arrival { fail Refusal.expires_after_arrival }
  if @shortage(offer.block) is some(shortage) { fail shortage }

  @inquiries[index].offer_count += 1
  @inquiries[index].status = :offered(offer)
}

// Makes a live or an expired offer last through `expires`. An expired one needs its rooms back.
pub fn Hotel.extend(edit self, index: Size, today: Day, expires: Day) {
  require index < @inquiries.size

  spec before = (old @inquiries)[index]
  claim succeeds
    == (before.status is :offered(earlier) | :expired(earlier)
      and earlier.expires < expires
      and today <= expires <= earlier.block.span.arrival
      and (before.status is :offered(_) or (old self).has_room(earlier.block)))

  // The terms never change, and only an offer that had expired loses its age.
  claim if succeeds {
    before.status.offer() is some(earlier)
      and @inquiries[index].status is :offered(later)
      and later.block == earlier.block
      and later.rate == earlier.rate
      and later.expires == expires
      and later.extended == today
      and later.held_since == if before.status is :offered(_) { earlier.held_since } else { today }
  }

  claim if succeeds {
    @inquiries[index].request == before.request
      and @inquiries[index].offer_count == before.offer_count + 1
  }

  // No room is held twice, and an expired offer gets back just those that it released.
  claim if succeeds {
    every night: Int {
      @taken(night) - (old self).taken(night)
        == if before.status is :expired(earlier) { earlier.block.rooms_on(night) } else { 0 }
    }
  }

  claim if fails { identical(self, old self) }
  claim @has_changed_only(old self, index)

  status = copy @inquiries[index].status
  :offered(offer) | :expired(offer) = status else fail Refusal.nothing_to_extend
  if offer.block.span.arrival < today { fail Refusal.arrival_passed }
  if expires <= offer.expires { fail Refusal.expiry_not_later }
  if expires < today { fail Refusal.expiry_passed }
  if expires > offer.block.span.arrival { fail Refusal.expires_after_arrival }
  if status is :expired(_) and @shortage(offer.block) is some(shortage) { fail shortage }

  held_since = if status is :expired(_) { today } else { offer.held_since }
  @inquiries[index].offer_count += 1
  @inquiries[index].status = :offered(Offer { ..offer, held_since, expires, extended: today })
}

// The group says yes, and keeps the rooms that were held for it.
pub fn Hotel.accept(edit self, index: Size, today: Day) {
  require index < @inquiries.size

  claim succeeds == ((old @inquiries)[index].status is :offered(offer) and today <= offer.expires)
  claim if succeeds and (old @inquiries)[index].status is :offered(offer) {
    @inquiries[index].status == :confirmed(offer)
  }

  claim every night: Int { @taken(night) == (old self).taken(night) }
  claim @has_changed_only(old self, index)

  :offered(offer) = copy @inquiries[index].status else fail Refusal.no_live_offer
  if not offer.is_live(today) { fail Refusal.no_live_offer }
  @inquiries[index].status = :confirmed(offer)
}

pub fn Hotel.decline(edit self, index: Size) {
  require index < @inquiries.size

  claim succeeds == ((old @inquiries)[index].status is :waiting)
  claim @has_changed_only(old self, index)

  if @inquiries[index].status is not :waiting { fail Refusal.not_waiting }
  @inquiries[index].status = :declined
}

// Puts an inquiry back among the waiting, and releases any rooms that it held.
pub fn Hotel.reopen(edit self, index: Size) {
  require index < @inquiries.size

  claim every night: Int {
    @taken(night) == (old self).taken(night) - (old @inquiries)[index].status.rooms_on(night)
  }

  claim @has_changed_only(old self, index)

  @inquiries[index].status = :waiting
}

// Ends the offers whose last day is before today.
pub fn Hotel.expire_offers(edit self, today: Day) {
  // An expired offer releases exactly its rooms, and none is left holding any.
  claim every night: Int {
    @taken(night)
      == (old self).taken(night) - (old @inquiries).sum(each => overdue_rooms(each, today, night))
  }

  claim every each in @inquiries {
    if each.status is :offered(offer) { today <= offer.expires }
  }

  @inquiries = @inquiries.map(each => each.as_of(today))
}

spec fn overdue_rooms(holder: Inquiry, today: Day, night: Int) -> Int {
  if holder.status is :offered(offer) and offer.expires < today {
    offer.block.rooms_on(night)
  } else {
    0
  }
}
