// All of the agent's hotels, with one queue of inquiries for them.
import unicode
import ./dates { Day }
import ./hotel { Hotel, Shortage }
import ./inquiry { Inquiry, Status }
import ./problem { Problem }
import ./property { Appraisal, Property }
import ./sheets { Listing }

pub type Desk { pub readonly today: Day, pub readonly properties: List<Frozen<Property>> }

// Where an inquiry is: its hotel's index, and its own index there.
pub data Slot { property: Size, index: Size }

// An inquiry, with the name of its hotel.
pub data Record { hotel: Text, inquiry: Inquiry }

// An offer or a confirmed group for which the spreadsheets no longer leave room.
pub data Bumped { inquiry: Inquiry, shortage: Shortage }

// The inquiries that were bumped are waiting again on this desk, so ask before using it. `expired`
// has the numbers of those whose offers ran out since they were saved.
pub data Opening { desk: Desk, bumped: List<Bumped>, expired: List<Size> }

// Gives the inquiries their rooms back: confirmed groups first, and then the oldest offers.
pub fn open(take listings: List<Listing>, records: [Record], today: Day) -> Opening {
  keys = listings.map(listing => unicode.name_key(listing.hotel.name))
  var bumped = List<Bumped>()
  for record in records.sorted_by(each => seniority(each.inquiry)) {
    index = keys.find(unicode.name_key(record.hotel))
      else fail Problem("{record.hotel} has inquiries, but isn't in hotels.csv")

    current = brought_up_to(record.inquiry, today)
    edit place = listings[index].hotel
    place.add_inquiry(current) catch shortage {
      bumped.push(Bumped { inquiry: current, shortage })
      place.add_inquiry(Inquiry { ..current, status: :waiting }) catch _ {
        panic("a waiting inquiry needs no rooms")
      }
    }
  }

  properties =
    listings.map(each => Frozen.of(Property.new(each.hotel, Frozen.of(each.forecast), today)))
  Opening { desk: Desk { today, properties }, bumped, expired: expiring_by(records, today) }
}

pub fn expiring_by(records: [Record], day: Day) -> List<Size> {
  records
    .filter(record => record.inquiry.status is :offered(offer) and not offer.is_live(day))
    .map(record => record.inquiry.number)
}

fn seniority(holder: Inquiry) -> (Bool, Int, Int) {
  (holder.status is :offered(_), holder.status.offer()?.made else dates.last_day, holder.number)
}

// A group that has left holds nothing, so it can't stop a hotel from shrinking later.
fn brought_up_to(saved: Inquiry, today: Day) -> Inquiry {
  if saved.status is :confirmed(offer) and offer.block.span.departure() <= today {
    return Inquiry { ..saved, status: :departed(offer) }
  }

  saved.as_of(today)
}

pub fn Desk.records(self) -> List<Record> {
  @properties
    .flat_map(place => place.hotel.inquiries.map(each => Record {
      hotel: place.hotel.name,
      inquiry: each,
    }))
    .sorted_by(record => record.inquiry.number)
}

pub fn Desk.hotel_names(self) -> List<Text> { @properties.map(place => place.hotel.name) }

pub fn Desk.property(self, slot: Slot) -> read Property { @properties[slot.property].value }

pub fn Desk.inquiry(self, slot: Slot) -> read Inquiry {
  @properties[slot.property].hotel.inquiries[slot.index]
}

// None unless the inquiry is waiting.
pub fn Desk.appraisal(self, slot: Slot) -> Appraisal? {
  @properties[slot.property].appraisals[slot.index]
}

// What needs an answer comes first, in the order that it came in.
pub fn Desk.queue(self) -> List<Slot> {
  var slots = List<Slot>()
  for at, place in @properties {
    for index in 0..place.hotel.inquiries.size { slots.push(Slot { property: at, index }) }
  }

  slots.sort_by(slot => (queue_rank(@inquiry(slot).status), @inquiry(slot).number))
  slots
}

table queue_rank(status: Status) -> Int {
  :waiting      => 0
  :offered(_)   => 1
  :confirmed(_) => 2
  :expired(_)   => 3
  :declined     => 4
  :departed(_)  => 5
}

pub fn Desk.next_number(self) -> Size { (@records().last()?.inquiry.number else 0) + 1 }

// The desk after a change to one hotel, whose waiting inquiries are priced again.
pub fn Desk.changed<E>(self, index: Size, change: fn(edit Hotel) fails E) -> Desk {
  var place = @properties[index].hotel, properties = @properties
  change(edit place)
  properties[index] = Frozen.of(Property.new(place, @properties[index].forecast, @today))
  Desk { today: @today, properties }
}

// The desk on a later day, with overdue offers expired and everything priced again.
pub fn Desk.on_day(self, today: Day) -> Desk {
  require today >= @today

  properties = @properties.map(before => {
    var place = before.hotel
    place.expire_offers(today)
    Frozen.of(Property.new(place, before.forecast, today))
  })

  Desk { today, properties }
}
