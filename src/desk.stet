// All of the agent's hotels, with one queue of inquiries for them.
import unicode
import ./dates { Day }
import ./hotel { Hotel }
import ./inquiry { Inquiry, Status }
import ./problem { Problem }
import ./property { Appraisal, Property }
import ./restore { Bumped }
import ./sheets { Listing, Sheets }

// `files` has the spreadsheets that its rooms and prices come from.
pub type Desk {
  pub readonly today: Day,
  pub readonly properties: List<Frozen<Property>>,
  pub readonly files: Frozen<Sheets>,
}
  // Every hotel is priced as of the desk's own day.
  claim every property in @properties { property.today == @today }

// Where an inquiry is: its hotel's index, and its own index there.
pub data Slot { hotel_index: Size, index: Size }

// An inquiry, with the name of its hotel.
pub data Record { hotel_name: Text, inquiry: Inquiry }

// The inquiries that were bumped are waiting again on this desk, so ask before using it. `expired`
// has the numbers of those whose offers ran out since they were saved.
pub type Opening {
  pub readonly desk: Desk,
  pub readonly bumped: List<Bumped>,
  pub readonly expired: List<Size>,
  records: List<Record>,
}

// Gives each hotel its inquiries back, with their rooms if those are still free.
pub fn open(take files: Sheets, records: [Record], today: Day) -> Opening {
  claim if succeeds { result.desk.today == today and files.parse(today) returns _ }
  claim if succeeds { result.desk.files.value == files }
  claim if files.parse(today) returns listings {
    succeeds == every record in records {
      any listing in listings { is_same_name(listing.hotel.name, record.hotel_name) }
    }
  }

  claim if succeeds
      and files.parse(today) returns listings
      and sort_out(listings, records) returns piles {
    result.desk.properties.size == listings.size and every at, property in result.desk.properties {
      identical(property.forecast.value, listings[at].forecast)
        and property.hotel.has_same_stays(listings[at].hotel)
        and restore.is_restored(property.hotel, piles[at], today, result.bumped)
    }
  }

  claim if succeeds {
    every each in result.bumped { each.shortage.night >= today }
  }

  listings = files.parse(today)
  piles = sort_out(listings, records)
  var properties = List<Frozen<Property>>(), bumped = List<Bumped>()
  for at, listing in listings {
    var hotel = listing.hotel
    bumped += restore.add_saved(edit hotel, piles[at], today)
    properties.push(Frozen.of(Property.new(hotel, Frozen.of(listing.forecast), today)))
  }

  expired = expiring_by(records, today)
  Opening { desk: Desk { today, properties, files: Frozen.of(files) }, bumped, expired, records }
}

// By a later day some rooms may be free again, so that a hold that was bumped now fits.
pub fn Opening.on_day(self, today: Day) -> Opening {
  require today >= @desk.today

  open(@desk.files.value, @records, today) catch _ {
    panic("what loaded once loads on any later day")
  }
}

// The inquiries of each hotel.
fn sort_out(listings: [Listing], records: [Record]) -> List<List<Inquiry>> {
  claim if succeeds {
    result.size == listings.size and result.sum(pile => pile.size) == records.size
  }

  claim if succeeds {
    every record in records {
      any at, pile in result {
        pile.has(record.inquiry) and is_same_name(listings[at].hotel.name, record.hotel_name)
      }
    }
  }

  var piles = List.filled(listings.size, List<Inquiry>())
  for record in records {
    at = listings.find_where(listing => is_same_name(listing.hotel.name, record.hotel_name))
      else fail Problem("{record.hotel_name} has inquiries, but isn't in hotels.csv")
    piles[at].push(record.inquiry)
  }

  piles
}

fn is_same_name(one: Str, other: Str) -> Bool { unicode.name_key(one) == unicode.name_key(other) }

pub fn expiring_by(records: [Record], day: Day) -> List<Size> {
  records
    .filter(record => record.inquiry.status is :offered(offer) and not offer.is_live(day))
    .map(record => record.inquiry.number)
}

pub fn Desk.records(self) -> List<Record> {
  // What's saved has every inquiry, under its own hotel, and nothing else.
  claim result.size == @properties.sum(property => property.hotel.inquiries.size)
  claim every property in @properties {
    every each in property.hotel.inquiries {
      result.has(Record { hotel_name: property.hotel.name, inquiry: each })
    }
  }

  @properties
    .flat_map(property => property.hotel.inquiries.map(each => Record {
      hotel_name: property.hotel.name,
      inquiry: each,
    }))
    .sorted_by(record => record.inquiry.number)
}

pub fn Desk.hotel_names(self) -> List<Text> { @properties.map(property => property.hotel.name) }

pub fn Desk.property(self, slot: Slot) -> read Property { @properties[slot.hotel_index].value }

pub fn Desk.inquiry(self, slot: Slot) -> read Inquiry {
  @properties[slot.hotel_index].hotel.inquiries[slot.index]
}

// None unless the inquiry is waiting.
pub fn Desk.kept_appraisal(self, slot: Slot) -> Appraisal? {
  claim if @inquiry(slot).status is :waiting {
    result == some(@property(slot).appraise(@inquiry(slot).request.block))
  }

  if @inquiry(slot).status is not :waiting { return none }
  @property(slot).kept_appraisals[@inquiry(slot).request.block]
}

// What needs an answer comes first, in the order that it came in.
pub fn Desk.queue(self) -> List<Slot> {
  var slots = List<Slot>()
  for at, property in @properties {
    for index in 0..property.hotel.inquiries.size { slots.push(Slot { hotel_index: at, index }) }
  }

  slots.sort_by(slot => (queue_rank(@inquiry(slot).status), @inquiry(slot).number))
  slots
}

table queue_rank(status: Status) -> Int {
  :waiting      => 0
  :offered(_)   => 1
  :confirmed(_) => 2
  :expired(_)   => 3
  :declined     => 4
  :departed(_)  => 5
}

pub fn Desk.next_number(self) -> Size { (@records().last()?.inquiry.number else 0) + 1 }

// The desk after a change to one hotel, whose waiting inquiries are priced again.
pub fn Desk.changed<E>(self, index: Size, change: fn(edit Hotel) fails E) -> Desk {
  claim if succeeds { identical(result.files, @files) }

  var hotel = @properties[index].hotel, properties = @properties
  change(edit hotel)
  properties[index] = Frozen.of(Property.new(hotel, @properties[index].forecast, @today))
  Desk { today: @today, properties, files: @files }
}

// The desk on a later day, with overdue offers expired and everything priced again.
pub fn Desk.on_day(self, today: Day) -> Desk {
  require today >= @today

  claim result.today == today and result.properties.size == @properties.size
  claim identical(result.files, @files)
  claim every at, property in result.properties {
    identical(property.forecast, @properties[at].forecast)
      and property.hotel.has_same_stays(@properties[at].hotel)
      and property.hotel.inquiries == @properties[at].hotel.inquiries.map(each => each.as_of(today))
  }

  properties = @properties.map(before => {
    var hotel = before.hotel
    hotel.expire_offers(today)
    Frozen.of(Property.new(hotel, before.forecast, today))
  })

  Desk { today, properties, files: @files }
}
