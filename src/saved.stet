// The inquiries as JSON, with dates that a person can read.
import json { Json }
import time
import ./block { Block, NightRooms, Nights, Rooms, Span }
import ./dates
import ./desk { Record }
import ./inquiry { Inquiry, Offer, Request, Status }
import ./money { Rate }
import ./problem { Problem }

data SavedDesk { inquiries: List<SavedInquiry> }
SavedDesk is Json { is_saved = true }

data SavedInquiry {
  number: Size,
  hotel: Text,
  group: Text,
  asked: SavedBlock,
  budget: Rate? = none,
  status: SavedStatus,
  offer_count: Size = 0,
}

// It has either `rooms` or `rooms_by_night`. So a program from before lists refuses one, and can't
// take it for the same rooms every night.
data SavedBlock {
  arrival: time.Date,
  nights: Nights,
  rooms: Rooms? = none,
  rooms_by_night: List<NightRooms>? = none,
}

data SavedOffer {
  block: SavedBlock,
  rate: Rate,
  made: time.Date,  // Offer.held_since, under the name that saved files already have
  expires: time.Date,
  extended: time.Date? = none,
}

type SavedStatus =
  | waiting
  | offered(SavedOffer)
  | confirmed(SavedOffer)
  | expired(SavedOffer)
  | declined

pub fn encode(records: [Record]) -> Text {
  json.encode(SavedDesk { inquiries: records.map(record => SavedInquiry.new(record)) })
}

pub fn decode(contents: [u8]) -> List<Record> {
  found = json.decode_saved<SavedDesk>(contents) catch e { fail Problem("{e}") }
  var numbers = Set<Int>()
  for each in found.inquiries {
    if not numbers.add(each.number) { fail Problem("two inquiries have the number {each.number}") }
  }

  found.inquiries.map(each => each.restore())
}

// An inquiry comes back as it was saved, but a group that has left is still confirmed.
pub proof fn reads_back(record: Record) {
  claim SavedInquiry.new(record).restore()
    == if record.inquiry.status is :departed(offer) {
      Record { ..record, inquiry: Inquiry { ..record.inquiry, status: :confirmed(offer) } }
    } else {
      record
    }
}

fn SavedInquiry.new(record: Record) -> SavedInquiry {
  Inquiry { number, request, status, offer_count } = record.inquiry
  SavedInquiry {
    number,
    hotel: record.hotel_name,
    group: request.group,
    asked: SavedBlock.new(request.block),
    budget: request.budget,
    status: SavedStatus.new(status),
    offer_count,
  }
}

fn SavedInquiry.restore(self) -> Record {
  request = Request { group: @group, block: @asked.restore(), budget: @budget }
  Record {
    hotel_name: @hotel,
    inquiry: Inquiry {
      number: @number,
      request,
      status: @status.restore(),
      offer_count: @offer_count,
    },
  }
}

fn SavedStatus.new(status: Status) -> SavedStatus {
  match status {
    :waiting => :waiting
    :offered(offer) => :offered(SavedOffer.new(offer))
    // A departure is worked out at each start, so that a wrong clock can't cost a group its rooms.
    :confirmed(offer) | :departed(offer) => :confirmed(SavedOffer.new(offer))
    :expired(offer) => :expired(SavedOffer.new(offer))
    :declined => :declined
  }
}

fn SavedStatus.restore(self) -> Status {
  match self {
    :waiting => :waiting
    :offered(offer) => :offered(offer.restore())
    :confirmed(offer) => :confirmed(offer.restore())
    :expired(offer) => :expired(offer.restore())
    :declined => :declined
  }
}

fn SavedOffer.new(offer: Offer) -> SavedOffer {
  SavedOffer {
    block: SavedBlock.new(offer.block),
    rate: offer.rate,
    made: dates.to_date(offer.held_since),
    expires: dates.to_date(offer.expires),
    extended: offer.extended.map(day => dates.to_date(day)),
  }
}

fn SavedOffer.restore(self) -> Offer {
  Offer {
    block: @block.restore(),
    rate: @rate,
    held_since: @made.day_number(),
    expires: @expires.day_number(),
    extended: @extended.map(date => date.day_number()),
  }
}

fn SavedBlock.new(block: Block) -> SavedBlock {
  dated = SavedBlock { arrival: dates.to_date(block.span.arrival), nights: block.span.nights }
  match block.allotment {
    :same(count) => SavedBlock { ..dated, rooms: count }
    :by_night(counts) => SavedBlock { ..dated, rooms_by_night: counts }
  }
}

fn SavedBlock.restore(self) -> Block {
  span = Span.starting(@arrival.day_number(), @nights)
    else fail Problem("a stay ends after the year 9999")
  match (@rooms, @rooms_by_night) {
    (some(count), none) => Block { span, allotment: :same(count) }
    (none, some(counts)) => Block.listing(span, counts)
      else fail Problem("rooms_by_night needs a number for each night, with no 0 first or last")
    else => fail Problem("a stay needs either rooms or rooms_by_night")
  }
}
