// Short ways for tests to write their values.
import system { FakeDisk }
import ./block { Block, NightRooms, Nights, Rooms, Span }
import ./dates { Day }
import ./inquiry { Offer, Request }
import ./money { Rate }
import ./outlook { Demand, Expected }
import ./sheets { Sheets }

// Drawn values are small, so that stays and groups often overlap.
pub type Few = Int where 1 <= it <= 3
pub type NoneOrFew = Int where 0 <= it <= 3

// A day of June 2027, in which the 5th, 12th, 19th and 26th are Saturdays.
pub fn june(day: Int) -> Day {
  (dates.parse("2027-06-01") else panic("that's a date")) + day - 1
}

pub fn span_of(day: Int, nights: Nights) -> Span { Span { arrival: june(day), nights } }

pub fn block_of(day: Int, nights: Nights, rooms: Rooms) -> Block {
  Block { span: span_of(day, nights), allotment: :same(rooms) }
}

pub fn list_of(day: Int, counts: [NightRooms]) -> Block {
  Block.listing(span_of(day, counts.size), counts) else panic("a list can't start or end with 0")
}

pub fn request_for(wanted: Block) -> Request { Request { group: "Okafor wedding", block: wanted } }

// An offer that's made on 1 June.
pub fn offer_of(offered: Block, expires: Int) -> Offer {
  Offer { block: offered, rate: 200, held_since: june(1), expires: june(expires) }
}

pub fn demand_of(day: Int, nights: Nights, rooms: Expected, rate: Rate) -> Demand {
  Demand { span: span_of(day, nights), rooms, rate }
}

// The Inn expects 30 guests for the week of Saturday 12 June, and nobody else in that week. The
// Lodge has no forecast.
pub fn inn_and_lodge(stays: Str = "") -> Sheets {
  Sheets {
    hotels: "hotel,rooms,room_cost\nInn,50,0\nLodge,20,15\n",
    stays: "hotel,arrival,nights,rooms\n{stays}",
    demand: "hotel,arrival,nights,rooms,rate\nInn,2027-06-08,7,30,100\nInn,2027-06-14,1,0,100\n",
  }
}

// Has those spreadsheets in the folder "desk".
pub fn disk_with_sheets() -> FakeDisk {
  var disk = FakeDisk.new()
  files = inn_and_lodge()
  disk.files["desk/hotels.csv"] = files.hotels.bytes
  disk.files["desk/stays.csv"] = files.stays.bytes
  disk.files["desk/demand.csv"] = files.demand.bytes
  disk
}

// Its last arrivals are on 28 June, and some of those stay until 5 July.
pub const sample = embed "../sample/"
