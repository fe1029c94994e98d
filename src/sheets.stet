// Reads the three spreadsheets that describe the hotels. One bad row refuses them all, since a
// skipped stay would let its rooms be sold again.
import csv
import time
import unicode
import ./block { Block, Nights, Rooms, Span }
import ./dates { Day }
import ./hotel { Hotel }
import ./money { Rate }
import ./outlook { Demand, Expected, Forecast }
import ./problem { Problem }

// The text of each file.
pub data Sheets { hotels: Text, stays: Text, demand: Text }

// A hotel with its confirmed stays, but no inquiries yet.
pub data Listing { hotel: Hotel, forecast: Forecast }

type Name = Text where not it.is_empty(), "can't be blank"

data HotelRow is csv.Csv { hotel: Name, rooms: Rooms, room_cost: Rate }
data StayRow is csv.Csv { hotel: Name, arrival: time.Date, nights: Nights, rooms: Rooms }

data DemandRow is csv.Csv {
  hotel: Name,
  arrival: time.Date,
  nights: Nights,
  rooms: Expected,
  rate: Rate,
}

pub fn Sheets.parse(self, today: Day) -> List<Listing> {
  var listings = Map<Text, Listing>()
  each_row<HotelRow>("hotels.csv", @hotels, row => {
    key = unicode.name_key(row.hotel)
    if listings.has(key) { fail Problem("{row.hotel} is listed twice") }
    listings[key] = Listing {
      hotel: Hotel.new(row.hotel, row.rooms),
      forecast: Forecast { room_cost: row.room_cost },
    }
  })

  if listings.is_empty() { fail Problem("hotels.csv lists no hotel") }

  each_row<StayRow>("stays.csv", @stays, row => {
    edit listing = listings.get(unicode.name_key(row.hotel)) else fail unlisted(row.hotel)
    stay = Block { span: span_of(row.arrival, row.nights), rooms: row.rooms }
    if stay.span.departure() <= today { return }
    listing.hotel.add_stay(stay) catch shortage {
      fail Problem("this stay would overbook {row.hotel}, where {shortage}")
    }
  })

  each_row<DemandRow>("demand.csv", @demand, row => {
    edit listing = listings.get(unicode.name_key(row.hotel)) else fail unlisted(row.hotel)
    span = span_of(row.arrival, row.nights)
    listing.forecast.demand.push(Demand { span, rooms: row.rooms, rate: row.rate })
  })

  listings.values()
}

fn each_row<T: csv.Csv + Owned>(file: Str, text: Str, visit: fn(T) fails Problem) {
  {
    var reader = csv.named_reader(text, ',')
    reader.rename_columns(name => name.trim().lower_ascii())
    check_heading(reader.names, csv.column_names<T>())
    while reader.next() {
      if reader.row.all(cell => cell.is_blank()) { continue }
      row = reader.decode<T>(csv.RecordOptions { trim_cells: true })
      visit(row) catch e { fail Problem("line {reader.line}: {e}") }
    }
  } catch e {
    reason: Text = match e {
      csv.ParseError(bad) => "line {bad.line}: {bad.kind.message()}"
      csv.RecordError(bad) => "line {bad.line}: {bad.column} {bad.message}"
      Problem(bad) => bad.message
    }

    fail Problem("{file}, {reason}")
  }
}

// Without this, a lone row with no heading would be taken for the heading, and so be skipped.
fn check_heading(names: [Text], needed: [Text]) {
  if not needed.all(column => names.has(column)) {
    fail Problem("the first line has to name the columns {needed.join(", ")}")
  }
}

fn span_of(arrival: time.Date, nights: Nights) -> Span {
  Span.starting(arrival.day_number(), nights) else fail Problem("it ends after the year 9999")
}

fn unlisted(name: Str) -> Problem { Problem("{name} isn't in hotels.csv") }
