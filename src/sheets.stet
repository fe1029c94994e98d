// Reads the three spreadsheets that describe the hotels. One bad row refuses them all, since a
// skipped stay would let its rooms be sold again.
import csv
import time
import unicode
import ./block { Block, Nights, Rooms, Span }
import ./dates { Day }
import ./hotel { Hotel }
import ./money { Rate }
import ./outlook { Demand, Expected, Forecast }
import ./problem { Problem }

// The text of each file.
pub data Sheets { hotels: Text, stays: Text, demand: Text }

// The name of a file whose text differs, if there is one.
pub fn Sheets.changed_file(self, other: Sheets) -> Text? {
  if @hotels != other.hotels { return "hotels.csv" }
  if @stays != other.stays { return "stays.csv" }
  if @demand != other.demand { return "demand.csv" }
  none
}

// A hotel with its confirmed stays, but no inquiries yet.
pub data Listing { hotel: Hotel, forecast: Forecast }

type Name = Text where not it.is_empty(), "can't be blank"

data HotelRow is csv.Csv { hotel: Name, rooms: Rooms, room_cost: Rate }
data StayRow is csv.Csv { hotel: Name, arrival: time.Date, nights: Nights, rooms: Rooms }

data DemandRow is csv.Csv {
  hotel: Name,
  arrival: time.Date,
  nights: Nights,
  rooms: Expected,
  rate: Rate,
}

// `line` is where the row starts in its file.
data Row<T> { line: Size, cells: T }

// A row of stays.csv. `key` is the `name_key` of its hotel.
data Stay { line: Size, hotel_name: Text, key: Text, block: Block }

pub fn Sheets.parse(self, today: Day) -> List<Listing> {
  // Every row of stays.csv names a hotel, which has just those rooms booked from today on.
  claim if succeeds and read_stays(@stays) returns stays {
    every stay in stays {
      any listing in result { unicode.name_key(listing.hotel.name) == stay.key }
    }
  }

  claim if succeeds and read_stays(@stays) returns stays {
    every listing in result {
      if unicode.name_key(listing.hotel.name) returns key {
        every night in today..dates.last_day {
          listing.hotel.booked_on(night) == rooms_booked(stays, key, night)
        }
      }
    }
  }

  claim if succeeds {
    every listing in result { listing.hotel.first_night == today }
  }

  var listings = read_hotels(@hotels, today)
  add_stays(edit listings, read_stays(@stays), today)
  add_demand(edit listings, @demand)
  listings.values()
}

spec fn rooms_booked(stays: [Stay], key: Text, night: Int) -> Int {
  stays.sum(stay => if stay.key == key { stay.block.rooms_on(night) } else { 0 })
}

// Returns empty hotels, by the keys of their names.
fn read_hotels(text: Str, today: Day) -> Map<Text, Listing> {
  claim if succeeds {
    every key, listing in result {
      key == unicode.name_key(listing.hotel.name)
        and listing.hotel.first_night == today
        and every night: Int { listing.hotel.booked_on(night) == 0 }
    }
  }

  var listings = Map<Text, Listing>()
  for Row { line, cells } in read_rows<HotelRow>("hotels.csv", text) {
    key = unicode.name_key(cells.hotel)
    if listings.has(key) {
      fail bad_row("hotels.csv", line, "{cells.hotel} is listed twice")
    }

    listings[key] = Listing {
      hotel: Hotel.new(cells.hotel, cells.rooms, today),
      forecast: Forecast { room_cost: cells.room_cost },
    }
  }

  if listings.is_empty() { fail Problem("hotels.csv lists no hotel") }
  listings
}

fn read_stays(text: Str) -> List<Stay> {
  claim if succeeds { result.size == filled_rows(rows_below_heading(text)) }

  read_rows<StayRow>("stays.csv", text).map((Row { line, cells }) => Stay {
    line,
    hotel_name: cells.hotel,
    key: unicode.name_key(cells.hotel),
    block: Block {
      span: span_of("stays.csv", line, cells.arrival, cells.nights),
      allotment: :same(cells.rooms),
    },
  })
}

fn add_stays(edit listings: Map<Text, Listing>, stays: [Stay], today: Day) {
  claim if succeeds {
    every stay in stays { listings.has(stay.key) }
  }

  claim if succeeds {
    every key, listing in listings {
      (old listings).get(key) is some(before)
        and listing.hotel.name == before.hotel.name
        and listing.hotel.first_night == before.hotel.first_night
        and every night in today..dates.last_day {
          listing.hotel.booked_on(night)
            == before.hotel.booked_on(night) + rooms_booked(stays, key, night)
        }
    }
  }

  for done, stay in stays {
    invariant every key, listing in listings {
      (old listings).get(key) is some(before)
        and listing.hotel.name == before.hotel.name
        and listing.hotel.first_night == before.hotel.first_night
        and every night in today..dates.last_day {
          listing.hotel.booked_on(night)
            == before.hotel.booked_on(night) + rooms_booked(stays[..done], key, night)
        }
    }

    edit listing =
      listings.get(stay.key) else fail unlisted("stays.csv", stay.line, stay.hotel_name)
    if stay.block.span.departure() <= today { continue }
    listing.hotel.add_stay(stay.block) catch shortage {
      fail bad_row(
        "stays.csv",
        stay.line,
        "this stay would overbook {stay.hotel_name}, where {shortage}",
      )
    }
  }
}

fn add_demand(edit listings: Map<Text, Listing>, text: Str) {
  claim every key: Text {
    identical(listings.get(key)?.hotel, (old listings).get(key)?.hotel)
  }

  for Row { line, cells } in read_rows<DemandRow>("demand.csv", text) {
    edit listing = listings.get(unicode.name_key(cells.hotel))
      else fail unlisted("demand.csv", line, cells.hotel)
    span = span_of("demand.csv", line, cells.arrival, cells.nights)
    listing.forecast.demand.push(Demand { span, rooms: cells.rooms, rate: cells.rate })
  }
}

spec fn rows_below_heading(text: [u8]) -> [List<List<u8>>] {
  rows = csv.table_of(csv.without_bom(text, true), ',')
  rows[min(1, rows.size)..]
}

spec fn filled_rows(rows: [List<List<u8>>]) -> Int {
  rows.count(row => not row.all(cell => every c in utf8_chars(cell) { is_blank_char(c) }))
}

spec fn rows_with_line_breaks(rows: [List<List<u8>>]) -> Int {
  rows.count(row => row.any(cell => cell.has('\n') or cell.has('\r')))
}

fn read_rows<T: csv.Csv + Owned>(file: Str, text: Str) -> List<Row<T>> {
  // No row below the heading is left out, unless it's blank.
  claim if succeeds { result.size == filled_rows(rows_below_heading(text)) }

  // Nor can a line be hidden inside one of their cells.
  claim if succeeds { rows_with_line_breaks(rows_below_heading(text)) == 0 }

  {
    var reader = csv.named_reader(text, ','), rows = List<Row<T>>()
    check_one_line(reader.names, reader.line)
    reader.rename_columns(name => name.trim().lower_ascii())
    check_heading(reader.names, csv.column_names<T>())
    while reader.next() {
      invariant rows.size + filled_rows(csv.table_of(reader.remaining(), ','))
        == filled_rows(rows_below_heading(text))
      invariant rows_with_line_breaks(csv.table_of(reader.remaining(), ','))
        == rows_with_line_breaks(rows_below_heading(text))

      check_one_line(reader.row, reader.line)
      if reader.row.all(cell => cell.is_blank()) { continue }
      cells = reader.decode<T>(csv.RecordOptions { trim_cells: true })
      rows.push(Row { line: reader.line, cells })
    }

    rows
  } catch e {
    fail match e {
      csv.ParseError(bad) => bad_syntax(file, text, bad)
      csv.RecordError(bad) => bad_row(file, bad.line, "{bad.column} {bad.message}")
      Problem(bad) => Problem("{file}, {bad}")
    }
  }
}

const line_break_reason = "a cell has a line break. Is there a lone quote mark?"

// CSV allows a line break between quote marks, but then two ditto marks hide the rows between them.
fn check_one_line(cells: [Text], line: Int) {
  if cells.any(cell => cell.has('\n') or cell.has('\r')) {
    fail Problem("line {line}: {line_break_reason}")
  }
}

// After a line that leaves a quote open, the reader may not fail until many lines further down.
fn bad_syntax(file: Str, text: Str, bad: csv.ParseError) -> Problem {
  left_open = text.lines().find_where(line => line.count(`"`) % 2 == 1)
  if left_open is some(index) and index + 1 < bad.line {
    return bad_row(file, index + 1, line_break_reason)
  }

  bad_row(file, bad.line, bad.kind.message().text())
}

// Without this, a lone row with no heading would be taken for the heading, and so be skipped.
fn check_heading(names: [Text], needed: [Text]) {
  if not needed.all(column => names.has(column)) {
    fail Problem("the first line has to name the columns {needed.join(", ")}")
  }
}

fn span_of(file: Str, line: Int, arrival: time.Date, nights: Nights) -> Span {
  Span.starting(arrival.day_number(), nights)
    else fail bad_row(file, line, "it ends after the year 9999")
}

fn unlisted(file: Str, line: Int, name: Str) -> Problem {
  bad_row(file, line, "{name} isn't in hotels.csv")
}

fn bad_row(file: Str, line: Int, reason: Str) -> Problem {
  Problem("{file}, line {line}: {reason}")
}
