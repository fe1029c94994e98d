import ./fixtures { Few, demand_of, june }

fn with_rows(hotels: Str = "Inn,50,20", stays: Str = "", demand: Str = "") -> Sheets {
  Sheets {
    hotels: "Hotel, Rooms, Room_cost\r\n{hotels}",
    stays: "hotel,arrival,nights,rooms\n{stays}",
    demand: "hotel,arrival,nights,rooms,rate\n{demand}",
  }
}

fn Sheets.complaint(self) -> Text {
  _ = @parse(june(1)) catch e { return e.message }
  "none"
}

test "each hotel gets its own stays and demand, however its name is capitalized" {
  listings = with_rows(
    "Inn,50,20\nLodge,9,0",
    "INN, 2027-06-12, 2, 5\n,,,\n",
    "lodge,2027-06-12,7,0.4,99.50",
  ).parse(june(1))
  expect listings.map(each => each.hotel.free_on(june(13))) == [45, 9]
  expect listings[0].forecast == Forecast { room_cost: 20 }
  expect listings[1].forecast.demand == [demand_of(12, 7, 0.4, 99.5)]
}

test "guests who are in the hotel count, and those who have left don't" {
  listings = with_rows(stays: "Inn,2027-05-30,2,99\nInn,2027-05-30,3,5").parse(june(1))
  expect listings[0].hotel.free_on(june(1)) == 45
}

test "a mistake is reported with its file and line" {
  expect with_rows(hotels: "").complaint() == "hotels.csv lists no hotel"
  expect with_rows(hotels: "Inn,5,0\ninn,6,0").complaint()
    == "hotels.csv, line 3: inn is listed twice"
  expect with_rows(demand: "Ritz,2027-06-12,1,1,1").complaint()
    == "demand.csv, line 2: Ritz isn't in hotels.csv"
  expect with_rows(stays: "Inn,2027-06-12,1,49\nInn,2027-06-11,2,2").complaint()
    == "stays.csv, line 3: this stay would overbook Inn, where Sat 12 Jun 2027 has 1 room free"
}

test "guests who are in the hotel overbook it tonight, and not on a night that's over" {
  expect with_rows(stays: "Inn,2027-05-30,3,49\nInn,2027-05-31,2,2").complaint()
    == "stays.csv, line 3: this stay would overbook Inn, where Tue 1 Jun 2027 has 1 room free"
}

test "a number or a date that's out of range is refused" {
  row = each(
    "2027-02-30,1,1,1",
    "2027-06-12,0,1,1",
    "2027-06-12,1,-1,1",
    "2027-06-12,1,1,-1",
    "9999-12-31,1,1,1",
    "2027-06-12,1,1",
  )
  expect with_rows(demand: "Inn,{row}").complaint().starts_with("demand.csv, line 2")
}

test "a file with no heading line is refused, so its first row can't be taken for one" {
  stays = each("Inn,2027-06-12,1,5\n", "", "\n", ",,,\n", "hotel;arrival;nights;rooms\n")
  expect Sheets { ..with_rows(), stays }.complaint()
    == "stays.csv, the first line has to name the columns hotel, arrival, nights, rooms"
  expect Sheets { ..with_rows(), demand: "Inn,2027-06-12,1,5,100\n" }.complaint()
    .starts_with("demand.csv, the first line")
}

test "a heading that lacks a column is refused, even with no rows below it" {
  expect Sheets { ..with_rows(), stays: "hotel,arrival,nights\n" }.complaint()
    .starts_with("stays.csv, the first line")
}

type Heading = usual | reordered | missing
type Flaw = unknown_hotel | bad_date | no_rooms | short_row | open_quote
type EarlyDay = Int where 0 <= it <= 4
data Line { at_lodge: Bool, day: EarlyDay, nights: Few, rooms: Few, after_gap: Bool }
type Lines = List<Line> where it.size <= 6

fn Line.text(self, heading: Heading, flaw: Flaw?) -> Text {
  var cells: List<Text> = [
    if @at_lodge { " LODGE" } else { "\"Inn\"" },
    "{dates.to_date(june(@day))}",
    "{@nights}",
    "{@rooms}",
  ]

  match flaw {
    some(:unknown_hotel) => cells[0] = "Ritz"
    some(:bad_date) => cells[1] = "2027-06-31"
    some(:no_rooms) => cells[3] = ""
    some(:short_row) => _ = cells.pop()
    some(:open_quote) => cells[2] = "\"1"
    none => {}
  }

  if heading is :reordered { cells = cells.reversed() + ["a note"] }
  cells.join(",")
}

fn stays_file(heading: Heading, lines: [Line], flaw: (u8, Flaw)?, line_end: Str) -> Text {
  var rows: List<Text> = match heading {
    :usual => ["hotel,arrival,nights,rooms"]
    :reordered => ["Rooms, Nights, Arrival, Hotel, Notes"]
    :missing => []
  }

  for index, line in lines {
    if line.after_gap {
      rows += ["", if heading is :reordered { ", ,,," } else { ",,," }]
    }

    its_flaw: Flaw? = if flaw is some((at, kind)) and at % lines.size == index {
      kind
    } else {
      none
    }

    rows.push(line.text(heading, its_flaw))
  }

  rows.join(line_end)
}

test "every row of stays.csv reaches its hotel, or else the load is refused" (
  heading: Heading,
  lines: Lines,
  flaw: (u8, Flaw)?,
  is_from_excel: Bool,
) {
  stays: Text = if is_from_excel {
    "\u{feff}{stays_file(heading, lines, flaw, "\r\n")}\r\n"
  } else {
    stays_file(heading, lines, flaw, "\n")
  }

  // The rooms that are taken at each hotel, for each day of June.
  var tallies = List.filled(2, List.filled(8, 0))
  for line in lines {
    for day in max(line.day, 1)..line.day + line.nights {
      tallies[Int(line.at_lodge)][day] += line.rooms
    }
  }

  files = Sheets { ..with_rows("Inn,6,0\nLodge,6,0"), stays }
  is_overbooked = tallies.any(tally => tally.any(rooms => rooms > 6))
  if heading is :missing or (flaw is not none and not lines.is_empty()) or is_overbooked {
    expect files.complaint().starts_with("stays.csv, ")
    return
  }

  listings = files.parse(june(1))
  for at, tally in tallies {
    for day in 1..tally.size { expect listings[at].hotel.booked_on(june(day)) == tally[day] }
  }
}

test "every row of demand.csv reaches its own hotel" (lines: Lines) {
  demand = lines.map(line => "{line.text(:usual, none)},99.50").join("\n")
  for at, listing in with_rows("Inn,6,0\nLodge,6,0", demand: demand).parse(june(1)) {
    expect listing.forecast.demand == lines
      .filter(line => Int(line.at_lodge) == at)
      .map(
        line => demand_of(line.day, line.nights, outlook.RoomCount.units(line.rooms * 100), 99.5)
      )
  }
}

// Each file has two more columns than it needs, a blank line at the top and three rows.
fn lines_with_notes(file: Str) -> List<Text> {
  (heading, cells) = match file {
    "hotels.csv" => ("hotel,rooms,room_cost", "50,0")
    "stays.csv" => ("hotel,arrival,nights,rooms", "2027-06-12,1,5")
    else => ("hotel,arrival,nights,rooms,rate", "2027-06-12,1,5,90")
  }

  [
    "",
    "{heading},notes,",
    "Inn,{cells},late,",
    "{",".repeat(heading.count(","))},,",
    "Lodge,{cells},,",
  ]
}

fn complaint_about(file: Str, text: Str) -> Text {
  var files = with_rows("Inn,50,0\nLodge,50,0")
  match file {
    "hotels.csv" => files.hotels = text
    "stays.csv" => files.stays = text
    else => files.demand = text
  }

  files.complaint()
}

test "a line break in any cell of any file is refused, at the line where its row starts" {
  file = each("hotels.csv", "stays.csv", "demand.csv")
  (line_break, line_end) = each(("\n", "\n"), ("\n", "\r\n"), ("\r\n", "\r\n"), ("\r", "\n"))
  sound = lines_with_notes(file)
  expect complaint_about(file, sound.join(line_end)) == "none"
  for row in 1..sound.size {
    for column in 0..=sound[row].count(",") {
      var lines = copy sound, cells: List<Text> = sound[row].split(',').map(cell => "{cell}")
      cells[column] = "\"{cells[column]}{line_break}\""
      lines[row] = cells.join(",")
      expect complaint_about(file, lines.join(line_end))
        .starts_with("{file}, line {row + 1}: a cell has a line break")
    }
  }
}

test "a ditto mark is reported at its own row, whatever the next quote mark is" {
  file = each("hotels.csv", "stays.csv", "demand.csv")
  row = each(1..=3)
  var lines = lines_with_notes(file)
  lines[row] += `"`
  lines[4] += each("", `"`, `",`, `"late, 2 cots"`, `32" screen`)
  expect complaint_about(file, lines.join("\n")).starts_with("{file}, line {row + 1}: ")
}

test "a quoted cell may still hold commas and quote marks" {
  text = lines_with_notes("stays.csv").join("\n").replace("late", `"late, 32"" screen"`)
  expect complaint_about("stays.csv", text) == "none"
  expect complaint_about("stays.csv", "{text}5\"").starts_with("stays.csv, line 5: ")
}
