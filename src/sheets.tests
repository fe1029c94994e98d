import ./fixtures { demand_of, june }

fn with_rows(hotels: Str = "Inn,50,20", stays: Str = "", demand: Str = "") -> Sheets {
  Sheets {
    hotels: "Hotel, Rooms, Room_cost\r\n{hotels}",
    stays: "hotel,arrival,nights,rooms\n{stays}",
    demand: "hotel,arrival,nights,rooms,rate\n{demand}",
  }
}

fn Sheets.complaint(self) -> Text {
  _ = @parse(june(1)) catch e { return e.message }
  "none"
}

test "each hotel gets its own stays and demand, however its name is capitalized" {
  listings = with_rows(
    "Inn,50,20\nLodge,9,0",
    "INN, 2027-06-12, 2, 5\n,,,\n",
    "lodge,2027-06-12,7,0.4,99.50",
  ).parse(june(1))
  expect listings.map(each => each.hotel.free_on(june(13))) == [45, 9]
  expect listings[0].forecast == Forecast { room_cost: 20 }
  expect listings[1].forecast.demand == [demand_of(12, 7, 0.4, 99.5)]
}

test "guests who are in the hotel count, and those who have left don't" {
  listings = with_rows(stays: "Inn,2027-05-30,2,99\nInn,2027-05-30,3,5").parse(june(1))
  expect listings[0].hotel.free_on(june(1)) == 45
}

test "a mistake is reported with its file and line" {
  expect with_rows(hotels: "").complaint() == "hotels.csv lists no hotel"
  expect with_rows(hotels: "Inn,5,0\ninn,6,0").complaint()
    == "hotels.csv, line 3: inn is listed twice"
  expect with_rows(demand: "Ritz,2027-06-12,1,1,1").complaint()
    == "demand.csv, line 2: Ritz isn't in hotels.csv"
  expect with_rows(stays: "Inn,2027-06-12,1,49\nInn,2027-06-11,2,2").complaint()
    == "stays.csv, line 3: this stay would overbook Inn, where Sat 12 Jun 2027 has 1 room free"
}

test "a number or a date that's out of range is refused" {
  row = each(
    "2027-02-30,1,1,1",
    "2027-06-12,0,1,1",
    "2027-06-12,1,-1,1",
    "2027-06-12,1,1,-1",
    "9999-12-31,1,1,1",
    "2027-06-12,1,1",
  )
  expect with_rows(demand: "Inn,{row}").complaint().starts_with("demand.csv, line 2")
}
