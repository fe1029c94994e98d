// A hotel of 500 rooms that expects half as many guests again as it can take, every night, for
// stays of up to two weeks at five rates. That ties its whole calendar into one stretch.
import io
import random
import time
import ./driver

type Rooms = Decimal(2)

fn date(day: Int) -> time.Date {
  time.date(Clock.now()).plus_days(day + 2) else panic("that's within a few years")
}

// One group a week is waiting. This starts the program and declines the first, which prices them
// all twice.
fn time_to_answer(weeks: Int) -> Duration {
  var rng = random.new(1), demand = "hotel,arrival,nights,rooms,rate\n"
  for day in 0..weeks * 7 {
    for nights in 1..=14 {
      for _ in 0..5 {
        rooms = Rooms.units(rng.below(2140 / nights))
        demand += "Inn,{date(day)},{nights},{rooms},{80 + rng.below(200)}\n"
      }
    }
  }

  inquiries = List.filled_by(weeks, week => {
    asked = "\"arrival\": \"{date(week * 7)}\", \"nights\": 3, \"rooms\": 150"
    who = "\"number\": {week + 1}, \"hotel\": \"Inn\", \"group\": \"Club\""
    "\{{who}, \"status\": \"waiting\", \"asked\": \{{asked}}}"
  })

  io.make_folders("desk")
  io.save("desk/hotels.csv", "hotel,rooms,room_cost\nInn,500,30\n")
  io.save("desk/stays.csv", "hotel,arrival,nights,rooms\n")
  io.save("desk/demand.csv", demand)
  io.save("desk/inquiries.json", "\{\"inquiries\": [{inquiries.join(",")}]}")
  start = Clock.monotonic()
  driver.run([("", "#1 Club"), ("d", "declined")])
  Clock.monotonic() - start
}

fn main() {
  quarter = time_to_answer(13)
  two_years = time_to_answer(104)
  if two_years > 30s { panic("two years took {two_years}") }

  // On any machine, eight times the calendar should take about 8 times as long, and not 64.
  if two_years > quarter * 25 { panic("a quarter took {quarter}, but two years {two_years}") }
}
