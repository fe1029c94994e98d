// Checks that the time to answer grows in step with the calendar, and not with its square.
//
// The hotel has 500 rooms and expects half as many guests again as it can take, every night, for
// stays of up to two weeks at five rates. That ties its whole calendar into one stretch.
import random
import ./helpers/dates { coming_day }
import ./helpers/desk_files { DeskFiles, Expected }
import ./helpers/driver

// One group a week is waiting. This starts the program and declines the first, which prices them
// all twice.
fn time_to_answer(weeks: Int) -> Duration {
  var rng = random.new(1), files = DeskFiles()
  files.add_hotel("Inn", rooms: 500, room_cost: 30)
  for day in 0..weeks * 7 {
    for nights in 1..=14 {
      for _ in 0..5 {
        rooms = Expected.units(rng.below(2140 / nights))
        files.add_demand("Inn", coming_day(day), nights, rooms, rate: 80 + rng.below(200))
      }
    }
  }

  for week in 0..weeks {
    files.add_inquiry("Inn", "Club", coming_day(week * 7), nights: 3, rooms: 150)
  }

  files.write()
  start = Clock.monotonic()
  driver.run([("", "#1 Club"), ("d", "declined")])
  Clock.monotonic() - start
}

fn main() {
  quarter = time_to_answer(13)
  two_years = time_to_answer(104)
  if two_years > 30s { panic("two years took {two_years}") }

  // On any machine, eight times the calendar should take about 8 times as long, and not 64.
  if two_years > quarter * 25 { panic("a quarter took {quarter}, but two years {two_years}") }
}
