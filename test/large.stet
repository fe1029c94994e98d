// Two busy hotels of 1,000 rooms, each with a year of demand for stays of up to two weeks at three
// rates, 36,500 confirmed stays and 200 waiting inquiries. It ends by offering what fits of the
// longest list and the longest stay, and extending each.
import random
import ./helpers/dates { coming_day }
import ./helpers/desk_files { DeskFiles, Expected }
import ./helpers/driver

const days = 365

fn write_desk() {
  var rng = random.new(1), files = DeskFiles()
  for (hotel, room_cost) in [("North", 30), ("South", 25)] {
    files.add_hotel(hotel, 1000, room_cost)
    for day in 0..days {
      arrival = coming_day(day)
      for _ in 0..100 {
        files.add_stay(hotel, arrival, nights: 1 + rng.below(5), rooms: 1)
      }

      for nights in 1..=14 {
        for tier in 1..=3 {
          rooms = Expected.units(100 * rng.below(60 / nights / nights + 2) + 10 * rng.below(10))
          files.add_demand(hotel, arrival, nights, rooms, rate: tier * 80 + rng.below(60))
        }
      }
    }

    for _ in 0..200 {
      arrival = coming_day(rng.below(days))
      files.add_inquiry(
        hotel,
        "Club",
        arrival,
        nights: 1 + rng.below(5),
        rooms: 10 + rng.below(400),
      )
    }
  }

  files.write()
}

fn main() {
  write_desk()
  driver.run([
    ("", "#1 Club"),
    ("\x1b[B", "#2 Club"),
    ("\x1b[B\x1b[B\x1b[B\x1b[B\x1b[B\x1b[B\x1b[B\x1b[B", "#10 Club"),
    ("\r", "Expected ordinary bookings"),
    ("\ro250", "A rate of $250.00"),
    ("\r\r", "Dear Club"),
    ("\ray", "The group has accepted"),
    ("r", "were loaded"),
    (
      "nTour\rN\r{coming_day(30)}\r31\r{"150/0/20/".repeat(10)}100000\r200\r",
      "What fits: 150/0/20/",
    ),
    ("f\r\r\r\r\r", "Dear Tour"),
    ("\rx\r", "Offer 401-2"),
    ("\rnCrew\rS\r{coming_day(0)}\r1000\r100000\r200\r", "Crew, at South"),
    ("f\r\r\r\r{coming_day(-1)}\r", "Dear Crew"),
    ("\rx\r", "Offer 402-2"),
  ])
}
