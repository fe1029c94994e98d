// Two busy hotels of 1,000 rooms, each with a year of demand for stays of up to two weeks at three
// rates, 36,500 confirmed stays and 200 waiting inquiries. It ends by offering what fits of the
// longest list and the longest stay, and extending each.
import io
import random
import time
import ./driver

const days = 365

fn date(day: Int) -> time.Date {
  time.date(Clock.now()).plus_days(day + 2) else panic("that's within a year")
}

fn main() {
  var rng = random.new(1), inquiries = List<Text>()
  var stays = "hotel,arrival,nights,rooms\n", demand = "hotel,arrival,nights,rooms,rate\n"
  for hotel in ["North", "South"] {
    for day in 0..days {
      for _ in 0..100 { stays += "{hotel},{date(day)},{1 + rng.below(5)},1\n" }
      for nights in 1..=14 {
        for tier in 1..=3 {
          rooms = "{rng.below(60 / nights / nights + 2)}.{rng.below(10)}"
          demand += "{hotel},{date(day)},{nights},{rooms},{tier * 80 + rng.below(60)}\n"
        }
      }
    }

    for _ in 0..200 {
      asked = "\"arrival\": \"{date(rng.below(days))}\", \"nights\": {1 + rng.below(5)}, \"rooms\": {10 + rng.below(400)}"
      who = "\"number\": {inquiries.size + 1}, \"hotel\": \"{hotel}\", \"group\": \"Club\""
      inquiries.push("\{{who}, \"status\": \"waiting\", \"asked\": \{{asked}}}")
    }
  }

  io.make_folders("desk")
  io.save("desk/hotels.csv", "hotel,rooms,room_cost\nNorth,1000,30\nSouth,1000,25\n")
  io.save("desk/stays.csv", stays)
  io.save("desk/demand.csv", demand)
  io.save("desk/inquiries.json", "\{\"inquiries\": [{inquiries.join(",")}]}")
  driver.run([
    ("", "#1 Club"),
    ("\x1b[B", "#2 Club"),
    ("\x1b[B\x1b[B\x1b[B\x1b[B\x1b[B\x1b[B\x1b[B\x1b[B", "#10 Club"),
    ("\r", "Expected ordinary bookings"),
    ("\ro250", "A rate of $250.00"),
    ("\r\r", "Dear Club"),
    ("\ray", "The group has accepted"),
    ("r", "were loaded"),
    ("nTour\rN\r{date(30)}\r31\r{"150/0/20/".repeat(10)}100000\r200\r", "What fits: 150/0/20/"),
    ("f\r\r\r\r\r", "Dear Tour"),
    ("\rx\r", "Offer 401-2"),
    ("\rnCrew\rS\r{date(0)}\r1000\r100000\r200\r", "Crew, at South"),
    ("f\r\r\r\r{date(-1)}\r", "Dear Crew"),
    ("\rx\r", "Offer 402-2"),
  ])
}
