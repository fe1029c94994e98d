// The busy hotel of REVIEWS.md, which has 400 days of about a quarter more demand than rooms.
import exec
import io
import time

// The prices that the scripts expect depend on Python's random numbers.
const demand_script = """
  import datetime, random
  random.seed(1)
  for day in range(400):
      for nights in range(1, 31):
          for _ in range(3):
              rooms = round(random.uniform(1, 6) / nights, 2)
              print(day, nights, rooms, random.randint(90, 260), sep=",")
  """

pub fn later(date: time.Date, days: Int) -> time.Date {
  date.plus_days(days) else panic("that's within a few years")
}

// Makes the folder "desk" afresh, with no inquiries.
pub fn write_desk(first_day: time.Date) {
  io.save("demand.py", demand_script)
  var demand = "hotel,arrival,nights,rooms,rate\n"
  for line in exec.output("python3 demand.py", timeout: 60s).lines() {
    (day, some(cells)) = line.cut(',') else panic("a row has four cells")
    demand += "H,{later(first_day, day.to_int() else panic("that's a number"))},{cells}\n"
  }

  io.remove_tree("desk")
  io.make_folders("desk")
  io.save("desk/hotels.csv", "hotel,rooms,room_cost\nH,250,30\n")
  io.save("desk/stays.csv", "hotel,arrival,nights,rooms\n")
  io.save("desk/demand.csv", demand)
}
