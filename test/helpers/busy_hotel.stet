// A hotel of 250 rooms, with 400 days of about a quarter more demand than it can take, for stays of
// up to 30 nights. It's slow to price.
import exec
import io
import time
import ./dates { later }
import ./desk_files { DeskFiles, Expected }

// The prices that the scripts expect depend on Python's random numbers.
const demand_script = """
  import datetime, random
  random.seed(1)
  for day in range(400):
      for nights in range(1, 31):
          for _ in range(3):
              rooms = round(random.uniform(1, 6) / nights, 2)
              print(day, nights, rooms, random.randint(90, 260), sep=",")
  """

// Makes the folder "desk" afresh, with no inquiries.
pub fn write_desk(first_day: time.Date) {
  io.save("demand.py", demand_script)
  var files = DeskFiles()
  files.add_hotel("H", rooms: 250, room_cost: 30)
  for line in exec.output("python3 demand.py", timeout: 60s).lines() {
    [day, nights, rooms, rate] = line.split(',').list() else panic("a row has four cells")
    expected = Expected.read(rooms) else panic("that has at most two places")
    files.add_demand("H", later(first_day, whole(day)), whole(nights), expected, whole(rate))
  }

  files.write()
}

fn whole(cell: Str) -> Int { cell.to_int() else panic("that's a whole number") }
