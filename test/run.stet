// Takes the wedding of the specification through the built program.
import io
import ./helpers/dates { date }
import ./helpers/desk_files { DeskFiles }
import ./helpers/driver

fn main() {
  var files = DeskFiles()
  files.add_hotel("Inn", rooms: 50, room_cost: 0)
  files.add_demand("Inn", date("2127-06-08"), nights: 7, rooms: 30, rate: 100)
  files.add_inquiry("Inn", "Wedding", date("2127-06-12"), nights: 1, rooms: 40)
  files.write()

  driver.run([("", "$350.00"), ("o360\r\r", "Dear Wedding"), ("\r", "held to")])
  if not io.read_text("desk/letters/offer-1-1.txt").contains("$14,400.00") {
    panic("the letter has the wrong total")
  }

  driver.run([("", "held to")])
}
