// Takes the wedding of the specification through the built program.
import io
import ./driver

const inquiries = `{"inquiries": [{"number": 1, "hotel": "Inn", "group": "Wedding", "status": "waiting", "asked": {"arrival": "2127-06-12", "nights": 1, "rooms": 40}}]}`

fn main() {
  io.make_folders("desk")
  io.save("desk/hotels.csv", "hotel,rooms,room_cost\nInn,50,0\n")
  io.save("desk/stays.csv", "hotel,arrival,nights,rooms\n")
  io.save("desk/demand.csv", "hotel,arrival,nights,rooms,rate\nInn,2127-06-08,7,30,100\n")
  io.save("desk/inquiries.json", inquiries)
  driver.run([("", "$350.00"), ("o360\r\r", "Dear Wedding"), ("\r", "held to")])
  if not io.read_text("desk/letters/offer-1-1.txt").contains("$14,400.00") {
    panic("the letter has the wrong total")
  }

  driver.run([("", "held to")])
}
