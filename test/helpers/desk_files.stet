// Builds the folder "desk", which the driver runs the program on.
import io
import json { Json }
import time { Date }

// Expected bookings can take a part of a room.
pub type Expected = Decimal(2)

data Asked { arrival: Date, nights: Int, rooms: Int }
data Inquiry { number: Int, hotel: Text, group: Text, status: Text, asked: Asked }
data InquiriesFile is Json { inquiries: List<Inquiry> }

pub type DeskFiles {
  hotels: Text = "hotel,rooms,room_cost\n",
  stays: Text = "hotel,arrival,nights,rooms\n",
  demand: Text = "hotel,arrival,nights,rooms,rate\n",
  inquiries: List<Inquiry> = [],
}

pub fn DeskFiles.new() -> DeskFiles { DeskFiles {} }

pub fn DeskFiles.add_hotel(edit self, hotel: Str, rooms: Int, room_cost: Int) {
  @hotels += "{hotel},{rooms},{room_cost}\n"
}

pub fn DeskFiles.add_stay(edit self, hotel: Str, arrival: Date, nights: Int, rooms: Int) {
  @stays += "{hotel},{arrival},{nights},{rooms}\n"
}

pub fn DeskFiles.add_demand(
  edit self,
  hotel: Str,
  arrival: Date,
  nights: Int,
  rooms: Expected,
  rate: Int,
) {
  @demand += "{hotel},{arrival},{nights},{rooms},{rate}\n"
}

// Adds a waiting inquiry with the next number.
pub fn DeskFiles.add_inquiry(
  edit self,
  hotel: Str,
  group: Str,
  arrival: Date,
  nights: Int,
  rooms: Int,
) {
  asked = Asked { arrival, nights, rooms }
  @inquiries.push(Inquiry { number: @inquiries.size + 1, hotel, group, status: "waiting", asked })
}

// Replaces the whole folder. With no inquiries it has no inquiries.json, as if it had never been
// used.
pub fn DeskFiles.write(self) {
  io.remove_tree("desk")
  io.make_folders("desk")
  io.save("desk/hotels.csv", @hotels)
  io.save("desk/stays.csv", @stays)
  io.save("desk/demand.csv", @demand)
  if @inquiries.is_empty() { return }
  io.save("desk/inquiries.json", json.encode(InquiriesFile { inquiries: @inquiries }))
}
