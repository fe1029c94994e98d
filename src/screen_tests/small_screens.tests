// What can still be read where there's too little room.
import ../fixtures { block_of, disk_with_sheets, june, list_of, offer_of, request_for }
import ../inquiry { Inquiry }
import ./agent { restarted }
import ./setup { choir, save_inquiries, wedding, with_inquiries, with_sample, write_stays }

with Fs, Disk, FileInfo, FileControl = disk_with_sheets()

test "on a small screen, a counteroffer's form doesn't hide why it was refused" {
  var agent = with_sample()
  agent.session.resize((60, 14))
  screen = agent.press("c\r\r\r\r2027-06-13\r")
  expect screen.contains("Counteroffer for Okafor") and screen.contains("Expires 2027-06-13")
  expect screen.contains("an offer can't expire after the group arrives")
}

test "from 60 by 14 up, every refusal can be read in full, along with its form or question" {
  (number, keys, phrases) = each(
    (1, "o\r\r", "Rate 525.00|Expires 2027-06-08"),
    (1, "c\r\r\r\r\r", "Arrival 2027-06-12|Nights 1|Rooms 40|Rate 525.00|Expires 2027-06-08"),
    (1, "1\r\r\rx\r\r", "Arrival 2027-06-11|Nights 1|Rooms 40|Rate x|Expires 2027-06-08"),
    (1, "e\r\r\r\r\r", "Group Okafor wedding|Arrival 2027-06-12|Nights 1|Rooms 40|Budget 200.00"),
    (
      1,
      "nB\rI\r2027-06-19\r1\r5\rx\r",
      "Group B|Hotel I|Arrival 2027-06-19|Nights 1|Rooms 5|Budget x",
    ),
    (2, "ay", "y confirm"),
    (2, "wy", "y release"),
    (2, "x\r", "More time for Choir|Expires 2027-06-10"),
    (1, "d", "o quote"),
  )

  var agent = with_inquiries([wedding(), choir()])
  agent.session.resize((60, 14))
  Fs.denied = ["desk/stays.csv", "desk/inquiries.json"]
  agent.select(number)
  agent.press(keys)
  agent.expect_readable_warning(phrases)
}

test "a question that's longer than the screen doesn't hide its refusal, or its last group" {
  one_room = inquiry.Status.offered(offer_of(block_of(12, 1, 1), 8))
  save_inquiries(List.filled_by(30, at => Inquiry { ..choir(), number: at + 1, status: one_room }))

  write_stays("Inn,2027-06-12,1,50")
  var agent = restarted(june(1), is_looking: true)
  agent.press("y")
  agent.expect_readable_warning("#1 Choir")

  agent.session.resize((60, 14))
  screen = agent.press("\x1b[6~".repeat(10))
  expect screen.contains("#30 Choir was offered 1, but Sat 12 Jun 2027 has 0 rooms free.")
  expect screen.contains("--save")
}

test "at 80 columns a long list is cut, and the date or rate after it still shows" {
  asked = list_of(20, List.filled(30, 10) + [100_000])
  var agent = with_inquiries([Inquiry { number: 1, request: request_for(asked) }])
  cut = "/10/… rooms for 31 nights from Sun 20 Jun 2027"
  screen = agent.press("")
  expect screen.contains(cut) and screen.contains("/10/… at $0.00? ")
  expect screen.contains("≤100000×31 no room")
  expect agent.press("\r").contains("{cut}, at Inn")
  expect agent.press("\re").contains("/10/… Budget")

  form = agent.press("\x1bf")
  expect form.contains("{cut} Break-even") and form.contains("/10/… Rate")
  expect agent.press("\r\r\r1000000\r\r\r").contains("{cut} at $1,000,000.00")
  expect agent.press("a").contains("Okafor wedding: 10/10/10/10{cut}")

  agent.session.resize((200, 24))
  expect agent.press("n").contains("/10/50 rooms for 31 nights")
}
