// A new day: offers expire, and a key that was meant for yesterday's screen does nothing.
// main.tests and test/midnight.stet try that with a clock that's running.
import ../fixtures { block_of, disk_with_sheets, june, offer_of }
import ../inquiry { Inquiry }
import ./agent { down, restarted }
import ./setup { choir, save_inquiries, wedding, with_inquiries, write_stays }

with Fs, Disk, FileInfo, FileControl = disk_with_sheets()

test "an offer expires at midnight, and the queue is priced again" {
  var agent = with_inquiries([choir(), wedding()])
  agent.today = june(3)
  expect agent.select(2).contains("40×1 $525.00 waiting 2 Choir Inn Sat 12 Jun 10×1 held to 3 Jun")
  agent.today = june(4)
  screen = agent.press("")
  expect screen.contains("↓ $350.00 waiting") and screen.contains("1 offer expired")

  agent.today = june(3)
  expect agent.press("").contains("10×1 expired")
}

test "an offer that expired while the program was closed is announced" {
  save_inquiries([choir()])
  var agent = restarted(june(4))
  expect agent.press("").contains("1 offer expired")
}

test "an offer that expires while the question is open can't be accepted" {
  var agent = with_inquiries([choir()])
  agent.press("a")
  agent.today = june(4)
  expect agent.press("y").contains("It's a new day") and agent.free_on(12) == 50
  expect agent.press("y").contains("no live offer") and agent.free_on(12) == 50
}

test "an offer that expires while its form is open is shown afresh before it's extended" {
  var agent = with_inquiries([choir()])
  expect agent.press("x").contains("Expires 2027-06-10")
  agent.today = june(4)
  files = copy Fs.files
  form = agent.press("\r")
  expect ["new day", "Expires 2027-06-11", "Break-even rate"].all(words => form.contains(words))
  expect Fs.files == files and agent.free_on(12) == 50
  expect agent.press("\r").contains("Friday, 4 June 2027 Offer 2-2") and agent.free_on(12) == 40
}

test "a hold isn't released for an offer that expired while the agent was being asked" {
  later = Inquiry { ..choir(), number: 3, status: :offered(offer_of(block_of(12, 1, 10), 8)) }
  var agent = with_inquiries([choir(), later])
  write_stays("Inn,2027-06-12,1,35")
  if each(true, false) { agent = restarted(june(1)) } else { agent.press("r") }
  expect agent.press("").contains("#3 Choir was offered 10")

  agent.today = june(4)
  agent.press("")
  expect agent.press("y").contains("10×1 held to 8 Jun") and agent.free_on(12) == 5
  expect restarted(june(4)).free_on(12) == 5
}

test "agreeing after midnight doesn't bring back the day before" {
  var agent = with_inquiries([
    choir(),
    Inquiry { ..wedding(), status: :confirmed(offer_of(block_of(20, 1, 40), 8)) },
  ])
  write_stays("Inn,2027-06-20,1,11")
  agent.press("r")
  agent.today = june(4)
  expect agent.press("").contains("is confirmed for 40")

  agent.today = june(3)
  expect agent.press("y").contains("10×1 expired") and agent.state.desk.today == june(4)
}

// Of 25 rooms, the choir's 10 leave too few for #3, and so enough for #4. Once the choir's offer
// has expired, #3 fits and #4 doesn't.
fn three_offers() -> List<Inquiry> {
  [
    choir(),
    Inquiry { ..choir(), number: 3, status: :offered(offer_of(block_of(12, 1, 20), 8)) },
    Inquiry { ..choir(), number: 4, status: :offered(offer_of(block_of(12, 1, 15), 8)) },
  ]
}

test "a yes to yesterday's question doesn't release a group that it didn't name" {
  var agent = with_inquiries(three_offers())
  write_stays("Inn,2027-06-12,1,25")
  screen = agent.press("r")
  expect screen.contains("#3 Choir was offered") and not screen.contains("#4")

  agent.today = june(4)
  expect agent.press("y").contains("#4 Choir was offered 15")
  expect agent.press("y").contains("20×1 held to 8 Jun")
}

test "on any screen, the key that brings in a new day saves nothing" (choices: [u8; 3]) {
  openings = ["o\r", "c\r\r5\r90\r", "e\r\r\r\r", "x", "a", "w", "d", "r", down, "\x1b"]
  var agent = with_inquiries([wedding()] + three_offers())
  write_stays("Inn,2027-06-12,1,25")
  for choice in choices { agent.press(openings[choice % openings.size]) }

  // Or else the answer would be refused on any day.
  if agent.state.mode is not :bumping(_, _) { write_stays("") }

  for key in ["\r", "y", "d", "w", "l"] {
    var next_day = copy agent
    next_day.today = june(4)
    before = copy Fs.files
    next_day.press(key)
    expect Fs.files == before
  }
}
