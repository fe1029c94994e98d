// A Session runs the view with no terminal.
import ./fixtures { block_of, disk_with_sheets, june, list_of, offer_of, request_for, sample }
import ./inquiry { Inquiry, Request }
import ./nearby
import ./screen_tests/agent { Agent, down, end_key, home_key, restarted, up }
import ./screen_tests/setup {
  Tampering, add_stay, choir, save_inquiries, tamper, wedding, with_full_saturday, with_inquiries,
  with_quote, with_sample, with_shah_wedding, write_stays,
}

with Fs, Disk, FileInfo, FileControl = disk_with_sheets()

test "an offer expires at midnight, and the queue is priced again" {
  var agent = with_inquiries([choir(), wedding()])
  agent.today = june(3)
  expect agent.select(2).contains("40×1 $525.00 waiting 2 Choir Inn Sat 12 Jun 10×1 held to 3 Jun")
  agent.today = june(4)
  screen = agent.press("")
  expect screen.contains("↓ $350.00 waiting") and screen.contains("1 offer expired")

  agent.today = june(3)
  expect agent.press("").contains("10×1 expired")
}

test "an offer that expired while the program was closed is announced" {
  save_inquiries([choir()])
  var agent = restarted(june(4))
  expect agent.press("").contains("1 offer expired")
}

test "an offer that expires while the question is open can't be accepted" {
  var agent = with_inquiries([choir()])
  agent.press("a")
  agent.today = june(4)
  expect agent.press("y").contains("It's a new day") and agent.free_on(12) == 50
  expect agent.press("y").contains("no live offer") and agent.free_on(12) == 50
}

test "a hold isn't released for an offer that expired while the agent was being asked" {
  rooms = block_of(12, 1, 10)
  later = Inquiry { ..choir(), number: 3, status: :offered(offer_of(rooms, 8)) }
  var agent = with_inquiries([choir(), later])
  write_stays("Inn,2027-06-12,1,35")
  if each(true, false) { agent = restarted(june(1)) } else { agent.press("r") }
  expect agent.press("").contains("#3 Choir was offered 10")

  agent.today = june(4)
  agent.press("")
  expect agent.press("y").contains("10×1 held to 8 Jun") and agent.free_on(12) == 5
  expect restarted(june(4)).free_on(12) == 5
}

test "agreeing after midnight doesn't bring back the day before" {
  var agent = with_inquiries([
    choir(),
    Inquiry { ..wedding(), status: :confirmed(offer_of(block_of(20, 1, 40), 8)) },
  ])
  write_stays("Inn,2027-06-20,1,11")
  agent.press("r")
  agent.today = june(4)
  expect agent.press("").contains("is confirmed for 40")

  agent.today = june(3)
  expect agent.press("y").contains("10×1 expired") and agent.state.desk.today == june(4)
}

test "whatever keys are pressed, on any screen, what's shown is what's saved" (
  choices: [u8; 40],
  columns: u8,
  rows: u8,
) {
  keys = ["o", "c", "1", "d", "a", "w", "y", "n", "e", "l", "r", "x", "\r", "\r\r", "\x1b", down]
  var agent = with_inquiries([wedding(), choir()])
  agent.session.resize((Int(columns), Int(rows / 4)))
  for choice in choices { agent.press(keys[choice % keys.size]) }
  expect restarted(june(1)).state.desk.records() == agent.state.desk.records()
}

test "as days pass and saves fail, the screen, the saved file and the letters stay in step" (
  choices: [u8; 14],
) {
  actions = [
    "o\r\r\r",
    "1\r\r\r\r\r\r",
    "c\r\r9\r90\r\r\r",
    "c\r3\r12/0/4\r90\r\r\r",
    "e\r\r\x152\r\x1545/60\r\rf\r\r\r90\r\r",
    "x\r",
    "ay",
    "wy",
    "d",
    "r",
    down,
    up,
  ]
  var agent = with_inquiries([wedding(), choir()])
  for choice in choices {
    Fs.denied = if choice % 7 == 6 { ["desk/inquiries.json"] } else { [] }
    if choice % 5 == 4 and agent.today < june(10) {
      agent.today += 2
      agent.press("")
    }

    agent.press(actions[choice % actions.size])
    agent.press("\x1b")
    Fs.denied = []

    current = agent.state.desk
    expect current.records() == restarted(agent.today).state.desk.records()
    for record in current.records() { expect_letters(record.inquiry) }

    slot = agent.state.selected() else panic("there are two inquiries")
    if current.inquiry(slot).status is :waiting {
      asked = current.inquiry(slot).request.block
      expect agent.state.suggestions == nearby.better_dates(current.property(slot), asked)
      expect agent.state.what_fits == current.property(slot).what_fits(asked)
    } else {
      expect agent.state.suggestions.is_empty() and agent.state.what_fits is none
    }
  }
}

// There's none for an offer that wasn't made, and the latest has the latest terms.
fn expect_letters(answered: Inquiry) {
  expect not Fs.files.has("desk/letters/offer-{answered.number}-{answered.offer_count + 1}.txt")
  text = Fs.files.get("desk/letters/offer-{answered.number}-{answered.offer_count}.txt") else return
  offer = answered.status.offer() else return
  match offer.block.rooms {
    :same(rooms) => expect text.contains("Rooms      {rooms}\n")
    :by_night(counts) => for at, rooms in counts {
      expect text.contains(" {rooms} on {dates.in_full(offer.block.span.arrival + at)}\n")
    }
  }

  expect text.contains("Arrival    {dates.in_full(offer.block.span.arrival)}")
  expect text.contains("expires at the end of\n{dates.in_full(offer.expires)}.")
}

// Of 25 rooms, the choir's 10 leave too few for #3, and so enough for #4. Once the choir's offer
// has expired, #3 fits and #4 doesn't.
fn three_offers() -> List<Inquiry> {
  [
    choir(),
    Inquiry { ..choir(), number: 3, status: :offered(offer_of(block_of(12, 1, 20), 8)) },
    Inquiry { ..choir(), number: 4, status: :offered(offer_of(block_of(12, 1, 15), 8)) },
  ]
}

test "a yes to yesterday's question doesn't release a group that it didn't name" {
  var agent = with_inquiries(three_offers())
  write_stays("Inn,2027-06-12,1,25")
  screen = agent.press("r")
  expect screen.contains("#3 Choir was offered") and not screen.contains("#4")

  agent.today = june(4)
  expect agent.press("y").contains("#4 Choir was offered 15")
  expect agent.press("y").contains("20×1 held to 8 Jun")
}

test "on any screen, the key that brings in a new day saves nothing" (choices: [u8; 3]) {
  openings = ["o\r", "c\r\r5\r90\r", "e\r\r\r\r", "x", "a", "w", "d", "r", down, "\x1b"]
  var agent = with_inquiries([wedding()] + three_offers())
  write_stays("Inn,2027-06-12,1,25")
  for choice in choices { agent.press(openings[choice % openings.size]) }

  // Or else the answer would be refused on any day.
  if agent.state.mode is not :bumping(_, _) { write_stays("") }

  for key in ["\r", "y", "d", "w", "l"] {
    var next_day = copy agent
    next_day.today = june(4)
    before = copy Fs.files
    next_day.press(key)
    expect Fs.files == before
  }
}

fn waiting_held_and_declined() -> List<Inquiry> {
  [wedding(), choir(), Inquiry { ..wedding(), number: 3, status: :declined }]
}

// Tries each thing that would save, on a queue of those three.
fn Agent.expect_every_answer_refused(edit self, words: [Str]) {
  for (number, keys) in [
    (1, "o\r\r"),
    (1, "c\r\r5\r\r\r"),
    (1, "1\r\r\r\r\r"),
    (1, "d"),
    (1, "es\r\r\r\r\r"),
    (1, "nBand\rInn\r2027-06-19\r1\r5\r90\r"),
    (2, "ay"),
    (2, "x\r"),
    (2, "wy"),
    (3, "w"),
  ] {
    @expect_refusal("\x1b{@keys_to(number)}{keys}", words)
  }

  write_stays("Inn,2027-06-12,1,45")
  @expect_refusal("ry", ["leave no room"])
  @expect_refusal("y", words)
}

test "while only looking, every answer is refused" {
  save_inquiries(waiting_held_and_declined())
  var agent = restarted(june(1), is_looking: true)
  agent.expect_every_answer_refused(["looking only", "--save"])
  agent = restarted(june(1), is_looking: true)
  agent.expect_refusal("y", ["leave no room", "--save"])
}

test "while only looking, prices, nights, forms, reloading and letters work, and write nothing" {
  save_inquiries([wedding(), choir()])
  var agent = restarted(june(1), is_looking: true)
  write_stays("Inn,2027-06-12,1,10")
  (files, folders) = (copy Fs.files, copy Fs.folders)
  expect agent.press("").contains("1 Fri 11 Jun -1d $350.00")
  expect agent.press("\r").contains("pushed out")
  expect agent.press("\ro").contains("A rate of $525.00 gains $0.00")
  expect agent.press("\x1br").contains("no room waiting")
  agent.select(2)
  screen = agent.press("l")
  expect screen.contains("Dear Choir") and screen.contains("this letter wasn't written")
  expect Fs.files == files and Fs.folders == folders
}

test "an edit to inquiries.json is kept, and answers are refused until the next start" {
  var agent = with_sample()
  edited = Fs.files["desk/inquiries.json"].replace("Dental congress", "Dental society")
  Fs.files["desk/inquiries.json"] = edited
  for keys in ["d", "rd"] {
    agent.expect_refusal(keys, ["inquiries.json", "$446.66 waiting"])
  }

  agent = restarted(june(1))
  expect agent.press("d").contains("40×1 declined")
  expect agent.press("{home_key}d").contains("Dental society Harbor Tue 15 Jun 35×2 declined")
}

test "every answer is refused once someone else has changed inquiries.json" {
  var agent = with_inquiries(waiting_held_and_declined())
  tamper("desk/inquiries.json", each(Tampering.all))
  agent.expect_every_answer_refused(["inquiries.json", "quit and start again"])
}

test "a save is refused while inquiries.json can't be read or differs, and no longer" {
  var agent = with_inquiries([wedding()])
  agent.press("d")
  written = copy Fs.files["desk/inquiries.json"]
  Fs.denied = ["desk/inquiries.json"]
  agent.expect_refusal("w", ["inquiries.json", "quit and start again"])
  Fs.denied = []
  tamper("desk/inquiries.json", :blank_line)
  agent.expect_refusal("w", ["inquiries.json", "quit and start again"])
  Fs.files["desk/inquiries.json"] = written
  expect agent.press("w").contains("$350.00 waiting")
}

test "an inquiries.json that turns up after an empty start is kept" {
  var agent = restarted(june(1))
  Fs.files["desk/inquiries.json"] = each("", `{"inquiries":[]}`).bytes
  agent.press("nBand\rInn\r2027-06-19\r1\r5\r")
  agent.expect_refusal("\r", ["inquiries.json", "quit and start again"])
}

test "after the disk fails a save, it can be tried again unless it reached the file" {
  var agent = with_inquiries([wedding()])
  before = copy Fs.files["desk/inquiries.json"]
  Fs.failing_changes = [each(0..16)]
  if not agent.press("d").contains("can't save") {
    expect Fs.files["desk/inquiries.json"].contains("declined")
  } else if Fs.files["desk/inquiries.json"] == before {
    expect agent.press("d").contains("40×1 declined")
  } else {
    agent.expect_refusal("d", ["inquiries.json", "quit and start again"])
  }
}

test "on a small screen, a counteroffer's form doesn't hide why it was refused" {
  var agent = with_sample()
  agent.session.resize((60, 14))
  screen = agent.press("c\r\r\r\r2027-06-13\r")
  expect screen.contains("Counteroffer for Okafor") and screen.contains("Expires 2027-06-13")
  expect screen.contains("an offer can't expire after the group arrives")
}

test "from 60 by 14 up, every refusal can be read in full, along with its form or question" {
  (number, keys, phrases) = each(
    (1, "o\r\r", "Rate 525.00|Expires 2027-06-08"),
    (1, "c\r\r\r\r\r", "Arrival 2027-06-12|Nights 1|Rooms 40|Rate 525.00|Expires 2027-06-08"),
    (1, "1\r\r\rx\r\r", "Arrival 2027-06-11|Nights 1|Rooms 40|Rate x|Expires 2027-06-08"),
    (1, "e\r\r\r\r\r", "Group Okafor wedding|Arrival 2027-06-12|Nights 1|Rooms 40|Budget 200.00"),
    (
      1,
      "nB\rI\r2027-06-19\r1\r5\rx\r",
      "Group B|Hotel I|Arrival 2027-06-19|Nights 1|Rooms 5|Budget x",
    ),
    (2, "ay", "y confirm"),
    (2, "wy", "y release"),
    (2, "x\r", "More time for Choir|Expires 2027-06-10"),
    (1, "d", "o quote"),
  )

  var agent = with_inquiries([wedding(), choir()])
  agent.session.resize((60, 14))
  Fs.denied = ["desk/stays.csv", "desk/inquiries.json"]
  agent.select(number)
  agent.press(keys)
  agent.expect_readable_warning(phrases)
}

test "a question that's longer than the screen doesn't hide its refusal, or its last group" {
  one_room = inquiry.Status.offered(offer_of(block_of(12, 1, 1), 8))
  save_inquiries(List.filled_by(30, at => Inquiry { ..choir(), number: at + 1, status: one_room }))

  write_stays("Inn,2027-06-12,1,50")
  var agent = restarted(june(1), is_looking: true)
  agent.press("y")
  agent.expect_readable_warning("#1 Choir")

  agent.session.resize((60, 14))
  screen = agent.press("\x1b[6~".repeat(10))
  expect screen.contains("#30 Choir was offered 1, but Sat 12 Jun 2027 has 0 rooms free.")
  expect screen.contains("--save")
}

test "at 80 columns a long list is cut, and the date or rate after it still shows" {
  asked = list_of(20, List.filled(30, 10) + [100_000])
  var agent = with_inquiries([Inquiry { number: 1, request: request_for(asked) }])
  cut = "/10/… rooms for 31 nights from Sun 20 Jun 2027"
  screen = agent.press("")
  expect screen.contains(cut) and screen.contains("/10/… at $0.00? ")
  expect screen.contains("≤100000×31 no room")
  expect agent.press("\r").contains("{cut}, at Inn")
  expect agent.press("\re").contains("/10/… Budget")

  form = agent.press("\x1bf")
  expect form.contains("{cut} Break-even") and form.contains("/10/… Rate")
  expect agent.press("\r\r\r1000000\r\r\r").contains("{cut} at $1,000,000.00")
  expect agent.press("a").contains("Okafor wedding: 10/10/10/10{cut}")

  agent.session.resize((200, 24))
  expect agent.press("n").contains("/10/50 rooms for 31 nights")
}

test "an offer that expires while its form is open is shown afresh before it's extended" {
  var agent = with_inquiries([choir()])
  expect agent.press("x").contains("Expires 2027-06-10")
  agent.today = june(4)
  files = copy Fs.files
  form = agent.press("\r")
  expect ["new day", "Expires 2027-06-11", "Break-even rate"].all(words => form.contains(words))
  expect Fs.files == files and agent.free_on(12) == 50
  expect agent.press("\r").contains("Friday, 4 June 2027 Offer 2-2") and agent.free_on(12) == 40
}
