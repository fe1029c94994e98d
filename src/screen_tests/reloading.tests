// Loading new spreadsheets, and the question about the holds that they leave no room for.
import ../fixtures { disk_with_sheets, june }
import ./agent { Agent, restarted }
import ./setup {
  add_stay, choir, wedding, with_inquiries, with_sample, with_shah_wedding, write_stays,
}

with Fs, Disk, FileInfo, FileControl = disk_with_sheets()

test "reloading prices the queue again, unless a spreadsheet has a mistake" {
  var agent = with_inquiries([wedding()])
  write_stays("Inn,2027-06-12,1,ten")
  screen = agent.press("r")
  expect screen.contains("stays.csv, line 2") and screen.contains("$350.00 waiting")
  write_stays("Inn,2027-06-12,1,10")
  expect agent.press("r").contains("↑ $525.00")
}

test "an offer that no longer fits is released only if the agent agrees" {
  var agent = with_inquiries([choir()])
  write_stays("Inn,2027-06-12,1,41")
  expect agent.press("r").contains("#2 Choir was offered 10, but Sat 12 Jun 2027 has 9 rooms free")
  expect agent.press("n").contains("held to")

  agent = restarted(june(1))
  agent.press("n")
  expect agent.session.has_quit()

  agent = restarted(june(1))
  expect agent.press("").contains("was offered 10")
  expect agent.press("y").contains("no room waiting")
  expect restarted(june(1)).state.mode is :queue
}

test "a list is bumped only for a night that's short, and the question gives that night's rooms" {
  var agent = with_shah_wedding()
  agent.press("o\r\r\r")
  add_stay("Harbor,2027-06-13,1,73")
  screen = agent.press("r")
  expect screen.contains("were loaded") and screen.contains("≤40×3 held")
  add_stay("Harbor,2027-06-13,1,1")
  expect agent.press("r")
    .contains("#6 Shah wedding was offered 5, but Sun 13 Jun 2027 has 4 rooms free")
  expect agent.press("y").contains("≤40×3 no room waiting")
  expect agent.press("").contains("What fits: 15/40/4 at")
}

test "an extended offer keeps its age if it was live, and otherwise counts from that day" {
  (first_expiry, held, question) = each(
    ("", "held to 11 Jun", "#1 Okafor wedding was offered 40, but Sat 12 Jun 2027 has 39 rooms"),
    (
      "2027-06-02",
      "held to 10 Jun",
      "#5 Youth orchestra was offered 30, but Sat 12 Jun 2027 has 29 rooms",
    ),
  )

  var agent = with_sample()
  agent.select(5)
  agent.press("c\r\r30\r\r{first_expiry}\r")
  agent = restarted(june(2))
  agent.press("o\r\r")
  agent = restarted(june(3))
  agent.select(5)
  expect agent.press("x\r\r").contains("30×2 {held}")

  add_stay("Harbor,2027-06-12,1,8")
  reloaded = agent.press("r")
  agent = restarted(june(3))
  for screen in [reloaded, agent.press("")] {
    expect screen.contains(question) and screen.count("was offered") == 1
  }
}

// The orchestra is confirmed for 70/10/10 from 11 June. This adds the stays and starts on the 12th.
fn with_orchestra_in_house(stays: [Str]) -> Agent {
  var agent = with_sample()
  agent.select(5)
  agent.press("c\r3\r70/10/10\r\r\r\ray")
  for row in stays { add_stay(row) }
  restarted(june(12))
}

test "a group that's in the hotel keeps its rooms, though last night's were sold again" {
  var agent = with_orchestra_in_house(["Harbor,2027-06-11,3,25"])
  expect agent.press("").contains("Break-even rate $261.50")
  screen = agent.select(5)
  expect screen.contains("≤70×3 confirmed") and screen.contains("Offered 70/10/10 rooms")
  agent.select(1)
  agent.expect_refusal("c\r\r43\r\r\r", ["Sorry, Sat 12 Jun 2027 has 42 rooms free"])
  expect agent.press("\x1bc\r\r42\r\r\r").contains("Dear Okafor")
}

test "the question about a group that's in the hotel names its first short night from today on" {
  var agent = with_orchestra_in_house(["Harbor,2027-06-11,3,25", "Harbor,2027-06-13,1,43"])
  expect agent.state.mode is :queue
  Fs.files["desk/stays.csv"] = Fs.files["desk/stays.csv"].replace(",1,43\n", ",1,44\n")
  agent = restarted(june(12))
  expect agent.press("")
    .contains("#5 Youth orchestra is confirmed for 10, but Sun 13 Jun 2027 has 9 rooms free")
}

test "a hotel can shrink below what it held last night" {
  var agent = with_orchestra_in_house([])
  Fs.files["desk/hotels.csv"] = Fs.files["desk/hotels.csv"].replace("120", "100")
  screen = agent.press("r")
  expect screen.contains("were loaded") and screen.contains("Break-even rate $159.30")
  Fs.files["desk/hotels.csv"] = Fs.files["desk/hotels.csv"].replace("100", "60")
  expect agent.press("r").contains("≤70×3 confirmed")
}
