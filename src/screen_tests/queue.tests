// What the queue, the selected inquiry's panel and the nights screen show.
import ../fixtures { block_of, disk_with_sheets, june, list_of, request_for }
import ../inquiry { Inquiry }
import ./agent { down, end_key, home_key, up }
import ./setup { choir, wedding, with_inquiries, with_sample, write_stays }

with Fs, Disk, FileInfo, FileControl = disk_with_sheets()

test "the arrows, Home and End move through the queue" {
  var agent = with_sample()
  expect agent.press(down).contains("#2 Dental congress")
  expect agent.press(end_key).contains("#5 Youth orchestra")
  expect agent.press(up).contains("#4 Alvarez reunion")
  expect agent.press(home_key).contains("#1 Okafor wedding")
}

test "the selected inquiry shows its price, its budget and better dates" {
  var agent = with_inquiries([wedding(), choir()])
  screen = agent.press("")
  expect screen.contains("Break-even rate $525.00") and screen.contains("Stays pushed out: 30")
  expect screen.contains("Their $200.00 budget loses $13,000.00")
  expect screen.contains("1 Fri 11 Jun -1d $350.00") and screen.contains("5 Sat 5 Jun -7d $0.00?")
  expect agent.select(2).contains("held until the end of Thu 3 Jun 2027")
}

test "the sample has the prices that README.md gives" {
  var agent = with_sample()
  screen = agent.press("")
  expect screen.contains("$446.66 waiting") and screen.contains("5 Sat 26 Jun +14d $57.72 ")
  expect not screen.contains("?")
}

test "a group of over 31 nights gets no better dates, and its panel says so" {
  var agent = with_inquiries([Inquiry { number: 1, request: request_for(block_of(12, 31, 40)) }])
  screen = agent.press("")
  expect screen.contains("1 Tue 15 Jun +3d $0.00?") and not screen.contains("sought")
  long = agent.press("e\r\r\x1532\r\r\r")
  for words in ["Break-even rate $10.94", "Better dates aren't sought for", "over 31 nights."] {
    expect long.contains(words)
  }

  expect not long.contains("press 1") and agent.press("1") == long
}

test "a price for nights that have no forecast is marked" {
  var agent = with_inquiries([wedding()])
  expect not agent.press("").contains("doesn't cover")
  screen = agent.press("nChoir\rInn\r2027-06-14\r2\r5\r\r")
  expect screen.contains("5×2 $0.00? waiting") and screen.contains("The forecast doesn't cover")
}

test "a night after the last expected arrival is marked, though a long stay reaches it" {
  var agent = with_sample()
  expect agent.press("nBall\rH\r2027-06-19\r1\r40\r\r").contains("5 Sat 26 Jun +7d $57.72 ")
  expect agent.press("nGala\rH\r2027-07-03\r1\r40\r\r").contains("$32.00? waiting")
}

test "one row for New Year's Eve doesn't make a forecast for August" {
  var agent = with_sample()
  Fs.files["desk/demand.csv"].extend("Harbor,2027-12-31,1,120,400\n")
  expect agent.press("rnGala\rH\r2027-08-14\r1\r40\r\r").contains("$32.00? waiting")
}

test "the calendar shows a displaced stay losing every one of its nights" {
  var agent = with_inquiries([wedding()])
  screen = agent.press("\r")
  expect screen.contains("Expected ordinary bookings, without and with the group")
  expect screen.count("Jun 50 0 0 50 30 10 -20") == 7
  expect screen.contains("Sat 12 Jun 50 0 0 50 30 10 -20 40")
  expect screen.contains("Tue 8 Jun Tue 15 Jun 7 $100.00 $700.00 -20 pushed out")
  expect agent.press("\x1b").contains("Better dates")
}

test "the working shows the stays that are let in, and why a group has no room" {
  Fs.files["desk/demand.csv"].extend("Inn,2027-06-08,2,25,90\n")
  var agent = with_inquiries([wedding()])
  expect agent.press("").contains("Stays pushed out: 20, let in: 5")
  screen = agent.press("\r")
  expect screen.contains("Lost margin $13,100.00") and screen.contains("$180.00 +5 let in")
  expect screen.contains("Wed 9 Jun 50 0 0 50 50 35 -15")

  write_stays("Inn,2027-06-12,1,11")
  expect agent.press("\rr\r").contains("Sat 12 Jun 50 11 0 39")
}

test "the nights screen gives the rooms of a group that has no price" {
  var agent =
    with_inquiries([Inquiry { number: 1, request: request_for(list_of(11, [15, 0, 51])) }])
  expect agent.press("\r")
    .contains("Group Fri 11 Jun 50 0 0 50 15 Sat 12 Jun 50 0 0 50 0 Sun 13 Jun 50 0 0 50 51")
  agent.today = june(12)
  expect agent.press("").contains("Group Fri 11 Jun 15 Sat 12 Jun 0 Sun 13 Jun 51")
}

test "a group that pushes out nobody has no better dates, and only its own nights are shown" {
  var agent = with_sample()
  screen = agent.select(3)
  for words in [
    "Pushes out no stays",
    "None within 14 days",
    "Their $89.00 budget gains $2,730.00",
  ] {
    expect screen.contains(words)
  }

  nights = agent.press("\r")
  for night in ["Mon 21", "Tue 22", "Wed 23"] {
    expect nights.contains("{night} Jun 45 5 0 40 14 14 0 14")
  }

  expect nights.count("Jun 45 ") == 3 and not nights.contains("Stays that change")
}
