// Quoting and countering, and what becomes of an offer.
import ../fixtures { disk_with_sheets, june }
import ./agent { end_key, restarted }
import ./setup { choir, wedding, with_inquiries, with_quote, write_sample }

with Fs, Disk, FileInfo, FileControl = disk_with_sheets()

test "a quote proposes a rate that breaks even, holds the rooms and writes a letter" {
  var agent = with_inquiries([wedding()])
  expect agent.press("o").contains("A rate of $350.00 gains $0.00")
  expect agent.press("340").contains("A rate of $340.00 loses $400.00")
  expect agent.press("\r\r").contains("expires at the end of Tuesday, 8 June 2027")
  expect Fs.files["desk/letters/offer-1-1.txt"].contains("$13,600.00")
  expect restarted(june(8)).free_on(12) == 10 and restarted(june(9)).free_on(12) == 50
}

test "a counteroffer's gain is for its own rooms, and turns to a loss a cent below break-even" {
  var agent = with_inquiries([wedding()])
  screen = agent.press("c\r2\r33\r")
  expect screen.contains("Break-even rate $137.88") and screen.contains("$200.00 gains $4,100.00")
  expect agent.press("137.88").contains("A rate of $137.88 gains $0.08")
  expect agent.press("\x15137.87").contains("A rate of $137.87 loses $0.58")
}

test "a form's price follows its hotel and the latest change, though its rooms are the same" {
  var agent = with_inquiries([wedding(), choir()])
  expect agent.press("nBall\rLodge\r2027-06-12\r1\r40\r90\ro").contains("Quote for Ball")
  expect agent.press("\x1b{agent.keys_to(1)}o").contains("A rate of $525.00 gains $0.00")
  agent.press("\x1b{agent.keys_to(2)}wy")
  agent.select(1)
  expect agent.press("o").contains("A rate of $350.00 gains $0.00")
}

test "a digit counters with that date, and the offer expires by the arrival" {
  var agent = with_inquiries([wedding()])
  expect agent.press("5\r\r35\r\r\r\r").contains("Sat 5 Jun 35×1 held to 5 Jun")
  expect agent.free_on(5) == 15 and agent.free_on(12) == 50
}

test "rooms that another offer holds can't be offered" {
  var agent = with_inquiries([wedding(), choir()])
  expect agent.press("c\r\r41\r\r\r").contains("Sorry, Sat 12 Jun 2027 has 40 rooms free")
  expect agent.free_on(12) == 40 and not Fs.files.has("desk/letters/offer-1-1.txt")
}

test "a withdrawal lowers other prices, and a second offer gets a letter of its own" {
  var agent = with_inquiries([wedding(), choir()])
  agent.select(2)
  expect agent.press("wy").contains("↓ $350.00")
  expect agent.press("o\r\r").contains("the offer needs a rate")
  expect agent.press("\t90\r\r").contains("offer-2-2.txt")
}

test "an accepted offer keeps its rooms until the group is canceled" {
  var agent = with_inquiries([choir()])
  expect agent.press("an").contains("held to") and agent.press("ay").contains("confirmed")
  agent = restarted(june(10))
  agent.press("wn")
  expect agent.free_on(12) == 40
  agent.press("wy")
  expect agent.free_on(12) == 50
}

test "a group that has left can't be canceled, and is still saved as confirmed" {
  var agent = with_quote(1, day: 1)
  expect agent.press("ay").contains("w cancel the group")

  agent = restarted(june(13))
  screen = agent.press(end_key)
  for words in ["#1 Okafor wedding", "40×1 departed", "The group has come and gone."] {
    expect screen.contains(words)
  }

  expect not screen.contains(" w ") and agent.press("w") == screen
  agent.select(3)
  expect agent.press("d").contains("14×3 declined")

  agent = restarted(june(12))
  earlier = agent.select(1)
  expect earlier.contains("40×1 confirmed") and earlier.contains("at $446.66")
}

test "an expired offer goes back to waiting with no question" {
  var agent = with_quote(3, day: 1)
  agent.select(1)
  agent.press("o\r\r")

  agent = restarted(june(9))
  expect agent.press("").contains("2 offers expired, and the queue was priced again: #1, #3")
  expect agent.select(1).contains("w back to waiting")
  expect agent.press("w").contains("40×1 $261.35 waiting")
}

test "a group whose arrival has passed can't be quoted, but can be offered tonight" {
  write_sample()
  var agent = restarted(june(12))
  screen = agent.select(5)
  for words in ["45×2 too late", "The arrival date has passed.", "1 Sat 12 Jun +1d $32.49"] {
    expect screen.contains(words)
  }

  agent.expect_refusal("o\r\r", ["Sorry, the arrival date has passed"])
  letter = agent.press("\x1b1\r\r\r\r\r")
  for words in [
    "Nights 2 Rooms 45 Rate $129.00",
    "Total $11,610.00",
    "expires at the end of Saturday, 12 June 2027",
  ] {
    expect letter.contains(words)
  }
}
