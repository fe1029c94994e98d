// Giving a live or an expired offer more time.
import ../fixtures { disk_with_sheets, june }
import ./agent { restarted }
import ./setup { choir, save_inquiries, wedding, with_inquiries, with_quote, with_sample }

with Fs, Disk, FileInfo, FileControl = disk_with_sheets()

test "x gives a live offer another week, with a letter of its own" {
  var agent = with_quote(2, day: 5)
  form = agent.press("x")
  for words in [
    "Expires 2027-06-15",
    "35 rooms for 2 nights from Tue 15 Jun 2027",
    "Offered at $143.41 until Tue 8 Jun 2027",
  ] {
    expect form.contains(words)
  }

  expect not form.contains("Break-even rate") and not form.contains("No room")
  expect agent.press("\r").contains("This letter is in letters/offer-2-2.txt")
  expect agent.press("\r").contains("35×2 held to 15 Jun")
  for words in [
    "Saturday, 5 June 2027\nOffer 2-2\n",
    ",\n\nWe are pleased to give you more time to consider our offer:\n\n  Arrival",
    "Rooms      35\n",
    "Total      $10,038.70",
    "expires at the end of\nTuesday, 15 June 2027.",
  ] {
    expect Fs.files["desk/letters/offer-2-2.txt"].contains(words)
  }
}

test "an extension and its letter survive a restart, and last through the new day" {
  var agent = with_quote(2, day: 5)
  agent.press("x\r")
  agent = restarted(june(9))
  files = copy Fs.files
  expect agent.select(2).contains("35×2 held to 15 Jun")
  expect agent.press("l").contains("Saturday, 5 June 2027 Offer 2-2") and Fs.files == files
  agent.expect_refusal("\rx\r", ["Expires 2027-06-15", "must be after the old one"])

  agent = restarted(june(16))
  expect agent.select(2).contains("35×2 expired")
  agent.expect_refusal("x\r", ["Expires 2027-06-15", "Sorry, the arrival date has passed"])

  agent = restarted(june(15))
  agent.select(2)
  expect agent.press("ay").contains("35×2 confirmed")
}

test "a counter is extended on its own terms, again and again until its arrival" {
  var agent = with_sample()
  agent.select(4)
  agent.press("c\r\r20/26\r170\r\r\rx2027-06-10\r\r")
  text = copy Fs.files["desk/letters/offer-4-2.txt"]
  for words in ["46 room nights", "20 on Friday", "26 on Saturday", "Total      $7,820.00"] {
    expect text.contains(words)
  }

  expect not text.contains("instead")
  expect agent.press("x").contains("Expires 2027-06-17") and agent.press("\r").contains("Offer 4-3")
  expect agent.press("\rx").contains("Expires 2027-06-18")
  expect agent.press("\r").contains("Offer 4-4")
}

test "a wrong last day is refused with the reason, and its form stays open" {
  var agent = with_quote(3, day: 1)
  agent.press("x")
  for (typed, reason) in [
    ("2027-06-08", "must be after the old one"),
    ("2027-06-07", "must be after the old one"),
    ("2027-06-22", "can't expire after the group arrives"),
    ("soon", "must be a date"),
  ] {
    agent.expect_refusal("\x15{typed}\r", ["Expires {typed}", reason])
  }

  agent.expect_refusal("\x1b", ["14×3 held to 8 Jun", "x extend"])

  agent = restarted(june(12))
  agent.select(3)
  expect agent.press("x").contains("Expires 2027-06-19")
  agent.expect_refusal("2027-06-11\r", ["Expires 2027-06-11", "the expiration date has passed"])
  expect agent.press("\x152027-06-12\r\r").contains("14×3 held to 12 Jun")
}

test "x isn't listed and does nothing for a waiting, confirmed, departed or declined inquiry" {
  var agent = with_quote(2, day: 1)
  agent.press("ay")
  agent.select(3)
  agent.press("d")
  agent = restarted(june(each(1, 17)))
  for number in 1..=3 {
    before = agent.select(number)
    expect not before.contains("extend") and agent.press("x") == before
  }
}

test "an expired offer's form has today's price, and extending it holds its rooms again" {
  var agent = with_quote(1, day: 9)
  expect ["40×1 expired", "45×2 $160.47", "x extend"].all(words => agent.look().contains(words))
  form = agent.press("x")
  for words in ["Expires 2027-06-12", "Break-even rate $261.35", "$446.66 gains $7,412.60"] {
    expect form.contains(words)
  }

  letter = agent.press("\r")
  expect letter.contains("Wednesday, 9 June 2027 Offer 1-2") and letter.contains("$17,866.40")
  queue = agent.press("\r")
  expect ["40×1 held to 12 Jun", "45×2 no room", "x extend"].all(words => queue.contains(words))
  expect agent.press("ay").contains("40×1 confirmed")
}

test "an expired counter is priced on its own rooms, and can be extended at a loss" {
  var agent = with_inquiries([wedding()])
  agent.press("c\r2\r33\r137.87\r2027-06-02\r")
  agent = restarted(june(3))
  form = agent.press("x")
  expect form.contains("Break-even rate $137.88") and form.contains("$137.87 loses $0.58")
  expect agent.press("\r\r").contains("33×2 held to 10 Jun")
}

test "an expired offer whose rooms have gone to another group isn't extended" {
  save_inquiries([wedding(), choir()])
  var agent = restarted(june(4))
  agent.press("c\r\r41\r\r\r\r")
  agent.select(2)
  expect agent.press("x").contains("No room: Sat 12 Jun 2027 has 9 rooms free.")
  agent.expect_refusal("\r", ["Sorry, Sat 12 Jun 2027 has 9 rooms free"])
  agent.expect_readable_warning("More time for Choir|Expires 2027-06-11")
}
