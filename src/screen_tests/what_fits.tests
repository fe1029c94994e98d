// What a group that has no room could have on its own dates.
import ../fixtures { block_of, disk_with_sheets, june, request_for }
import ../inquiry { Inquiry }
import ./agent { restarted }
import ./setup { with_full_saturday, with_inquiries, with_sample, with_shah_wedding, write_stays }

with Fs, Disk, FileInfo, FileControl = disk_with_sheets()

test "f counters with what fits, and does nothing where there's no such line" {
  var agent = with_shah_wedding()
  agent.press("o\r\r\r")
  expect agent.select(1).contains("What fits: 37 at $753.00 ")
  screen = agent.select(5)
  expect screen.contains("What fits: 45/37 at $357.53 ")
  expect screen.contains("f propose what fits") and screen.contains("q quit")

  agent.press("f\r\r\r\r\r")
  for words in ["instead:", " 82 room nights", "Total      $29,317.46"] {
    expect Fs.files["desk/letters/offer-5-1.txt"].contains(words)
  }

  // These are the new offer, a group whose night is now full, and one that has room.
  agent.press("\r")
  for number in [5, 1, 2] {
    before = agent.select(number)
    expect not before.contains("fits") and agent.press("f") == before
  }
}

test "what fits leaves the nights that already do" {
  var agent = with_sample()
  expect agent.select(4).contains("What fits: 26 at $148.43 ")
  screen = agent.press("e\r\r\r\x1520/32\r\r")
  expect screen.contains("No room: Sat 19 Jun 2027 has 26 rooms free.")
  expect screen.contains("What fits: 20/26 at $164.66 ")
  agent.today = june(19)
  expect not agent.press("").contains("fits")
}

test "a full night that the group doesn't want leaves something that fits" {
  var agent = with_full_saturday()
  expect agent.press("nTour\rH\r2027-06-11\r3\r80/0/10\r100\r")
    .contains("What fits: 75/0/10 at $79.54 ")
}

test "what fits can be offered and saved, even if it's too long a list to type" {
  write_stays("Inn,2027-06-21,1,45")
  var agent = with_inquiries([Inquiry { number: 1, request: request_for(block_of(20, 40, 10)) }])
  expect agent.press("f\r\r\r90\r\r").contains("395 room nights")
  agent = restarted(june(1))
  expect [20, 21, 59, 60].map(day => agent.free_on(day)) == [40, 0, 40, 50]
}

test "what fits a long group is priced and offered, with a warning if it outlasts the forecast" {
  var agent = with_sample()
  screen = agent.press("nCrew\rPinecrest\r2027-06-02\r32\r30\r100\r")
  for words in [
    "No room: Fri 11 Jun 2027 has 29 rooms free.",
    "at $55.04?",
    "Better dates aren't sought",
  ] {
    expect screen.contains(words)
  }

  form = agent.press("f")
  expect form.contains("The forecast doesn't cover all these nights")
  expect form.contains("A rate of $100.00 gains $42,721.00")

  agent.press("\r\r\r\r\r")
  for words in [
    " 950 room nights",
    " 29 on Friday, 11 June",
    " 29 on Saturday, 12 June",
    " 26 on Friday, 18 June",
    " 26 on Saturday, 19 June",
    "Total      $95,000.00",
  ] {
    expect Fs.files["desk/letters/offer-6-1.txt"].contains(words)
  }
}
