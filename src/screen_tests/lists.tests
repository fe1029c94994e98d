// Groups whose rooms differ from night to night.
import ../fixtures { disk_with_sheets, june, list_of }
import ./agent { restarted, up }
import ./setup { with_full_saturday, with_sample, with_shah_wedding }

with Fs, Disk, FileInfo, FileControl = disk_with_sheets()

test "a list that breaks a rule is refused with the reason, and its form stays open" {
  (nights, rooms, reason) = each(
    (3, "15/40", "2 numbers for 3 nights"),
    (3, "15/40/5/5", "4 numbers for 3 nights"),
    (3, "0/40/5", "first and last nights"),
    (3, "15/40/0", "first and last nights"),
    (3, "0/0/0", "first and last nights"),
    (3, "15//5", "whole number"),
    (3, "15/40/5/", "whole number"),
    (3, "15/-1/5", "whole number"),
    (3, "15/2.5/5", "whole number"),
    (3, "15/100001/5", "from 0 to 100,000"),
    (32, "1/2/1/2/1/2/1/2/1/2/1/2/1/2/1/2/1/2/1/2/1/2/1/2/1/2/1/2/1/2/1/2", "at most 31 numbers"),
  )

  var agent = with_sample()
  agent.expect_refusal("nShah\rH\r2027-06-11\r{nights}\r{rooms}\r\r", ["New inquiry", reason])
}

test "a correction's list is priced in order, and equal numbers are that one number" {
  var agent = with_sample()
  agent.select(5)
  agent.press("o\r\r")
  untouched = Fs.files.swap_remove("desk/letters/offer-5-1.txt") else panic("it was quoted")

  agent = with_sample()
  agent.select(5)
  expect agent.press("e\r\r\r\x1545/20\r\r").contains("Break-even rate $263.57")
  expect agent.press("e").contains("Rooms 45/20")
  expect agent.press("\r\r\r\x1520 / 45\r\r").contains("Break-even rate $342.64")
  expect agent.press("e\r\r\r\x1545/45\r\r").contains("Jun 45×2 ↓ $271.44")
  agent.press("o\r\r")
  expect Fs.files["desk/letters/offer-5-1.txt"] == untouched
}

test "a list is shown with its busiest night, its one rate, its nights and its better dates" {
  var agent = with_shah_wedding()
  screen = agent.press("")
  for words in [
    "6 Shah wedding Harbor Fri 11 Jun ≤40×3 $308.44 waiting",
    "Asked for 15/40/5 rooms for 3 nights from Fri 11 Jun 2027",
    "Lost margin $16,586.20",
    "Cost of the group's rooms $1,920.00",
    "budget gains $93.80",
    "1 Sat 5 Jun -6d $32.00",
    "2 Sat 19 Jun +8d $32.00",
    "3 Wed 2 Jun -9d $32.00",
    "4 Tue 1 Jun -10d $32.00",
    "5 Fri 25 Jun +14d $49.15",
  ] {
    expect screen.contains(words)
  }

  // The group's rooms end each row, and so come just before the next night.
  nights = agent.press("\r")
  expect [" 15 Sat 12 Jun", " 40 Sun 13 Jun", " 5 Mon 14 Jun"].all(words => nights.contains(words))
  expect agent.press("\r5").contains("15/40/5 rooms for 3 nights from Fri 25 Jun 2027")
}

test "a tour can be away for a night that's full" {
  var agent = with_full_saturday()
  expect agent.press("nTour\rH\r2027-06-11\r3\r20/0/10\r100\r").contains("Break-even rate $32.00")
  expect agent.press("\r").contains("Sat 12 Jun 120 120 0 0 0 0 0 0 Sun")
  agent.press("\ro\r\r")
  for words in [" 30 room nights", " 0 on Saturday, 12 June 2027", "Total      $3,000.00"] {
    expect Fs.files["desk/letters/offer-6-1.txt"].contains(words)
  }
}

test "a counter that changes the nights has to change the list too" {
  var agent = with_shah_wedding()
  agent.expect_refusal("c\r2\r\r\r\r", ["Rooms 15/40/5", "3 numbers for 2 nights"])
  expect agent.press("{up}{up}15/40\r\r\r").contains("Dear Shah wedding")
  expect agent.state.desk.records()[5].inquiry.status.held() == list_of(11, [15, 40])
}

test "a list's hold reprices the others, survives a restart and expires night by night" {
  var agent = with_shah_wedding()
  agent.press("5\x1bo\r\r\r")
  quoted = agent.select(1)
  agent = restarted(june(1))
  for shown in [quoted, agent.press("")] {
    screen = shown.replace("↑ ", "").replace("↓ ", "")
    expect ["35×2 $109.85", "40×1 no room", "45×2 no room"].all(words => screen.contains(words))
    expect screen.contains("Sat 12 Jun 2027 has 37 rooms free") and screen.contains("≤40×3 held")
  }

  agent = restarted(june(9))
  later = agent.press("")
  expect ["≤40×3 expired", "40×1 $261.35", "45×2 $160.47"].all(words => later.contains(words))
}
