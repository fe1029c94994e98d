// What a letter says, which file it goes in, and that none is written without its rooms.
// folder.tests and main.tests have the checks of letters/ at the start.
import ../fixtures { block_of, disk_with_sheets, june }
import ./agent { restarted }
import ./setup { choir, wedding, with_inquiries, with_shah_wedding }
import ../inquiry

with Fs, Disk, FileInfo, FileControl = disk_with_sheets()

test "the letter, the saved offer and the held rooms all have the terms that were typed" {
  var agent = with_inquiries([wedding(), choir()])
  agent.press("c2027-06-17\r3\r27\r1234.05\r2027-06-09\r")
  expect Fs.files["desk/letters/offer-1-1.txt"].utf8() == """
    Inn
    Tuesday, 1 June 2027
    Offer 1-1

    Dear Okafor wedding,

    Thank you for asking about 40 rooms for 1 night from Sat 12 Jun 2027.
    We would like to offer you this instead:

      Arrival    Thursday, 17 June 2027
      Departure  Sunday, 20 June 2027
      Nights     3
      Rooms      27
      Rate       $1,234.05 per room, per night
      Total      $99,958.05 before tax

    We are holding these rooms for you. This offer expires at the end of
    Wednesday, 9 June 2027. If you have not accepted it by then,
    they will be released.

    Sincerely,
    Group Reservations, Inn

    """

  agent = restarted(june(9))
  typed = inquiry.Offer {
    block: block_of(17, 3, 27),
    rate: 1234.05,
    held_since: june(1),
    expires: june(9),
  }

  expect agent.state.desk.records()[0].inquiry.status == :offered(typed)
  expect List.filled_by(5, day => agent.free_on(16 + day)) == [50, 23, 23, 23, 50]
}

test "a list's letter has a line for each night" {
  var agent = with_shah_wedding()
  expect agent.press("o\r\r").contains("We are pleased to offer you")
  lines = """
      Arrival    Friday, 11 June 2027
      Departure  Monday, 14 June 2027
      Nights     3
      Rooms      60 room nights
                 15 on Friday, 11 June 2027
                 40 on Saturday, 12 June 2027
                 5 on Sunday, 13 June 2027
      Rate       $310.00 per room, per night
      Total      $18,600.00 before tax
    """
  expect Fs.files["desk/letters/offer-6-1.txt"].contains(lines)
}

test "a new offer after an extended one is worded as a new offer" {
  var agent = with_inquiries([choir()])
  letter = agent.press("x\r\rwyo90\r\r")
  expect letter.contains("Offer 2-3 Dear Choir, Thank you for your inquiry.")
}

test "showing a letter keeps what the agent has added to its file" {
  var agent = with_inquiries([wedding()])
  agent.press("o\r\r\r")
  Fs.files["desk/letters/offer-1-1.txt"].extend("P.S. Parking is free.\n")
  expect agent.press("l").contains("This letter is in letters/offer-1-1 (2).txt")
  expect Fs.files["desk/letters/offer-1-1.txt"].contains("Parking is free")
}

test "after going back to a backup, a new offer keeps the letter of one that was lost" {
  var agent = with_inquiries([])
  backup = copy Fs.files["desk/inquiries.json"]
  agent.press("nChoir\rInn\r2027-06-12\r1\r5\r90\ro\r\r")

  // The letter has to be out of the way for the start.
  Fs.files["desk/inquiries.json"] = backup
  sent = Fs.files.swap_remove("desk/letters/offer-1-1.txt") else panic("the choir was quoted")
  agent = restarted(june(1))
  Fs.files["desk/letters/offer-1-1.txt"] = sent
  expect agent.press("nBand\rInn\r2027-06-19\r1\r5\r90\ro\r\r").contains("Dear Band")
  expect Fs.files["desk/letters/offer-1-1.txt"].contains("Dear Choir")
}

test "an offer that can't be saved isn't made, and can be tried again" {
  var agent = with_inquiries([wedding()])
  Fs.denied = ["desk/inquiries.json"]
  expect agent.press("o\r\r").contains("can't save")
  expect agent.free_on(12) == 50 and not Fs.files.has("desk/letters/offer-1-1.txt")
  Fs.denied = ["desk/letters/offer-1-1.txt"]
  expect agent.press("\r").contains("held all the same") and agent.free_on(12) == 10
  Fs.denied = []
  agent.press("\rl")
  expect Fs.files.has("desk/letters/offer-1-1.txt")
}

test "an extension that can't be saved isn't made, and one whose letter can't be is kept" {
  var agent = with_inquiries([choir()])
  Fs.denied = ["desk/inquiries.json"]
  agent.expect_refusal("x\r", ["More time for Choir", "can't save"])
  Fs.denied = ["desk/letters/offer-2-2.txt"]
  expect agent.press("\r").contains("held all the same")
  Fs.denied = []
  agent = restarted(june(10))
  agent.press("l")
  expect Fs.files["desk/letters/offer-2-2.txt"].contains("end of\nThursday, 10 June 2027.")
}

test "a power cut never leaves a letter without its rooms" {
  var agent = with_inquiries([wedding()])
  Disk.power_loss_after = each(0..24)
  agent.press("o\r\r")
  Disk.restart(each(0..10))
  free = restarted(june(1)).free_on(12)
  expect free == 10 or (free == 50 and not Fs.files.has("desk/letters/offer-1-1.txt"))
}

test "a power cut never leaves an extension's letter without its rooms" {
  var agent = with_inquiries([choir()])
  Disk.power_loss_after = each(0..24)
  agent.press("x\r")
  Disk.restart(each(0..10))
  free = restarted(june(10)).free_on(12)
  expect free == 40 or (free == 50 and not Fs.files.has("desk/letters/offer-2-2.txt"))
}
