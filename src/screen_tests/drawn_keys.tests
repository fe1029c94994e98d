// What has to hold after any keys at all.
import ../dates
import ../fixtures { disk_with_sheets, june }
import ../inquiry { Inquiry }
import ../nearby
import ./agent { down, restarted, up }
import ./setup { choir, wedding, with_inquiries }

with Fs, Disk, FileInfo, FileControl = disk_with_sheets()

test "whatever keys are pressed, on any screen, what's shown is what's saved" (
  choices: [u8; 40],
  columns: u8,
  rows: u8,
) {
  keys = ["o", "c", "1", "d", "a", "w", "y", "n", "e", "l", "r", "x", "\r", "\r\r", "\x1b", down]
  var agent = with_inquiries([wedding(), choir()])
  agent.session.resize((Int(columns), Int(rows / 4)))
  for choice in choices { agent.press(keys[choice % keys.size]) }
  expect restarted(june(1)).state.desk.records() == agent.state.desk.records()
}

test "as days pass and saves fail, the screen, the saved file and the letters stay in step" (
  choices: [u8; 14],
) {
  actions = [
    "o\r\r\r",
    "1\r\r\r\r\r\r",
    "c\r\r9\r90\r\r\r",
    "c\r3\r12/0/4\r90\r\r\r",
    "e\r\r\x152\r\x1545/60\r\rf\r\r\r90\r\r",
    "x\r",
    "ay",
    "wy",
    "d",
    "r",
    down,
    up,
  ]
  var agent = with_inquiries([wedding(), choir()])
  for choice in choices {
    Fs.denied = if choice % 7 == 6 { ["desk/inquiries.json"] } else { [] }
    if choice % 5 == 4 and agent.today < june(10) {
      agent.today += 2
      agent.press("")
    }

    agent.press(actions[choice % actions.size])
    agent.press("\x1b")
    Fs.denied = []

    current = agent.state.desk
    expect current.records() == restarted(agent.today).state.desk.records()
    for record in current.records() { expect_letters(record.inquiry) }

    slot = agent.state.selected() else panic("there are two inquiries")
    if current.inquiry(slot).status is :waiting {
      asked = current.inquiry(slot).request.block
      expect agent.state.better_dates == nearby.better_dates(current.property(slot), asked)
      expect agent.state.what_fits == current.property(slot).what_fits(asked)
    } else {
      expect agent.state.better_dates.is_empty() and agent.state.what_fits is none
    }
  }
}

// There's none for an offer that wasn't made, and the latest has the latest terms.
fn expect_letters(answered: Inquiry) {
  expect not Fs.files.has("desk/letters/offer-{answered.number}-{answered.offer_count + 1}.txt")
  text = Fs.files.get("desk/letters/offer-{answered.number}-{answered.offer_count}.txt") else return
  offer = answered.status.offer() else return
  match offer.block.allotment {
    :same(rooms) => expect text.contains("Rooms      {rooms}\n")
    :by_night(counts) => for at, rooms in counts {
      expect text.contains(" {rooms} on {dates.in_full(offer.block.span.arrival + at)}\n")
    }
  }

  expect text.contains("Arrival    {dates.in_full(offer.block.span.arrival)}")
  expect text.contains("expires at the end of\n{dates.in_full(offer.expires)}.")
}
