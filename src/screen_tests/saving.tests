// When nothing may be saved: while only looking, and once inquiries.json has changed.
import ../fixtures { disk_with_sheets, june }
import ../inquiry { Inquiry }
import ./agent { Agent, home_key, restarted }
import ./setup {
  Tampering, choir, save_inquiries, tamper, wedding, with_inquiries, with_sample, write_stays,
}

with Fs, Disk, FileInfo, FileControl = disk_with_sheets()

fn waiting_held_and_declined() -> List<Inquiry> {
  [wedding(), choir(), Inquiry { ..wedding(), number: 3, status: :declined }]
}

// Tries each thing that would save, on a queue of those three.
fn Agent.expect_every_answer_refused(edit self, words: [Str]) {
  for (number, keys) in [
    (1, "o\r\r"),
    (1, "c\r\r5\r\r\r"),
    (1, "1\r\r\r\r\r"),
    (1, "d"),
    (1, "es\r\r\r\r\r"),
    (1, "nBand\rInn\r2027-06-19\r1\r5\r90\r"),
    (2, "ay"),
    (2, "x\r"),
    (2, "wy"),
    (3, "w"),
  ] {
    @expect_refusal("\x1b{@keys_to(number)}{keys}", words)
  }

  write_stays("Inn,2027-06-12,1,45")
  @expect_refusal("ry", ["leave no room"])
  @expect_refusal("y", words)
}

test "while only looking, every answer is refused" {
  save_inquiries(waiting_held_and_declined())
  var agent = restarted(june(1), is_looking: true)
  agent.expect_every_answer_refused(["looking only", "--save"])
  agent = restarted(june(1), is_looking: true)
  agent.expect_refusal("y", ["leave no room", "--save"])
}

test "while only looking, prices, nights, forms, reloading and letters work, and write nothing" {
  save_inquiries([wedding(), choir()])
  var agent = restarted(june(1), is_looking: true)
  write_stays("Inn,2027-06-12,1,10")
  (files, folders) = (copy Fs.files, copy Fs.folders)
  expect agent.press("").contains("1 Fri 11 Jun -1d $350.00")
  expect agent.press("\r").contains("pushed out")
  expect agent.press("\ro").contains("A rate of $525.00 gains $0.00")
  expect agent.press("\x1br").contains("no room waiting")
  agent.select(2)
  screen = agent.press("l")
  expect screen.contains("Dear Choir") and screen.contains("this letter wasn't written")
  expect Fs.files == files and Fs.folders == folders
}

test "an edit to inquiries.json is kept, and answers are refused until the next start" {
  var agent = with_sample()
  edited = Fs.files["desk/inquiries.json"].replace("Dental congress", "Dental society")
  Fs.files["desk/inquiries.json"] = edited
  for keys in ["d", "rd"] {
    agent.expect_refusal(keys, ["inquiries.json", "$446.66 waiting"])
  }

  agent = restarted(june(1))
  expect agent.press("d").contains("40×1 declined")
  expect agent.press("{home_key}d").contains("Dental society Harbor Tue 15 Jun 35×2 declined")
}

test "every answer is refused once someone else has changed inquiries.json" {
  var agent = with_inquiries(waiting_held_and_declined())
  tamper("desk/inquiries.json", each(Tampering.all))
  agent.expect_every_answer_refused(["inquiries.json", "quit and start again"])
}

test "a save is refused while inquiries.json can't be read or differs, and no longer" {
  var agent = with_inquiries([wedding()])
  agent.press("d")
  written = copy Fs.files["desk/inquiries.json"]
  Fs.denied = ["desk/inquiries.json"]
  agent.expect_refusal("w", ["inquiries.json", "quit and start again"])
  Fs.denied = []
  tamper("desk/inquiries.json", :blank_line)
  agent.expect_refusal("w", ["inquiries.json", "quit and start again"])
  Fs.files["desk/inquiries.json"] = written
  expect agent.press("w").contains("$350.00 waiting")
}

test "an inquiries.json that turns up after an empty start is kept" {
  var agent = restarted(june(1))
  Fs.files["desk/inquiries.json"] = each("", `{"inquiries":[]}`).bytes
  agent.press("nBand\rInn\r2027-06-19\r1\r5\r")
  agent.expect_refusal("\r", ["inquiries.json", "quit and start again"])
}

test "after the disk fails a save, it can be tried again unless it reached the file" {
  var agent = with_inquiries([wedding()])
  before = copy Fs.files["desk/inquiries.json"]
  Fs.failing_changes = [each(0..16)]
  if not agent.press("d").contains("can't save") {
    expect Fs.files["desk/inquiries.json"].contains("declined")
  } else if Fs.files["desk/inquiries.json"] == before {
    expect agent.press("d").contains("40×1 declined")
  } else {
    agent.expect_refusal("d", ["inquiries.json", "quit and start again"])
  }
}
