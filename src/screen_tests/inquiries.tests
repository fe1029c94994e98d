// Entering, correcting and declining an inquiry.
import ../fixtures { disk_with_sheets, june }
import ./agent { restarted, up }
import ./setup { wedding, with_inquiries, with_sample, write_sample }

with Fs, Disk, FileInfo, FileControl = disk_with_sheets()

test "the first inquiry is typed in, priced and saved" {
  var agent = with_inquiries([])
  expect agent.press("").contains("Press n")
  expect agent.press("nquilters\rin\r2027-06-12\r1\r40\r\r")
    .contains("quilters Inn Sat 12 Jun 40×1 $350.00")
  expect agent.press("nChoir\rl\r2027-06-12\r1\r5\r\r").contains("#2 Choir, at Lodge")
  expect restarted(june(1)).state.desk.records() == agent.state.desk.records()
}

test "a mistake keeps the form open, and a correction is priced again" {
  var agent = with_inquiries([wedding()])
  expect agent.press("e\r\r\rx\r\r").contains("the rooms must be a whole number")
  expect agent.press("{up}\x1525\r\r").contains("Break-even rate $140.00 (was $350.00)")
  expect not agent.press("eoops\x1b").contains("oops")
}

test "a corrected name and budget are shown, and are still there at the next start" {
  var agent = with_sample()
  corrected = agent.press("e\x15Okafor-Lee wedding\r\r\r\r\x15450\r")
  agent = restarted(june(1))
  for screen in [corrected, agent.press("")] {
    expect screen.contains("#1 Okafor-Lee wedding, at Harbor")
    expect screen.contains("Their $450.00 budget gains $133.80")
  }
}

test "a declined inquiry can wait again" {
  var agent = with_inquiries([wedding()])
  expect agent.press("d").contains("40×1 declined")
  expect agent.press("w").contains("$350.00 waiting")
}

test "a hotel whose name begins with another's can be told from it" {
  write_sample()
  Fs.files["desk/hotels.csv"].extend("Harbor View,30,20\n")
  var agent = restarted(june(1))
  rest = "\r2027-06-12\r1\r10\r\r"
  agent.expect_refusal("nClub\rHar{rest}", ["New inquiry", "Sorry, type more of the hotel's name"])
  agent.expect_refusal("\x1bnClub\rRitz{rest}", ["New inquiry", "Sorry, there's no such hotel"])
  expect agent.press("\x1bnClub\rharbor{rest}").contains("6 Club Harbor Sat 12 Jun 10×1 $302.14 ")
  screen = agent.press("nClub\rharbor v{rest}")
  expect screen.contains("#7 Club, at Harbor View") and screen.contains("10×1 $20.00? waiting")
}
