// Entering, correcting and declining an inquiry.
import ../fixtures { disk_with_sheets, june }
import ./agent { restarted, up }
import ./setup { wedding, with_inquiries, with_sample }

with Fs, Disk, FileInfo, FileControl = disk_with_sheets()

test "the first inquiry is typed in, priced and saved" {
  var agent = with_inquiries([])
  expect agent.press("").contains("Press n")
  expect agent.press("nquilters\rin\r2027-06-12\r1\r40\r\r")
    .contains("quilters Inn Sat 12 Jun 40×1 $350.00")
  expect agent.press("nChoir\rl\r2027-06-12\r1\r5\r\r").contains("#2 Choir, at Lodge")
  expect restarted(june(1)).state.desk.records() == agent.state.desk.records()
}

test "a mistake keeps the form open, and a correction is priced again" {
  var agent = with_inquiries([wedding()])
  expect agent.press("e\r\r\rx\r\r").contains("the rooms must be a whole number")
  expect agent.press("{up}\x1525\r\r").contains("Break-even rate $140.00 (was $350.00)")
  expect not agent.press("eoops\x1b").contains("oops")
}

test "a corrected name and budget are shown, and are still there at the next start" {
  var agent = with_sample()
  corrected = agent.press("e\x15Okafor-Lee wedding\r\r\r\r\x15450\r")
  agent = restarted(june(1))
  for screen in [corrected, agent.press("")] {
    expect screen.contains("#1 Okafor-Lee wedding, at Harbor")
    expect screen.contains("Their $450.00 budget gains $133.80")
  }
}

test "a declined inquiry can wait again" {
  var agent = with_inquiries([wedding()])
  expect agent.press("d").contains("40×1 declined")
  expect agent.press("w").contains("$350.00 waiting")
}
