// What's refused while a spreadsheet differs from the one in use.
import ../fixtures { disk_with_sheets, june }
import ./agent { restarted }
import ./setup {
  Tampering, add_stay, choir, save_inquiries, tamper, wedding, with_inquiries, with_quote,
  with_sample, write_stays,
}

with Fs, Disk, FileInfo, FileControl = disk_with_sheets()

test "a quote is refused if stays.csv changes while its form is open, until it's reloaded" {
  var agent = with_sample()
  agent.press("o")
  add_stay("Harbor,2027-06-12,1,10")
  before = copy Fs.files
  screen = agent.press("\r\r")
  expect screen.contains("stays.csv") and screen.contains("to reload")
  expect agent.press("\x1b").contains("$446.66 waiting") and Fs.files == before

  expect agent.press("r").contains("$559.37 waiting")
  agent.press("o\r\r")
  expect Fs.files["desk/letters/offer-1-1.txt"].contains("$559.37 per room")
}

test "an offer is made exactly when the spreadsheets are the ones in use" {
  var agent = with_inquiries([wedding()])
  file = each("hotels.csv", "stays.csv", "demand.csv")
  how = each(Tampering.all)
  offers = ["o\r\r", "c\r\r5\r\r\r", "1\r\r\r\r\r"]
  tamper("desk/{file}", how)
  for keys in offers { agent.expect_refusal("\x1b{keys}", [file, "to reload"]) }

  agent.press("\x1br")
  for keys in offers {
    if how is :blank_line | :same_size {
      expect agent.press(keys).contains("Dear Okafor")
      agent.press("\rwy")
    } else {
      agent.expect_refusal("\x1b{keys}", [file, "to reload"])
    }
  }
}

test "an extension is refused while a spreadsheet has changed, until it's reloaded" {
  save_inquiries([choir()])
  var agent = restarted(june(each(3, 4)))
  write_stays("Inn,2027-06-12,1,40")
  agent.expect_refusal("x\r", ["More time for Choir", "stays.csv has changed"])
  expect agent.press("\x1brx\r").contains("Offer 2-2") and agent.free_on(12) == 0
}

test "accepting is refused once stays.csv has changed, until it's reloaded" {
  var agent = with_quote(1, day: 1)
  rooms = each(70, 37)
  agent.press("a")
  add_stay("Harbor,2027-06-12,1,{rooms}")
  agent.expect_refusal("y", ["Has the group accepted?", "stays.csv has changed", "r to reload"])
  screen = agent.press("nr")
  if rooms == 70 {
    expect screen.contains("#1 Okafor wedding was offered 40, but Sat 12 Jun 2027 has 7 rooms free")
  } else {
    expect screen.contains("were loaded") and agent.press("ay").contains("40×1 confirmed")
  }
}

test "a group isn't released for a stay that was taken out while the question was open" {
  var agent = with_quote(1, day: 1)
  agent.press("ay")
  mended = copy Fs.files["desk/stays.csv"]
  add_stay("Harbor,2027-06-12,1,70")
  is_starting = each(true, false)
  if is_starting { agent = restarted(june(1)) } else { agent.press("r") }

  Fs.files["desk/stays.csv"] = mended
  advice = if is_starting { "quit and start again" } else { "r to reload" }
  agent.expect_refusal("y", ["leave no room", "stays.csv has changed", advice])
  agent.expect_readable_warning("#1 Okafor wedding")
  agent.session.resize((80, 24))
  if is_starting { agent = restarted(june(1)) } else { agent.press("nr") }
  screen = agent.select(1)
  expect screen.contains("40×1 confirmed") and screen.contains("at $446.66")

  add_stay("Harbor,2027-06-12,1,70")
  expect agent.press("ry").contains("40×1 no room waiting")
}

test "a yes confirms or releases exactly when the spreadsheets are those that it goes by" {
  var agent = with_inquiries([choir()])
  (key, outcome) = each(("a", "10×1 confirmed"), ("r", "no room waiting"))
  if key == "r" { write_stays("Inn,2027-06-12,1,45") }
  agent.press(key)

  file = each("hotels.csv", "stays.csv", "demand.csv")
  before = copy Fs.files["desk/{file}"]
  tamper("desk/{file}", each(Tampering.all))
  agent.expect_refusal("y", [file, "to reload"])
  Fs.files["desk/{file}"] = before
  expect agent.press("y").contains(outcome)
}

test "after a refused reload only offers and acceptances are refused, until the file is put back" {
  var agent = with_sample()
  agent.select(3)
  agent.press("o\r\r\r")
  first = copy Fs.files["desk/stays.csv"]
  add_stay("Harbor,2027-06-12,1,100")
  expect agent.press("r").contains("would overbook Harbor")
  agent.select(1)
  expect agent.press("o\r\r").contains("stays.csv has changed")
  agent.expect_refusal("\x1b{agent.keys_to(3)}ay", [
    "Has the group accepted?",
    "stays.csv has changed",
  ])
  expect agent.press("n{agent.keys_to(4)}d").contains("32×2 declined")
  agent.select(3)
  expect agent.press("wy").contains("#3 Ridge Cyclists") and not agent.look().contains("held")
  expect agent.press("e\x15Ridge Riders\r\r\r\r\r").contains("#3 Ridge Riders")

  Fs.files["desk/stays.csv"] = first
  agent.select(1)
  agent.press("o\r\r")
  expect Fs.files["desk/letters/offer-1-1.txt"].contains("$446.66 per room")
}

test "spreadsheets that bump a hold are in use only once that's agreed to, or no longer needed" {
  var agent = with_inquiries([wedding(), choir()])
  write_stays("Inn,2027-06-12,1,45")
  agent.expect_refusal("rno\r\r", ["stays.csv", "to reload"])
  agent.press("\x1br")
  if each(true, false) { agent.press("y") } else { agent.today = june(4) }
  agent.press("")
  expect agent.press("c\r\r5\r\r\r").contains("Dear Okafor") and agent.free_on(12) == 0
}
