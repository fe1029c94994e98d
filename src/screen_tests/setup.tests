// The folders that the screen's tests start from, and ways to change their files.
import ../fixtures { block_of, disk_with_sheets, june, offer_of, request_for, sample }
import ../folder { Folder }
import ../inquiry { Inquiry, Request }
import ./agent { Agent, restarted }

with Fs, Disk, FileInfo, FileControl = disk_with_sheets()

pub fn wedding() -> Inquiry {
  Inquiry { number: 1, request: Request { ..request_for(block_of(12, 1, 40)), budget: 200 } }
}

// Has ten rooms on the wedding's night, until 3 June.
pub fn choir() -> Inquiry {
  block = block_of(12, 1, 10)
  Inquiry {
    number: 2,
    request: Request { group: "Choir", block },
    status: :offered(offer_of(block, 3)),
    offer_count: 1,
  }
}

// Saves them for the Inn.
pub fn save_inquiries(inquiries: [Inquiry]) {
  var home = Folder("desk")
  opening = home.load(june(1))
  home.save(opening.desk.changed(0, inn => {
    for each in inquiries { inn.add_inquiry(each) }
  }))
}

pub fn with_inquiries(inquiries: [Inquiry]) -> Agent {
  save_inquiries(inquiries)
  restarted(june(1))
}

pub fn write_sample() {
  for (name, contents) in sample { Fs.files["desk/{name}"] = contents }
}

pub fn with_sample() -> Agent {
  write_sample()
  restarted(june(1))
}

// Quotes one of the sample's inquiries as proposed, and starts again on that day with it selected.
pub fn with_quote(number: Size, day: Int) -> Agent {
  var agent = with_sample()
  agent.select(number)
  agent.press("o\r\r")
  agent = restarted(june(day))
  agent.select(number)
  agent
}

// The sample, with this as #6 and selected.
pub fn with_shah_wedding() -> Agent {
  var agent = with_sample()
  agent.press("nShah wedding\rHarbor\r2027-06-11\r3\r15/40/5\r310\r")
  agent
}

pub fn with_full_saturday() -> Agent {
  write_sample()
  add_stay("Harbor,2027-06-12,1,77")
  restarted(june(1))
}

// Replaces all the rows of stays.csv.
pub fn write_stays(rows: Str) {
  Fs.files["desk/stays.csv"] = fixtures.inn_and_lodge(rows).stays.bytes
}

pub fn add_stay(row: Str) { Fs.files["desk/stays.csv"].extend("{row}\n") }

pub type Tampering = blank_line | same_size | bad_row | not_text | removed

pub fn tamper(path: Str, how: Tampering) {
  match how {
    :blank_line => Fs.files[path].extend("\n")
    :same_size => Fs.files[path] = Fs.files[path].replace("hotel", "Hotel")
    :bad_row => Fs.files[path].extend("oops\n")
    :not_text => Fs.files[path] = [0xff]
    :removed => _ = Fs.files.swap_remove(path)
  }
}
