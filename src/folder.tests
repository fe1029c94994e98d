import ./fixtures { Few, NoneOrFew, block_of, disk_with_sheets, june, offer_of, request_for }
import ./inquiry { Inquiry }

with Fs, Disk, FileInfo, FileControl = disk_with_sheets()

fn is_refused_at_start() -> Bool {
  var home = Folder("desk")
  _ = home.load(june(1)) catch _ { return true }
  false
}

test "a saved offer still holds its rooms at the next start" {
  var home = Folder("desk")
  wanted = block_of(12, 1, 40)
  offered = Inquiry {
    number: 1,
    request: request_for(wanted),
    status: :offered(offer_of(wanted, 8)),
  }

  opening = home.load(june(1))
  home.save(opening.desk.changed(0, inn => inn.add_inquiry(offered)))
  expect home.load(june(2)).desk.properties[0].hotel.free_on(june(12)) == 10
}

test "a file that can't be read isn't taken for an empty one" {
  Fs.files["desk/inquiries.json"] = saved.encode([]).bytes
  Fs.denied = [each("desk/inquiries.json", "desk/stays.csv")]
  expect is_refused_at_start()
}

test "a letter is filed under its reference" {
  _ = Folder("desk").save_letter(Letter { reference: "7-2", text: "Dear all" })
  expect io.read_text("desk/letters/offer-7-2.txt") == "Dear all"
}

test "letters that share a reference get one file each, however often they're saved" {
  names: List<Text> = ["offer-7-2.txt", "offer-7-2 (2).txt", "offer-7-2 (3).txt"]
  for at in [0, 0, 1, 2, 1, 0] {
    written = Letter { reference: "7-2", text: "Dear {at}" }
    expect Folder("desk").save_letter(written) == names[at]
  }

  expect io.list_names("desk/letters") == names.sorted()
  for at, name in names { expect io.read_text("desk/letters/{name}") == "Dear {at}" }
}

test "a damaged file isn't taken for an empty one, which would release its holds" {
  Fs.files["desk/inquiries.json"] = each("", `{}`, `{"inquiries": [`).bytes
  expect is_refused_at_start()
}

test "with no inquiries.json, any offer's letter refuses the start" {
  name = each("offer-1-1.txt", "offer-7-2 (2).txt", "offer-old.pdf", "offer-")
  Fs.files["desk/letters/{name}"] = []
  Fs.files["desk/letters/a note.txt"] = []
  if each(false, true) { Fs.denied = ["desk/letters"] }
  expect is_refused_at_start()
  save_counts(Map.of_pairs([(1, 1), (7, 2)]))
  expect not is_refused_at_start()
}

test "with no inquiries.json, other files don't refuse the start" {
  other = each("offer-1-1.txt", "letters", "letters/my offer-1.txt", "letters/offer-drafts/a.txt")
  Fs.files["desk/{other}"] = []
  expect not is_refused_at_start()
}

// Saves an inquiry for each number, which has had that many offers.
fn save_counts(offer_counts: Map<Size, Size>) {
  records = offer_counts.map((number, offer_count) => Record {
    hotel_name: "Inn",
    inquiry: Inquiry { number, request: request_for(block_of(12, 1, 5)), offer_count },
  })

  Fs.files["desk/inquiries.json"] = saved.encode(records).bytes
}

test "a start names just the letters that inquiries.json hasn't reached, and is refused for any" (
  offer_counts: [NoneOrFew?; 3],
  sent: [(Few, Few); 3],
) {
  // The numbers run from 9 to 11, so that they don't sort as their text does.
  var counts = Map<Size, Size>()
  for at, count in offer_counts {
    if count is some(reached) { counts[at + 9] = reached + 8 }
  }

  save_counts(counts)
  var home = Folder("desk"), is_ahead = Map<Text, Bool>()
  for at, (number, count) in sent {
    block = block_of(12, 1, at + 1)
    answered = Inquiry { number: number + 8, request: request_for(block), offer_count: count + 8 }
    name = home.save_letter(Letter.new("Inn", answered, offer_of(block, 8)))
      else panic("it isn't only looking")
    is_ahead[name] = count > (offer_counts[number - 1] else 0)

    var complaint = ""
    _ = home.load(june(1)) catch e { complaint = e.message }
    expect complaint.is_empty() == not is_ahead.values().has(true)
    for file, is_named in is_ahead { expect complaint.contains(file) == is_named }
  }
}

test "a file with a name that the program would give a later letter refuses the start" {
  save_counts(Map.of_pairs([(1, 1), (2, 0), (5, 0)]))
  Fs.files["desk/letters/{each("offer-1-2 (2).txt", "offer-2-1.txt", "offer-6-1.txt")}"] = []
  expect is_refused_at_start()
  Fs.denied = ["desk/letters"]
  expect not is_refused_at_start()
}

test "no other name refuses the start" {
  save_counts(Map.of_pairs([(1, 1)]))
  name = each(
    "offer-1-1 (2).txt",
    "offer-template.txt",
    "notes.txt",
    "offer-1-2.pdf",
    "offer-1-2.txt.bak",
    "my offer-1-2.txt",
    "offer-1-02.txt",
    "offer-1-2-3.txt",
    "offer-1-2 (draft).txt",
    "offer-1-2 (1).txt",
    "offer-1-99999999999999999999.txt",
    "offer-1-2.txt/notes.txt",
  )

  Fs.files["desk/letters/{name}"] = []
  expect not is_refused_at_start()
}
