// The agent's folder. Her spreadsheets are only ever read.
import io
import ./dates { Day }
import ./desk { Desk, Opening, Record }
import ./letter { Letter }
import ./problem { Problem }
import ./saved
import ./sheets { Sheets }

// A run that's only looking creates, changes and removes no file.
pub data Folder { path: Path, is_looking: Bool = false }

pub fn Folder.load(self, today: Day) -> Opening {
  desk.open(@read_sheets(), @read_records(), today)
}

pub fn Folder.read_sheets(self) -> Sheets {
  {
    Sheets {
      hotels: io.read_text("{@path}/hotels.csv"),
      stays: io.read_text("{@path}/stays.csv"),
      demand: io.read_text("{@path}/demand.csv"),
    }
  } catch e {
    fail Problem("can't read {e.unquoted()}")
  }
}

pub fn Folder.check_sheets(self, in_use: Sheets) {
  advice = "Press Esc, then r to reload."
  found = @read_sheets() catch e { fail Problem("{e}. {advice}") }
  if found.changed_file(in_use) is some(file) { fail Problem("{file} has changed. {advice}") }
}

fn Folder.read_records(self) -> List<Record> {
  contents = io.read("{@path}/inquiries.json") catch e {
    if e.reason is :missing { return [] }
    fail Problem("can't read {e.unquoted()}")
  }

  saved.decode(contents) catch e { fail Problem("inquiries.json is damaged: {e}") }
}

pub fn Folder.save(self, current: Desk) {
  claim never uses files except [io.save]
  claim if @is_looking { io.save never called }
  claim if succeeds { io.save returned _ }
  claim before io.save(_, contents) { contents == saved.encode(current.records()) }

  if @is_looking {
    fail Problem("you're only looking. To make changes, start with --save.")
  }

  io.save("{@path}/inquiries.json", saved.encode(current.records())) catch e {
    fail Problem("can't save {e.unquoted()}")
  }
}

// Returns the name of the letter's file, or none if this run is only looking. A file that says
// something else is kept, since the agent may have edited it, or it may be for an offer that an
// older inquiries.json doesn't know of.
pub fn Folder.save_letter(self, written: Letter) -> Text? {
  claim if @is_looking { io.make_folders never called and io.save_new never called }
  claim before io.save_new(_, contents) { contents == written.text }

  if @is_looking { return none }

  {
    io.make_folders("{@path}/letters")
    var name: Text = "offer-{written.reference}.txt", version = 1
    while io.exists("{@path}/letters/{name}") {
      if io.read("{@path}/letters/{name}") == written.text.bytes { return name }
      version += 1
      name = "offer-{written.reference} ({version}).txt"
    }

    io.save_new("{@path}/letters/{name}", written.text)
    name
  } catch e {
    fail Problem("can't save {e.unquoted()}")
  }
}
