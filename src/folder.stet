// The agent's folder. Her spreadsheets are only ever read.
import file_changes { Snapshot }
import io
import ./dates { Day }
import ./desk { Desk, Opening, Record }
import ./letter { Letter }
import ./letter_files
import ./problem { Problem }
import ./saved
import ./sheets { Sheets }

pub type Folder {
  pub readonly path: Path,
  // A run that's only looking creates, changes and removes no file.
  pub readonly is_looking: Bool,
  // inquiries.json, as this run last read or wrote it.
  last_seen: Frozen<Snapshot>,
}
  claim every method { @is_looking == old @is_looking }

pub fn Folder.new(take path: Path, is_looking: Bool = false) -> Folder {
  Folder { path, is_looking, last_seen: Frozen.of(Snapshot { bytes: none }) }
}

pub fn Folder.load(edit self, today: Day) -> Opening {
  files = @read_sheets()
  inquiries = @read_inquiries()
  records = records_in(inquiries)
  letter_files.check_against("{@path}/letters", records)
  @last_seen = Frozen.of(inquiries)
  desk.open(files, records else [], today)
}

fn Folder.read_inquiries(self) -> Snapshot {
  file_changes.snapshot("{@path}/inquiries.json") catch e {
    fail Problem("can't read {e.unquoted()}")
  }
}

// Returns none if there was no file.
fn records_in(inquiries: Snapshot) -> List<Record>? {
  contents = try inquiries.bytes
  saved.decode(contents) catch e { fail Problem("inquiries.json is damaged: {e}") }
}

pub fn Folder.read_sheets(self) -> Sheets {
  {
    Sheets {
      hotels: io.read_text("{@path}/hotels.csv"),
      stays: io.read_text("{@path}/stays.csv"),
      demand: io.read_text("{@path}/demand.csv"),
    }
  } catch e {
    fail Problem("can't read {e.unquoted()}")
  }
}

// A spreadsheet has changed since it was loaded, or may have, since it can't be read.
pub data StaleSheets { reason: Text }

pub fn Folder.check_sheets(self, loaded: Sheets) {
  found = @read_sheets() catch e { fail StaleSheets { reason: e.message } }
  if found.changed_file(loaded) is some(file) { fail StaleSheets { reason: "{file} has changed" } }
}

pub fn Folder.save(edit self, current: Desk) {
  claim never uses files except [files.read, Snapshot.replace_if_unchanged]
  claim if old @is_looking { Snapshot.replace_if_unchanged never called }

  // It replaces only what this run last read or wrote, and so never someone else's change.
  claim before Snapshot.replace_if_unchanged(expected, _, contents) {
    expected == old @last_seen.value and contents == saved.encode(current.records())
  }

  claim if succeeds {
    last Snapshot.replace_if_unchanged(_, _, contents) returned _ and @last_seen.bytes == contents
  } else {
    identical(self, old self)
  }

  if @is_looking {
    fail Problem("you're only looking. To make changes, start with --save.")
  }

  // A file that can't be read may have been changed, which a failure to write doesn't suggest.
  file: Path = "{@path}/inquiries.json"
  advice = "Please quit and start again."
  _ = file_changes.snapshot(file) catch e { fail Problem("can't save {e.unquoted()}. {advice}") }

  encoded = saved.encode(current.records())
  @last_seen.value.replace_if_unchanged(file, encoded) catch e {
    if e.reason is :changed { fail Problem("inquiries.json has changed. {advice}") }
    fail Problem("can't save {e.unquoted()}")
  }

  @last_seen = Frozen.of(Snapshot { bytes: encoded.into_bytes() })
}

// Returns the name of the letter's file, or none if this run is only looking. A file that says
// something else is kept, since the agent may have edited it, or it may be for an offer that an
// older inquiries.json doesn't know of.
pub fn Folder.save_letter(self, written: Letter) -> Text? {
  claim if @is_looking { io.make_folders never called and io.save_new never called }
  claim before io.save_new(_, contents) { contents == written.text }

  if @is_looking { return none }

  {
    io.make_folders("{@path}/letters")
    var name = letter_files.name_for(written.reference, 1), version = 1
    while io.exists("{@path}/letters/{name}") {
      if io.read("{@path}/letters/{name}") == written.text.bytes { return name }
      version += 1
      name = letter_files.name_for(written.reference, version)
    }

    io.save_new("{@path}/letters/{name}", written.text)
    name
  } catch e {
    fail Problem("can't save {e.unquoted()}")
  }
}
