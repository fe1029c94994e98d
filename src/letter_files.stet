// The names of the files in letters/, and what they show about inquiries.json.
//
// There are two checks, which are meant to differ. With no inquiries.json every hold may have been
// lost, so anything that might be a letter stops the start. With one, the agent's own files in
// letters/ mustn't lock her out, so only a name that the program could have given does.
import io
import ./desk { Record }
import ./letter
import ./problem { Problem }

// A later version is for a letter that has to go beside a file that says something else.
pub fn name_for(reference: Str, version: Int) -> Text {
  if version > 1 { "offer-{reference} ({version}).txt" } else { "offer-{reference}.txt" }
}

const name_separators = ascii_set("- ().")

// Its inquiry's number and its offer's, or none if the program wouldn't give a letter that name.
fn numbers_in(name: Str) -> (Size, Size)? {
  numbers = name.split_in(name_separators).filter_map(part => Size.of(try part.to_int()))
  [number, offer, ..] = numbers else return none
  version = numbers.get(2) else 1
  if name == name_for(letter.reference_for(number, offer), version) {
    (number, offer)
  } else {
    none
  }
}

// Fails if a letter may promise rooms that the records don't hold, which could then be promised
// again. `saved` is none if there's no inquiries.json.
pub fn check_against(letters: Path, saved: List<Record>?) {
  if saved is some(records) { check_none_ahead(letters, records) } else { check_no_offers(letters) }
}

// Anything but a folder counts if its name begins "offer-", even a link to a folder. So does a
// letters/ that can't be listed.
fn check_no_offers(letters: Path) {
  entries = io.list(letters) catch e {
    if e.reason is :missing | :not_folder { return }
    fail Problem("inquiries.json is missing, and can't be checked against {e.unquoted()}")
  }

  if entries.any(entry => entry.name.starts_with("offer-") and entry.stat.kind is not :folder) {
    advice = "Restore inquiries.json, or move the letters away."
    fail Problem("inquiries.json is missing, but letters/ has offers. {advice}")
  }
}

// This lists only names, so that one entry that can't be looked up doesn't hide the others.
fn check_none_ahead(letters: Path, records: [Record]) {
  // The owner would rather start unchecked than not at all.
  names = io.list_names(letters) catch _ { return }
  offer_counts = Map.of(records, each => (each.inquiry.number, each.inquiry.offer_count))
  ahead = names.filter(name => {
    (number, offer) = numbers_in(name) else return false
    if offer_counts.get(number) is some(reached) and offer <= reached { return false }
    found = io.stat("{letters}/{name}") catch _ { return true }
    found?.kind != :folder
  })

  if not ahead.is_empty() {
    advice = "Restore a newer inquiries.json, or move those letters away."
    fail Problem("inquiries.json is older than these in letters/: {ahead.join(", ")}. {advice}")
  }
}
