// The working behind a price: the calendar with and without the group, and who is pushed out.
import unicode
import extra/term_ui as ui
import ./block { Block }
import ./dates { Day }
import ./desk { Desk, Slot }
import ./money { dollars }
import ./outlook { Displaced, RoomCount }
import ./property { Property }
import ./styles
import ./summary_view

pub fn show(current: Desk, slot: Slot) {
  request = current.inquiry(slot).request
  property = current.property(slot)
  appraisal = current.kept_appraisal(slot) else return
  ui.scroll("nights", () => {
    ui.with_size(height: :fit, (columns, _) => {
      asked = request.block.allotment.cut_in(request.block.text(), columns)
      ui.text("{request.group}: {asked}, at {property.hotel.name}")
    })

    summary_view.verdict(property, request, appraisal)
    match appraisal {
      :priced(found) => {
        section(
          "Expected ordinary bookings, without and with the group",
          calendar(property, request.block, found.displaced),
        )
        if not found.displaced.is_empty() {
          section("Stays that change", stay_rows(found.displaced))
        }
      }
      :no_room(_) => section("Rooms on each night", free_rows(property, request.block))
      :passed => section("Rooms on each night", group_rows(request.block))
    }
  })
}

// The first row has the headings.
fn section(title: Str, rows: [List<Text>]) {
  ui.separator()
  ui.label(title, style: styles.strong)
  alignments: List<unicode.Align> =
    List.filled_by(rows[0].size, column => if column == 0 { :left } else { :right })
  for index, line in unicode.format_table(rows, alignments).lines() {
    ui.label(line, style: if index == 0 { styles.muted } else { styles.plain })
  }
}

const room_headings: List<Text> = ["Night", "Capacity", "Booked", "Held", "Free"]

fn room_cells(property: Property, night: Day) -> List<Text> {
  hotel = property.hotel
  [
    dates.short(night),
    "{hotel.capacity}",
    "{hotel.booked_on(night)}",
    "{hotel.held_on(night)}",
    "{hotel.free_on(night)}",
  ]
}

fn free_rows(property: Property, block: Block) -> List<List<Text>> {
  var rows: List<List<Text>> = [room_headings + ["Group"]]
  for night in block.span.arrival..block.span.departure() {
    rows.push(room_cells(property, night) + ["{block.rooms_on(night)}"])
  }

  rows
}

// Stays that have left aren't loaded, so the hotel has no true figures for nights that are past.
fn group_rows(block: Block) -> List<List<Text>> {
  var rows: List<List<Text>> = [["Night", "Group"]]
  for night in block.span.arrival..block.span.departure() {
    rows.push([dates.short(night), "{block.rooms_on(night)}"])
  }

  rows
}

// Covers the group's nights, and every night of the stays that change.
fn calendar(property: Property, block: Block, displaced: [Displaced]) -> List<List<Text>> {
  var first = block.span.arrival, end = block.span.departure()
  for stays in displaced {
    first = min(first, stays.span.arrival)
    end = max(end, stays.span.departure())
  }

  var rows: List<List<Text>> = [room_headings + ["Without", "With", "Change", "Group"]]
  for night in first..end {
    without = property.outlook.expected_on(night)
    lost = displaced.filter(stays => stays.span.covers(night)).sum(stays => stays.lost)
    in_group: Text = if block.span.covers(night) { "{block.rooms_on(night)}" } else { "" }
    rows.push(
      room_cells(property, night) + [count(without), count(without - lost), change(-lost), in_group]
    )
  }

  rows
}

fn stay_rows(displaced: [Displaced]) -> List<List<Text>> {
  var rows: List<List<Text>> = [["Arrive", "Leave", "Nights", "Rate", "Margin each", "Stays"]]
  for stays in displaced {
    rows.push([
      dates.short(stays.span.arrival),
      dates.short(stays.span.departure()),
      "{stays.span.nights}",
      dollars(stays.rate),
      dollars(stays.margin),
      change(-stays.lost),
      if stays.lost > 0 { "pushed out" } else { "let in" },
    ])
  }

  rows
}

fn count(rooms: RoomCount) -> Text { rooms.text().without_trailing_zeros() }

fn change(rooms: RoomCount) -> Text {
  if rooms > 0 { "+{count(rooms)}" } else { count(rooms) }
}
