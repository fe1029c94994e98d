// The table of inquiries.
import extra/term_ui as ui
import extra/tui { Style }
import ./app { App }
import ./block { Block }
import ./dates
import ./desk { Slot }
import ./inquiry { Status }
import ./money { dollars }
import ./styles

const size_title = "Rms×Nts"

pub fn show(edit state: App) {
  columns = [
    ui.TableColumn { title: "#", width: :fixed(5), align: :right },
    ui.TableColumn { title: "Group", width: :weighted(2) },
    ui.TableColumn { title: "Hotel", width: :weighted(1) },
    ui.TableColumn { title: "Arrives", width: :fixed(10) },
    ui.TableColumn { title: size_title, width: :fixed(size_width(state)), align: :right },
    ui.TableColumn { title: "Break-even", width: :fixed(11), align: :right },
    ui.TableColumn { title: "Status", width: :fixed(14) },
  ]

  row = ui.table_list("queue", columns, state.queue.size, state.row, (index, column) => {
    (text, style) = cell(state, state.queue[index], column)
    ui.label(text, style: style, align: columns[column].align)
  })

  state.select(row)
}

fn cell(state: App, slot: Slot, column: Size) -> (Text, Style) {
  shown = state.desk.inquiry(slot)
  block = shown.block()
  match column {
    0 => ("{shown.number}", styles.plain)
    1 => (shown.request.group, styles.plain)
    2 => (state.desk.property(slot).hotel.name, styles.plain)
    3 => (dates.short(block.span.arrival), styles.plain)
    4 => (size_cell(block), styles.plain)
    5 => break_even_cell(state, slot)
    else => status_cell(shown.status)
  }
}

// A list's "≤" takes a column, which mustn't cost it its nights.
fn size_width(state: App) -> Size {
  var width = size_title.char_count()
  for slot in state.queue {
    block = state.desk.inquiry(slot).block()
    if block.allotment is :by_night(_) { width = max(width, size_cell(block).char_count()) }
  }

  width
}

fn size_cell(block: Block) -> Text {
  match block.allotment {
    :same(rooms) => "{rooms}×{block.span.nights}"
    :by_night(counts) => "≤{counts.max() else panic("a list isn't empty")}×{block.span.nights}"
  }
}

fn break_even_cell(state: App, slot: Slot) -> (Text, Style) {
  appraisal = state.desk.kept_appraisal(slot) else return ("", styles.plain)
  match appraisal {
    :no_room(_) => ("no room", styles.bad)
    :passed => ("too late", styles.muted)
    :priced(price) => {
      before = state.earlier_rates.get(state.desk.inquiry(slot).number) else price.break_even
      arrow = if price.break_even > before {
        "↑ "
      } else if price.break_even < before {
        "↓ "
      } else {
        ""
      }

      span = state.desk.inquiry(slot).request.block.span
      doubt = if state.desk.property(slot).forecast.covers(span) { "" } else { "?" }
      ("{arrow}{dollars(price.break_even)}{doubt}", styles.strong)
    }
  }
}

fn status_cell(status: Status) -> (Text, Style) {
  match status {
    :waiting => ("waiting", styles.plain)
    :offered(offer) => ("held to {dates.day_and_month(offer.expires)}", styles.pending)
    :confirmed(_) => ("confirmed", styles.good)
    :expired(_) => ("expired", styles.muted)
    :declined => ("declined", styles.muted)
    :departed(_) => ("departed", styles.muted)
  }
}
