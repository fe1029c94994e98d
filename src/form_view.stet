// The dialogs that the agent types into.
import extra/term_ui as ui
import ./desk { Desk }
import ./forms { BlockFields, InquiryForm }
import ./styles

pub type Reply = typing | submitted | canceled

pub fn inquiry_dialog(current: Desk, edit form: InquiryForm) -> Reply {
  title: Text = if form.slot is some(slot) {
    "Edit #{current.inquiry(slot).number}"
  } else {
    "New inquiry"
  }

  dialog(title, "save", () => {
    has_choice = form.slot is none and current.properties.size > 1
    if field("Group", edit form.group) {
      ui.focus(if has_choice { "Hotel" } else { "Arrival" })
    }

    if has_choice and field("Hotel", edit form.hotel, current.hotel_names().join(" or ")) {
      ui.focus("Arrival")
    }

    block_fields(edit form.block, BlockFields { arrival: "YYYY-MM-DD" }, next: "Budget")
    field("Budget", edit form.budget, "the rate that they hope for, if any")
  })
}

// `fields` returns true when Enter is pressed in the last of them.
fn dialog(title: Str, action: Str, fields: fn() -> Bool) -> Reply {
  var reply = Reply.typing
  ui.dialog("form", title, width: :fixed(64), () => ui.column(padding: (1, 0), () => {
    if fields() { reply = :submitted }
    if ui.is_pressed(:escape, help: "cancel") { reply = :canceled }
    ui.separator()
    ui.label("Press Enter on the last field to {action}.", style: styles.muted)
  }))

  reply
}

fn block_fields(edit typed: BlockFields, placeholders: BlockFields, next: Str) {
  if field("Arrival", edit typed.arrival, placeholders.arrival) { ui.focus("Nights") }
  if field("Nights", edit typed.nights, placeholders.nights) { ui.focus("Rooms") }
  if field("Rooms", edit typed.rooms, placeholders.rooms) { ui.focus(next) }
}

fn field(name: Str, edit typed: Text, placeholder: Str = "") -> Bool {
  var is_entered = false
  ui.row(() => {
    style = if ui.has_focus(name) { styles.strong } else { styles.plain }
    ui.label(name, style: style, width: :fixed(9))
    is_entered = ui.text_input(name, edit typed, placeholder)
  })

  is_entered
}
