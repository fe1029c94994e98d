// The dialogs that the agent answers.
import extra/term_ui as ui
import ./app { App }
import ./block { Block }
import ./dates
import ./desk { Desk }
import ./forms { BlockFields, ExtensionForm, InquiryForm, OfferForm }
import ./money { Rate, dollars }
import ./property { Appraisal, Property }
import ./styles
import ./summary_view

const dialog_width = 64
const name_width = 9
const proposal_hint = "Type over a value, or keep it with Enter."

// What's left inside a dialog's border and padding.
pub const text_width = dialog_width - 6

pub type Reply = undecided | submitted | canceled

pub fn inquiry_dialog(current: Desk, edit form: InquiryForm) -> Reply {
  title: Text = if form.slot is some(slot) {
    "Edit #{current.inquiry(slot).number}"
  } else {
    "New inquiry"
  }

  dialog(title, "Enter on the last field saves.", () => {
    has_choice = form.slot is none and current.properties.size > 1
    if field("Group", edit form.group) {
      ui.focus(if has_choice { "Hotel" } else { "Arrival" })
    }

    if has_choice and field("Hotel", edit form.hotel, current.hotel_names().join(" or ")) {
      ui.focus("Arrival")
    }

    block_fields(edit form.block, none, next: "Budget")
    field("Budget", edit form.budget, "the rate that they hope for, if any")
  })
}

pub fn offer_dialog(edit state: App, edit form: OfferForm) -> Reply {
  kind = if form.is_counter { "Counteroffer" } else { "Quote" }
  block: Block? = form.chosen_block() catch _ { none }  // It may be half typed.
  priced = block.map(chosen => (chosen, state.recall_or_appraise(form.slot, chosen)))
  current = state.desk
  var usual_rate = "", usual_expiry = ""
  if priced is some((chosen, appraisal)) {
    if form.proposed_rate(current, appraisal) is some(rate) { usual_rate = rate.text() }
    usual_expiry = "{dates.to_date(forms.proposed_expiry(current.today, chosen))}"
  }

  dialog("{kind} for {current.inquiry(form.slot).request.group}", proposal_hint, () => {
    if form.is_counter { block_fields(edit form.block, form.proposed, next: "Rate") }

    if field("Rate", edit form.rate, usual_rate) { ui.focus("Expires") }
    is_done = field("Expires", edit form.expires, usual_expiry)
    ui.separator()
    ui.column(height: :fixed(4), () => {
      if priced is some((chosen, appraisal)) { preview(current, form, chosen, appraisal) }
    })

    is_done
  })
}

fn preview(current: Desk, form: OfferForm, block: Block, appraisal: Appraisal) {
  summary_view.rooms_label("{block}", block)
  rate: Rate? = form.chosen_rate(current, () => appraisal) catch _ { none }
  break_even_and_gain(current.property(form.slot), block, appraisal, rate)
}

pub fn extension_dialog(edit state: App, edit form: ExtensionForm) -> Reply {
  holder = copy state.desk.inquiry(form.slot)
  offer = form.offer(state.desk)
  dialog("More time for {holder.request.group}", proposal_hint, () => {
    is_done = field("Expires", edit form.expires, "{dates.to_date(form.proposed_day(state.desk))}")
    ui.separator()
    summary_view.rooms_label("{offer.block}", offer.block)
    ui.label("Offered at {dollars(offer.rate)} until {dates.with_year(offer.expires)}")
    if holder.status is :expired(_) {
      appraisal = state.recall_or_appraise(form.slot, offer.block)
      break_even_and_gain(state.desk.property(form.slot), offer.block, appraisal, offer.rate)
    }

    is_done
  })
}

fn break_even_and_gain(property: Property, block: Block, appraisal: Appraisal, chosen_rate: Rate?) {
  summary_view.headline(appraisal)
  :priced(found) = appraisal else return
  if not property.forecast.covers(block.span) { summary_view.forecast_warning() }
  rate = chosen_rate else return ui.label("Type a rate.")
  summary_view.gain_line("A rate of {dollars(rate)}", found.gain(rate))
}

pub fn question(title: Str, details: Str, yes: Str, no: Str) -> Reply {
  var reply = Reply.undecided
  ui.dialog(
    "question",
    title,
    width: :fixed(dialog_width),
    () => ui.column(gap: 1, padding: (1, 0), () => {
      ui.text(details)
      if ui.is_pressed(:char('y'), help: yes) { reply = :submitted }
      if ui.is_pressed(:char('n'), help: no) or ui.is_pressed(:escape) { reply = :canceled }
      ui.key_help()
    }),
  )

  reply
}

// `fields` returns true when Enter is pressed in the last of them.
fn dialog(title: Str, hint: Str, fields: fn() -> Bool) -> Reply {
  var reply = Reply.undecided
  ui.dialog("form", title, width: :fixed(dialog_width), () => ui.column(padding: (1, 0), () => {
    if fields() { reply = :submitted }
    if ui.is_pressed(:escape, help: "cancel") { reply = :canceled }
    ui.separator()
    ui.label(hint, style: styles.muted)
  }))

  reply
}

fn block_fields(edit typed: BlockFields, proposed: Block?, next: Str) {
  placeholders = proposed.map(usual => BlockFields.of(usual))
    else BlockFields { arrival: "YYYY-MM-DD" }
  if field("Arrival", edit typed.arrival, placeholders.arrival) { ui.focus("Nights") }
  if field("Nights", edit typed.nights, placeholders.nights) { ui.focus("Rooms") }
  ui.with_size(height: :fixed(1), (columns, _) => ui.row(() => {
    width = columns - name_width
    placeholder = proposed?.allotment.cut_in(placeholders.rooms, width) else ""
    if field("Rooms", edit typed.rooms, placeholder) { ui.focus(next) }

    // An input scrolls while it has the focus, and otherwise gives no sign that there's more.
    if typed.rooms.char_count() > width and not ui.has_focus("Rooms") { ui.label("…") }
  }))
}

fn field(name: Str, edit typed: Text, placeholder: Str = "") -> Bool {
  var is_entered = false
  ui.row(() => {
    style = if ui.has_focus(name) { styles.strong } else { styles.plain }
    ui.label(name, style: style, width: :fixed(name_width))
    is_entered = ui.text_input(name, edit typed, placeholder)
  })

  is_entered
}
