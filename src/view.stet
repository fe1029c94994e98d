// What the screen shows, and what each key does.
import extra/term_ui as ui
import ./app { App, Notice }
import ./dates { Day }
import ./desk { Opening, Slot }
import ./form_view
import ./forms { ExtensionForm, InquiryForm, OfferForm }
import ./nights_view
import ./queue_view
import ./styles
import ./summary_view

// `idle_time` is how long the program has spent waiting for keys.
pub fn show(edit state: App, today: Day, idle_time: Duration) {
  // This comes before any key is handled, so that none acts on yesterday's offers. The timer only
  // makes the view run again.
  state.advance_to(today, idle_time)
  _ = ui.every("midnight", 10s)

  ui.row(() => {
    ui.label("Should We Take the Group", style: styles.strong, width: :fill)
    if state.home.is_looking { ui.label("looking only  ", style: styles.pending) }
    ui.label(dates.with_year(state.desk.today))
  })

  match state.mode {
    :queue => queue_screen(edit state)
    :nights => nights_screen(edit state)
    :entering(form) => inquiry_screen(edit state, form)
    :offering(form) => offer_screen(edit state, form)
    :extending(form) => extension_screen(edit state, form)
    :reading(letter) => letter_screen(edit state, letter.text)
    :accepting(slot) => accept_screen(edit state, slot)
    :releasing(slot) => release_screen(edit state, slot)
    :bumping(opening, is_starting) => bump_screen(edit state, opening, is_starting)
  }

  if ui.is_pressed(:char('q'), help: "quit") { ui.quit() }
  footer(state.notice)

  // A form or a question may cover the footer, so one with a warning is drawn again on top.
  if state.notice is some(:warning(_)) {
    ui.overlay(:bottom_left, width: :fill, () => footer(state.notice))
  }
}

fn queue_and_summary(edit state: App) {
  if state.queue.is_empty() {
    ui.text("There are no inquiries yet. Press n to enter one.")
    return ui.spacer()
  }

  queue_view.show(edit state)
  if state.selected() is some(slot) { summary_view.show(state, slot) }
}

fn queue_screen(edit state: App) {
  queue_and_summary(edit state)
  if state.selected() is some(slot) {
    match state.desk.inquiry(slot).status {
      :waiting => waiting_keys(edit state, slot)
      :offered(_) => offered_keys(edit state, slot)
      :confirmed(_) => if ui.is_pressed(:char('w'), help: "cancel the group") {
        state.mode = :releasing(slot)
      }
      :expired(_) | :declined => if ui.is_pressed(:char('w'), help: "back to waiting") {
        state.attempt(current => current.reopen(slot))
      }
      :departed(_) => {}
    }

    can_extend = state.desk.inquiry(slot).status is :offered(_) | :expired(_)
    if can_extend and ui.is_pressed(:char('x'), help: "extend") {
      state.mode = :extending(ExtensionForm { slot })
    }
  }

  if ui.is_pressed(:char('n'), help: "new") { state.mode = :entering(InquiryForm {}) }
  if ui.is_pressed(:char('r'), help: "reload") { state.attempt(current => current.reload()) }
}

fn waiting_keys(edit state: App, slot: Slot) {
  if ui.is_pressed(:enter, help: "nights") { state.mode = :nights }

  quote = OfferForm { slot, is_counter: false, proposed: state.desk.inquiry(slot).request.block }
  counter = OfferForm { ..quote, is_counter: true }
  if ui.is_pressed(:char('o'), help: "quote") { state.mode = :offering(quote) }
  if ui.is_pressed(:char('c'), help: "counter") { state.mode = :offering(counter) }
  if state.what_fits is some(found) and ui.is_pressed(:char('f'), help: "propose what fits") {
    state.mode = :offering(OfferForm { ..counter, proposed: found.block })
  }

  for index, suggestion in state.better_dates {
    if ui.is_pressed(:char(Char('1' + u8(index)))) {
      state.mode = :offering(OfferForm { ..counter, proposed: suggestion.block })
    }
  }

  if ui.is_pressed(:char('d'), help: "decline") { state.attempt(current => current.decline(slot)) }
  if ui.is_pressed(:char('e'), help: "edit") {
    state.mode = :entering(InquiryForm.of(state.desk, slot))
  }
}

fn offered_keys(edit state: App, slot: Slot) {
  if ui.is_pressed(:char('a'), help: "accept") { state.mode = :accepting(slot) }
  if ui.is_pressed(:char('w'), help: "withdraw") { state.mode = :releasing(slot) }
  if ui.is_pressed(:char('l'), help: "letter") {
    state.attempt(current => current.open_letter(slot))
  }
}

fn nights_screen(edit state: App) {
  if state.selected() is some(slot) { nights_view.show(state.desk, slot) }
  back_keys(edit state)
}

fn inquiry_screen(edit state: App, take form: InquiryForm) {
  queue_and_summary(edit state)
  match form_view.inquiry_dialog(state.desk, edit form) {
    :undecided => state.mode = :entering(form)
    :submitted => state.attempt(current => current.submit_inquiry(form))
    :canceled => state.go_back()
  }
}

fn offer_screen(edit state: App, take form: OfferForm) {
  queue_and_summary(edit state)
  match form_view.offer_dialog(edit state, edit form) {
    :undecided => state.mode = :offering(form)
    :submitted => state.attempt(current => current.submit_offer(form))
    :canceled => state.go_back()
  }
}

fn extension_screen(edit state: App, take form: ExtensionForm) {
  queue_and_summary(edit state)
  match form_view.extension_dialog(edit state, edit form) {
    :undecided => state.mode = :extending(form)
    :submitted => state.attempt(current => current.submit_extension(form))
    :canceled => state.go_back()
  }
}

fn accept_screen(edit state: App, slot: Slot) {
  queue_and_summary(edit state)
  match form_view.question("Has the group accepted?", terms(state, slot), "confirm", "not yet") {
    :undecided => {}
    :submitted => state.attempt(current => current.accept(slot))
    :canceled => state.go_back()
  }
}

fn release_screen(edit state: App, slot: Slot) {
  queue_and_summary(edit state)
  match form_view.question("Release these rooms?", terms(state, slot), "release", "keep") {
    :undecided => {}
    :submitted => state.attempt(current => current.reopen(slot))
    :canceled => state.go_back()
  }
}

fn terms(state: App, slot: Slot) -> Text {
  holder = state.desk.inquiry(slot)
  held = holder.block()
  "{holder.request.group}: {held.allotment.cut_in(held.text(), form_view.text_width)}"
}

fn bump_screen(edit state: App, opening: Opening, is_starting: Bool) {
  var details = "They'll wait again if you release their rooms, and you'll need to tell them.\n"
  for each in opening.bumped {
    holder = each.inquiry
    kind = if holder.status is :confirmed(_) { "is confirmed for" } else { "was offered" }
    rooms = holder.status.rooms_on(each.shortage.night)
    details += "\n#{holder.number} {holder.request.group} {kind} {rooms}, "
    details += "but {each.shortage}."
  }

  ui.spacer()
  title = "The spreadsheets leave no room for these groups"
  match form_view.question(
    title,
    details,
    "release",
    if is_starting { "quit" } else { "don't load" },
  ) {
    :undecided => {}
    :submitted => state.attempt(current => current.release_bumped(opening))
    :canceled => if is_starting { ui.quit() } else { state.go_back() }
  }
}

fn letter_screen(edit state: App, text: Str) {
  ui.separator()
  ui.scroll("letter", () => ui.text(text.trim_end()))
  back_keys(edit state)
}

fn back_keys(edit state: App) {
  if ui.is_pressed(:escape, help: "back") or ui.is_pressed(:enter) { state.go_back() }
}

fn footer(notice: Notice?) {
  match notice {
    some(:news(text)) => ui.label(text, style: styles.pending)
    some(:warning(text)) => ui.text(text, style: styles.bad)
    none => {}
  }

  ui.key_help()
}
