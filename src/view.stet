// What the screen shows, and what each key does.
import extra/term_ui as ui
import ./app { App, Notice }
import ./dates { Day }
import ./desk { Slot }
import ./form_view
import ./forms { InquiryForm }
import ./nights_view
import ./queue_view
import ./styles
import ./summary_view

pub fn show(edit state: App, today: Day) {
  // This comes before any key is handled, so that none acts on yesterday's offers. The timer only
  // makes the view run again.
  state.advance_to(today)
  _ = ui.every("midnight", 10s)

  ui.row(() => {
    ui.label("Should We Take the Group", style: styles.strong, width: :fill)
    ui.label(dates.with_year(state.desk.today))
  })

  match state.mode {
    :queue => queue_screen(edit state)
    :nights => nights_screen(edit state)
    :entering(form) => inquiry_screen(edit state, form)
  }

  if state.notice is some(notice) { notice_line(notice) }
  if ui.is_pressed(:char('q'), help: "quit") { ui.quit() }
  ui.key_help()
}

fn queue_and_summary(edit state: App) {
  if state.queue.is_empty() {
    ui.text("There are no inquiries yet. Press n to enter one.")
    return ui.spacer()
  }

  queue_view.show(edit state)
  if state.selected() is some(slot) { summary_view.show(state, slot) }
}

fn queue_screen(edit state: App) {
  queue_and_summary(edit state)
  if state.selected() is some(slot) {
    if state.desk.inquiry(slot).status is :waiting { waiting_keys(edit state, slot) }
  }

  if ui.is_pressed(:char('n'), help: "new") { state.mode = :entering(InquiryForm {}) }
}

fn waiting_keys(edit state: App, slot: Slot) {
  if ui.is_pressed(:enter, help: "nights") { state.mode = :nights }
  if ui.is_pressed(:char('e'), help: "edit") {
    state.mode = :entering(InquiryForm.of(state.desk, slot))
  }
}

fn nights_screen(edit state: App) {
  if state.selected() is some(slot) { nights_view.show(state.desk, slot) }
  back_keys(edit state)
}

fn inquiry_screen(edit state: App, take form: InquiryForm) {
  queue_and_summary(edit state)
  match form_view.inquiry_dialog(state.desk, edit form) {
    :typing => state.mode = :entering(form)
    :submitted => state.attempt(current => current.submit_inquiry(form))
    :canceled => state.go_back()
  }
}

fn back_keys(edit state: App) {
  if ui.is_pressed(:escape, help: "back") or ui.is_pressed(:enter) { state.go_back() }
}

fn notice_line(notice: Notice) {
  match notice {
    :news(text) => ui.label(text, style: styles.pending)
    :warning(text) => ui.text(text, style: styles.bad)
  }
}
