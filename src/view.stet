// What the screen shows, and what each key does.
import extra/term_ui as ui
import ./app { App, Notice }
import ./dates { Day }
import ./nights_view
import ./queue_view
import ./styles
import ./summary_view

pub fn show(edit state: App, today: Day) {
  // This comes before any key is handled, so that none acts on yesterday's offers. The timer only
  // makes the view run again.
  state.advance_to(today)
  _ = ui.every("midnight", 10s)

  ui.row(() => {
    ui.label("Should We Take the Group", style: styles.strong, width: :fill)
    ui.label(dates.with_year(state.desk.today))
  })

  match state.mode {
    :queue => queue_screen(edit state)
    :nights => nights_screen(edit state)
  }

  if state.notice is some(notice) { notice_line(notice) }
  if ui.is_pressed(:char('q'), help: "quit") { ui.quit() }
  ui.key_help()
}

fn queue_screen(edit state: App) {
  queue_view.show(edit state)
  slot = state.selected() else return
  summary_view.show(state, slot)
  if state.desk.inquiry(slot).status is :waiting { waiting_keys(edit state) }
}

fn waiting_keys(edit state: App) {
  if ui.is_pressed(:enter, help: "nights") { state.mode = :nights }
}

fn nights_screen(edit state: App) {
  if state.selected() is some(slot) { nights_view.show(state.desk, slot) }
  back_keys(edit state)
}

fn back_keys(edit state: App) {
  if ui.is_pressed(:escape, help: "back") or ui.is_pressed(:enter) { state.mode = :queue }
}

fn notice_line(notice: Notice) {
  match notice {
    :news(text) => ui.label(text, style: styles.pending)
    :warning(text) => ui.text(text, style: styles.bad)
  }
}
