// What the screen shows, and what each key does.
import extra/term_ui as ui
import ./app { App, Notice }
import ./dates { Day }
import ./queue_view
import ./styles

pub fn show(edit state: App, today: Day) {
  // This comes before any key is handled, so that none acts on yesterday's offers. The timer only
  // makes the view run again.
  state.advance_to(today)
  _ = ui.every("midnight", 10s)

  ui.row(() => {
    ui.label("Should We Take the Group", style: styles.strong, width: :fill)
    ui.label(dates.with_year(state.desk.today))
  })

  queue_screen(edit state)
  if state.notice is some(notice) { notice_line(notice) }
  if ui.is_pressed(:char('q'), help: "quit") { ui.quit() }
  ui.key_help()
}

fn queue_screen(edit state: App) { queue_view.show(edit state) }

fn notice_line(notice: Notice) {
  match notice {
    :news(text) => ui.label(text, style: styles.pending)
    :warning(text) => ui.text(text, style: styles.bad)
  }
}
