// The panel below the queue, which has what the agent needs to answer the selected inquiry.
import extra/term_ui as ui
import extra/tui { Style }
import ./app { App }
import ./block { Block }
import ./dates
import ./desk { Slot }
import ./inquiry { Inquiry, Request }
import ./money { Money, dollars }
import ./nearby { Suggestion }
import ./price { Price }
import ./property { Appraisal, Property }
import ./styles

pub fn show(state: App, slot: Slot) {
  shown = state.desk.inquiry(slot)
  title = "#{shown.number} {shown.request.group}, at {state.desk.property(slot).hotel.name}"
  ui.panel(title, height: :fixed(9), padding: (1, 0), () => {
    rooms_label("Asked for {shown.request.block}", shown.request.block)
    appraisal = state.desk.kept_appraisal(slot) else return outcome(shown)
    ui.row(gap: 2, () => {
      ui.column(width: :fill, () => {
        property = state.desk.property(slot)
        verdict(property, shown.request, appraisal, state.earlier_rates.get(shown.number))
        if state.what_fits is some(found) { what_fits(property, found) }
      })

      ui.column(width: :fixed(30), () => better_dates(shown.request.block, state.better_dates))
    })
  })
}

// A line that gives the group's rooms. A long list is cut, so that what follows it still shows.
pub fn rooms_label(line: Str, block: Block, style: Style = styles.plain) {
  ui.with_size(height: :fixed(1), (columns, _) => {
    ui.label(block.allotment.cut_in(line, columns), style: style)
  })
}

pub fn headline(appraisal: Appraisal, earlier_rate: Money? = none) {
  match appraisal {
    :priced(found) => {
      var line: Text = "Break-even rate {dollars(found.break_even)}"
      if earlier_rate is some(rate) and rate != found.break_even {
        line += " (was {dollars(rate)})"
      }

      ui.label(line, style: styles.strong)
    }
    :no_room(shortage) => ui.text("No room: {shortage}.", style: styles.bad)
    :passed => ui.text("The arrival date has passed.", style: styles.bad)
  }
}

pub fn verdict(
  property: Property,
  request: Request,
  appraisal: Appraisal,
  earlier_rate: Money? = none,
) {
  headline(appraisal, earlier_rate)
  :priced(found) = appraisal else return
  ui.label(displacement(found))
  ui.label("Lost margin {dollars(found.lost_margin)}")
  ui.label("Cost of the group's rooms {dollars(found.own_cost)}")
  if request.budget is some(budget) {
    gain_line("Their {dollars(budget)} budget", found.gain(budget))
  }

  if not property.forecast.covers(request.block.span) { forecast_warning() }
}

fn what_fits(property: Property, found: Price) {
  doubt = if property.forecast.covers(found.block.span) { "" } else { "?" }
  rooms_label(
    "What fits: {found.block.allotment} at {dollars(found.break_even)}{doubt}",
    found.block,
  )
}

pub fn forecast_warning() {
  ui.label("The forecast doesn't cover all these nights", style: styles.pending)
}

fn displacement(found: Price) -> Text {
  if found.displaced.is_empty() { return "Pushes out no stays" }
  lost = found.displaced.sum(stays => max(stays.lost, 0))
  gained = found.displaced.sum(stays => max(-stays.lost, 0))
  var line: Text = "Stays pushed out: {lost.text().without_trailing_zeros()}"
  if gained > 0 { line += ", let in: {gained.text().without_trailing_zeros()}" }
  line
}

pub fn gain_line(subject: Str, gain: Money) {
  if gain < 0 {
    ui.label("{subject} loses {dollars(-gain)}", style: styles.bad)
  } else {
    ui.label("{subject} gains {dollars(gain)}", style: styles.good)
  }
}

fn better_dates(asked: Block, suggestions: [Suggestion]) {
  if asked.span.is_long() {
    return ui.text(
      "Better dates aren't sought for over {block.max_short_stay} nights.",
      style: styles.muted,
    )
  }

  ui.label("Better dates (press 1-5)", style: styles.strong)
  if suggestions.is_empty() {
    ui.label("None within {nearby.reach_in_days} days", style: styles.muted)
  }

  for index, each in suggestions {
    shift = "{if each.shift > 0 { "+" } else { "" }}{each.shift}d"
    doubt = if each.is_forecast { "" } else { "?" }
    date = dates.short(each.block.span.arrival)
    ui.label(
      "{index + 1} {date.pad_end(10)} {shift.pad_start(4)} {dollars(each.break_even).pad_start(10)}{doubt}"
    )
  }
}

fn outcome(answered: Inquiry) {
  offer = answered.status.offer() else return ui.label("Declined.")
  rooms_label("Offered {offer.block} at {dollars(offer.rate)}", offer.block, styles.strong)
  last_day = dates.with_year(offer.expires)
  match answered.status {
    :offered(_) =>
      ui.label("The rooms are held until the end of {last_day}.", style: styles.pending)
    :confirmed(_) => ui.label("The group has accepted.", style: styles.good)
    :expired(_) => ui.label("The offer expired after {last_day}, and its rooms were released.")
    :departed(_) => ui.label("The group has come and gone.")
    :waiting | :declined => {}
  }
}
