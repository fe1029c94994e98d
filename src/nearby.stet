// Other arrival dates on which a group would cost the hotel less.
//
// Pricing every date in full is too slow, so a quick search proposes a few, and each of those is
// then checked against its full price. The search is only tested. The check carries the proof, so
// keep it, even though it drops nothing while the search is right.
import ./block { Block, Span }
import ./dates { Day }
import ./money { Money }
import ./price
import ./property { Appraisal, Property }

pub const reach_in_days = 14
pub const max_suggestions = 5

pub type Shift = Int where -reach_in_days <= it <= reach_in_days

pub data Suggestion { block: Block, shift: Shift, break_even: Money, is_forecast: Bool }

// The cheapest come first, and then the nearest, but dates outside the forecast come last. If the
// group can't have its own dates, any that it can have are better.
pub fn better_dates(property: Property, asked: Block) -> List<Suggestion> {
  claim result.size <= 5 and every each in result { can_move(property, asked, each) }

  // Nobody moves a long group by a few days.
  claim if asked.span.nights > 31 { result.is_empty() }

  // Each has its true price, which is lower than that of the group's own dates.
  claim every each in result {
    property.appraise(each.block) is :priced(there) and there.break_even == each.break_even
  }

  claim if property.appraise(asked) is :priced(here) {
    every each in result { each.break_even < here.break_even }
  }

  if asked.span.is_long() { return [] }
  own = property.appraise(asked)
  proposed_dates(property, asked, own).filter(each => passes_check(property, asked, own, each))
}

fn passes_check(property: Property, asked: Block, own: Appraisal, proposed: Suggestion) -> Bool {
  shifted(asked, proposed.shift) == proposed.block
    and property.appraise(proposed.block) is :priced(there)
    and there.break_even == proposed.break_even
    and is_better(there.break_even, own)
}

// Slides the group along the calendar, so that each date starts from the mix for the one before.
fn proposed_dates(property: Property, asked: Block, own: Appraisal) -> List<Suggestion> {
  claim result.size <= max_suggestions

  fitting = List
    .filled_by(2 * reach_in_days + 1, at => at - reach_in_days)
    .filter_map(shift => shifted(asked, shift))
    .filter(
      moved => moved.span.arrival >= property.today and property.hotel.shortage(moved) is none
    )

  var found = List<Suggestion>()
  for at, loss in property.outlook.losses(fitting) {
    break_even = price.break_even_rate(fitting[at], property.forecast.room_cost, loss)
    if is_better(break_even, own) {
      found.push(Suggestion.new(property, asked, fitting[at], break_even))
    }
  }

  found.sort_by(each => (not each.is_forecast, each.break_even.units, each.shift.abs()))

  // A wedding may move to another Saturday but never to a Tuesday, so keep a place for its weekday.
  if found.find_where(each => each.shift % 7 == 0) is some(rank) and rank >= max_suggestions {
    found.swap(max_suggestions - 1, rank)
  }

  found.first_items(max_suggestions)
}

fn is_better(break_even: Money, own: Appraisal) -> Bool {
  if own is :priced(here) { break_even < here.break_even } else { true }
}

fn Suggestion.new(property: Property, asked: Block, moved: Block, break_even: Money) -> Suggestion {
  shift = moved.span.arrival - asked.span.arrival
  Suggestion { block: moved, shift, break_even, is_forecast: property.forecast.covers(moved.span) }
}

// It's the same group, within two weeks, on nights that are still to come and have room for it.
spec fn can_move(property: Property, asked: Block, suggested: Suggestion) -> Bool {
  moved = suggested.block
  moved.allotment == asked.allotment
    and moved.span.nights == asked.span.nights
    and moved.span.arrival - asked.span.arrival == suggested.shift
    and -14 <= suggested.shift <= 14
    and moved.span.arrival >= property.today
    and property.hotel.has_room(moved)
}

fn shifted(asked: Block, days: Int) -> Block? {
  arrival = try Day.of(asked.span.arrival + days)
  Block { span: try Span.starting(arrival, asked.span.nights), allotment: asked.allotment }
}
