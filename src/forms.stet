// What the agent has typed into a form, and what it means.
import unicode
import ./block { Block, NightRooms, Nights, Span, max_nights, max_rooms }
import ./dates { Day }
import ./desk { Desk, Slot }
import ./inquiry { Offer, Request }
import ./money { Rate }
import ./problem { Problem }
import ./property { Appraisal }

const usual_days_to_answer = 7
const max_typed_list = 31

pub data BlockFields { arrival: Text = "", nights: Text = "", rooms: Text = "" }

pub fn BlockFields.of(block: Block) -> BlockFields {
  BlockFields {
    arrival: "{dates.to_date(block.span.arrival)}",
    nights: "{block.span.nights}",
    rooms: "{block.allotment}",
  }
}

fn BlockFields.parse(self, longest_list: Int = max_typed_list) -> Block {
  arrival = parse_day("arrival", @arrival)
  nights: Nights = parse_count("nights", @nights, max_nights)
  counts = parse_rooms(@rooms, longest_list)
  span = Span.starting(arrival, nights) else fail Problem("the stay ends after the year 9999")
  if counts is [rooms] { return Block { span, allotment: :same(rooms) } }
  if counts.size != nights {
    fail Problem(
      "the list of rooms has {counts.size} numbers for {nights.with_noun("night", "nights")}"
    )
  }

  Block.listing(span, counts) else fail Problem("the first and last nights need at least 1 room")
}

// `slot` is the inquiry that's being corrected, or none for a new one.
pub data InquiryForm {
  slot: Slot? = none,
  group: Text = "",
  hotel: Text = "",
  block: BlockFields = BlockFields {},
  budget: Text = "",
}

pub fn InquiryForm.of(current: Desk, slot: Slot) -> InquiryForm {
  request = current.inquiry(slot).request
  budget: Text = if request.budget is some(rate) { rate.text() } else { "" }
  InquiryForm { slot, group: request.group, block: BlockFields.of(request.block), budget }
}

pub fn InquiryForm.request(self, today: Day) -> Request {
  group = unicode.trim(@group)
  if group.is_empty() { fail Problem("the group needs a name") }
  wanted = @block.parse()
  if wanted.span.arrival < today { fail Problem("the arrival date has passed") }
  budget: Rate? = if @budget.is_blank() { none } else { parse_rate("budget", @budget) }
  Request { group, block: wanted, budget }
}

// The start of a hotel's name will do, if no other starts that way.
pub fn InquiryForm.hotel_index(self, names: [Text]) -> Size {
  typed = unicode.name_key(@hotel)
  keys = names.map(name => unicode.name_key(name))
  if keys.find(typed) is some(index) { return index }
  if keys.count(key => key.starts_with(typed)) > 1 { fail Problem("type more of the hotel's name") }
  keys.find_where(key => key.starts_with(typed)) else fail Problem("there's no such hotel")
}

// A quote is for just what was asked, and a counteroffer can change that. A field that's left blank
// takes its proposed value.
pub data OfferForm {
  slot: Slot,
  is_counter: Bool,
  proposed: Block,
  block: BlockFields = BlockFields {},
  rate: Text = "",
  expires: Text = "",
}

pub fn OfferForm.chosen_block(self) -> Block {
  // What fits a long stay can be a longer list than she may type.
  longest_list = if @block.rooms.is_blank() { max_nights } else { max_typed_list }
  usual = BlockFields.of(@proposed)
  BlockFields {
    arrival: if @block.arrival.is_blank() { usual.arrival } else { @block.arrival },
    nights: if @block.nights.is_blank() { usual.nights } else { @block.nights },
    rooms: if @block.rooms.is_blank() { usual.rooms } else { @block.rooms },
  }.parse(longest_list)
}

// With no budget to go by there's none, since a quiet night's break-even would give the rooms away.
pub fn OfferForm.proposed_rate(self, current: Desk, appraisal: Appraisal) -> Rate? {
  budget = try current.inquiry(@slot).request.budget
  :priced(found) = appraisal else return budget
  Rate.of(max(found.break_even, budget))
}

pub fn proposed_expiry(from: Day, block: Block) -> Day {
  min(from + usual_days_to_answer, block.span.arrival)
}

// `appraise` prices the chosen rooms, which is needed only if the rate is left blank.
pub fn OfferForm.chosen_rate(self, current: Desk, appraise: fn() -> Appraisal) -> Rate {
  if not @rate.is_blank() { return parse_rate("rate", @rate) }
  @proposed_rate(current, appraise()) else fail Problem("the offer needs a rate")
}

pub fn OfferForm.offer(self, current: Desk) -> Offer {
  block = @chosen_block()
  expires = if @expires.is_blank() {
    proposed_expiry(current.today, block)
  } else {
    parse_day("expiration", @expires)
  }

  rate = @chosen_rate(current, () => current.property(@slot).recall_or_appraise(block))
  Offer { block, rate, held_since: current.today, expires }
}

// More time for a live or an expired offer. If it's left blank, it takes the proposed day.
pub data ExtensionForm { slot: Slot, expires: Text = "" }

pub fn ExtensionForm.offer(self, current: Desk) -> Offer {
  current.inquiry(@slot).status.offer() else panic("this form opens only on an offer")
}

pub fn ExtensionForm.proposed_day(self, current: Desk) -> Day {
  offer = @offer(current)
  has_expired = current.inquiry(@slot).status is :expired(_)
  proposed_expiry(if has_expired { current.today } else { offer.expires }, offer.block)
}

pub fn ExtensionForm.chosen_day(self, current: Desk) -> Day {
  if @expires.is_blank() { @proposed_day(current) } else { parse_day("expiration", @expires) }
}

fn parse_day(field: Str, typed: Str) -> Day {
  dates.parse(typed.trim()) else fail Problem("the {field} must be a date, as YYYY-MM-DD")
}

fn parse_count(field: Str, typed: Str, most: Int) -> Int {
  if typed.trim().to_int() is some(count) and 1 <= count <= most { return count }
  fail Problem("the {field} must be a whole number from 1 to {most.with_commas()}")
}

// One number for all the nights, or one for each, as in 15/40/5.
fn parse_rooms(typed: Str, longest_list: Int) -> List<NightRooms> {
  if not typed.has('/') { return [parse_count("rooms", typed, max_rooms)] }
  parts = typed.split('/').list()
  if parts.size > longest_list {
    fail Problem("a list of rooms can have at most {longest_list} numbers")
  }

  parts.map(part => {
    if part.trim().to_int() is some(count) and 0 <= count <= max_rooms { return count }
    fail Problem("each night's rooms must be a whole number from 0 to {max_rooms.with_commas()}")
  })
}

fn parse_rate(field: Str, typed: Str) -> Rate {
  money.parse_rate(typed.trim())
    else fail Problem("the {field} must be an amount such as 189.50, up to a million")
}
