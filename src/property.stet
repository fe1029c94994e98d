// A hotel on one day, with a price for each waiting inquiry. It can't be edited, so the only way to
// hold or release rooms is to make a new one, which prices them all again.
import ./block { Block }
import ./calendar
import ./dates { Day }
import ./hotel { Hotel, Shortage }
import ./money { Money }
import ./outlook { Forecast, Outlook }
import ./price { Price }

pub type Appraisal = priced(Price) | no_room(Shortage) | passed

pub type Property {
  pub readonly hotel: Hotel,
  pub readonly forecast: Frozen<Forecast>,
  pub readonly today: Day,
  pub readonly outlook: Outlook,
  // One for each of the hotel's inquiries, which is none unless it's waiting.
  pub readonly appraisals: List<Appraisal?>,
  // For each long group that's waiting, or for what fits it, so that no key has to wait for one.
  long_prices: List<Price>,
}
  claim @outlook.is_for(@hotel, @forecast.value, @today)
  // No waiting inquiry has a price that's out of date.
  claim identical(@outlook, Outlook.new(@hotel, @forecast.value, @today))
  claim @appraisals.size == @hotel.inquiries.size and every index, each in @hotel.inquiries {
    if each.status is :waiting {
      @appraisals[index]
        == some(appraise(@hotel, @forecast.value, @outlook, @today, each.request.block))
    }
  }
  claim every kept in @long_prices {
    appraise(@hotel, @forecast.value, @outlook, @today, kept.block) == :priced(kept)
  }

pub fn Property.new(take hotel: Hotel, take forecast: Frozen<Forecast>, today: Day) -> Property {
  expected = Outlook.new(hotel, forecast.value, today)
  appraisals: List<Appraisal?> = hotel.inquiries.map(each => {
    if each.status is :waiting {
      some(appraise(hotel, forecast.value, expected, today, each.request.block))
    } else {
      none
    }
  })

  var long_prices = List<Price>()
  for index, each in hotel.inquiries {
    if not each.request.block.span.is_long() { continue }
    if appraisals[index] is some(:priced(found)) { long_prices.push(found) }
    if appraisals[index] is some(:no_room(_))
        and hotel.cut_to_fit(each.request.block) is some(cut)
        and appraise(hotel, forecast.value, expected, today, cut) is :priced(found) {
      long_prices.push(found)
    }
  }

  Property { hotel: hotel, forecast, today, outlook: expected, appraisals, long_prices }
}

pub fn Property.appraise(self, block: Block) -> Appraisal {
  // The kept prices come from this same call, so the claims below hold for them too.
  claim result == appraise(@hotel, @forecast.value, @outlook, @today, block)
  claim if result is :priced(found) {
    found.room_cost == @forecast.room_cost and found.displaced == @outlook.displaced_by(block)
  }

  claim (result is :passed) == (block.span.arrival < @today)
  claim (result is :priced(_)) == (block.span.arrival >= @today and @hotel.has_room(block))

  // At the break-even rate the hotel is no worse off with the group, and at a cent less it is.
  claim if result is :priced(found) {
    found.block == block
      and @is_best(none, @outlook.without_group)
      and @is_best(block, @outlook.with_group(block))
      and @is_break_even(
        found.break_even,
        block,
        @outlook.without_group,
        @outlook.with_group(block),
      )
  }

  appraise(@hotel, @forecast.value, @outlook, @today, block)
}

// The same, but at once for a long group whose price is kept.
pub fn Property.recall_or_appraise(self, block: Block) -> Appraisal {
  claim result == appraise(@hotel, @forecast.value, @outlook, @today, block)

  if @long_prices.first_where(kept => kept.block == block) is some(kept) { return :priced(kept) }
  @appraise(block)
}

// For a group that has no room, the price of the most that it could have on its own dates.
pub fn Property.what_fits(self, asked: Block) -> Price? {
  claim (result is not none)
    == (asked.span.arrival >= @today
      and not @hotel.has_room(asked)
      and not @hotel.has_full_night(asked))
  claim if result is some(found) {
    @hotel.is_most_that_fits(found.block, asked)
      and appraise(@hotel, @forecast.value, @outlook, @today, found.block) == :priced(found)
  }

  if asked.span.arrival < @today or @hotel.shortage(asked) is none { return none }
  cut = try @hotel.cut_to_fit(asked)
  if @recall_or_appraise(cut) is :priced(found) { found } else { none }
}

spec fn Property.is_best(self, block: Block?, taken: [Int]) -> Bool {
  calendar.is_best(@outlook.demand, @forecast.room_cost, @hotel, block, taken)
}

spec fn Property.is_break_even(
  self,
  rate: Money,
  block: Block,
  without: [Int],
  beside: [Int],
) -> Bool {
  alone = calendar.earned(@outlook.demand, without, @forecast.room_cost)
  others = calendar.earned(@outlook.demand, beside, @forecast.room_cost)
  room_nights = block.room_nights()
  margin = rate.units - @forecast.room_cost.units
  others + 100 * room_nights * (margin - 1) < alone <= others + 100 * room_nights * margin
}

fn appraise(
  hotel: Hotel,
  forecast: Forecast,
  expected: Outlook,
  today: Day,
  block: Block,
) -> Appraisal {
  proved require expected.is_for(hotel, forecast, today)

  if block.span.arrival < today { return :passed }
  if hotel.shortage(block) is some(shortage) { return :no_room(shortage) }
  :priced(Price.new(block, forecast.room_cost, expected.displaced_by(block)))
}
