// A hotel on one day, with a price for each waiting inquiry. It can't be edited, so the only way to
// hold or release rooms is to make a new one, which prices them all again.
import ./block { Block }
import ./calendar
import ./dates { Day }
import ./hotel { Hotel, Shortage }
import ./money { Money }
import ./outlook { Forecast, Outlook }
import ./price { Price }

pub type Appraisal = priced(Price) | no_room(Shortage) | passed

pub type Property {
  pub readonly hotel: Hotel,
  pub readonly forecast: Frozen<Forecast>,
  pub readonly today: Day,
  pub readonly outlook: Outlook,
  pub readonly kept_appraisals: Map<Block, Appraisal>,
}
  claim @outlook.is_for(@hotel, @forecast.value, @today)
  // Each waiting inquiry has a kept price, and no kept price is out of date.
  claim identical(@outlook, Outlook.new(@hotel, @forecast.value, @today))
  claim every each in @hotel.inquiries {
    if each.status is :waiting { @kept_appraisals.has(each.request.block) }
  }
  claim every block, kept in @kept_appraisals {
    appraise(@hotel, @forecast.value, @outlook, @today, block) returns _
      and kept == appraise(@hotel, @forecast.value, @outlook, @today, block)
  }

pub fn Property.new(take hotel: Hotel, take forecast: Frozen<Forecast>, today: Day) -> Property {
  expected = Outlook.new(hotel, forecast.value, today)
  kept_appraisals = Map.of(blocks_to_keep(hotel, today), block => {
    (block, appraise(hotel, forecast.value, expected, today, block))
  })

  Property { hotel, forecast, today, outlook: expected, kept_appraisals }
}

// What each waiting group asked for, and what fits each long one, which is too slow to price when
// it's selected.
fn blocks_to_keep(hotel: Hotel, today: Day) -> List<Block> {
  claim every each in hotel.inquiries {
    if each.status is :waiting { result.has(each.request.block) }
  }

  var blocks = List<Block>()
  for each in hotel.inquiries {
    if each.status is not :waiting { continue }
    asked = each.request.block
    blocks.push(asked)
    if asked.span.is_long() and cut_if_no_room(hotel, today, asked) is some(cut) {
      blocks.push(cut)
    }
  }

  blocks
}

// Computes the price afresh.
pub fn Property.appraise(self, block: Block) -> Appraisal {
  // The kept prices come from this same call, so the claims below hold for them too.
  claim result == appraise(@hotel, @forecast.value, @outlook, @today, block)
  claim if result is :priced(found) {
    found.room_cost == @forecast.room_cost and found.displaced == @outlook.displaced_by(block)
  }

  claim (result is :passed) == (block.span.arrival < @today)
  claim (result is :priced(_)) == (block.span.arrival >= @today and @hotel.has_room(block))

  // At the break-even rate the hotel is no worse off with the group, and at a cent less it is.
  claim if result is :priced(found) {
    found.block == block
      and @is_best(none, @outlook.without_group)
      and @is_best(block, @outlook.with_group(block))
      and @is_break_even(
        found.break_even,
        block,
        @outlook.without_group,
        @outlook.with_group(block),
      )
  }

  appraise(@hotel, @forecast.value, @outlook, @today, block)
}

// Computes the price only if it isn't kept.
pub fn Property.recall_or_appraise(self, block: Block) -> Appraisal {
  claim result == appraise(@hotel, @forecast.value, @outlook, @today, block)

  @kept_appraisals.get(block) else @appraise(block)
}

// For a group that has no room, the price of the most that it could have on its own dates.
pub fn Property.what_fits(self, asked: Block) -> Price? {
  claim (result is not none)
    == (asked.span.arrival >= @today
      and not @hotel.has_room(asked)
      and not @hotel.has_full_night(asked))
  claim if result is some(found) {
    @hotel.is_most_that_fits(found.block, asked)
      and appraise(@hotel, @forecast.value, @outlook, @today, found.block) == :priced(found)
  }

  cut = try cut_if_no_room(@hotel, @today, asked)
  if @recall_or_appraise(cut) is :priced(found) { found } else { none }
}

fn cut_if_no_room(hotel: Hotel, today: Day, asked: Block) -> Block? {
  if asked.span.arrival < today or hotel.shortage(asked) is none { return none }
  hotel.cut_to_fit(asked)
}

spec fn Property.is_best(self, block: Block?, taken: [Int]) -> Bool {
  calendar.is_best(@outlook.demand, @forecast.room_cost, @hotel, block, taken)
}

spec fn Property.is_break_even(
  self,
  rate: Money,
  block: Block,
  without: [Int],
  beside: [Int],
) -> Bool {
  alone = calendar.earned(@outlook.demand, without, @forecast.room_cost)
  others = calendar.earned(@outlook.demand, beside, @forecast.room_cost)
  room_nights = block.room_nights()
  margin = rate.units - @forecast.room_cost.units
  others + 100 * room_nights * (margin - 1) < alone <= others + 100 * room_nights * margin
}

fn appraise(
  hotel: Hotel,
  forecast: Forecast,
  expected: Outlook,
  today: Day,
  block: Block,
) -> Appraisal {
  proved require expected.is_for(hotel, forecast, today)

  if block.span.arrival < today { return :passed }
  if hotel.shortage(block) is some(shortage) { return :no_room(shortage) }
  :priced(Price.new(block, forecast.room_cost, expected.displaced_by(block)))
}
