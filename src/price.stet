// What a group has to pay to make up for the stays that it pushes out.
import ./block { Block }
import ./money { Money, Rate }
import ./outlook { Displaced, margin_lost, parts_per_room }

// `lost_margin` is what the displaced stays would have earned, less what's earned in the gaps that
// they leave. `own_cost` is the cost of the group's rooms.
pub type Price {
  pub readonly block: Block,
  pub readonly room_cost: Rate,
  pub readonly displaced: List<Displaced>,
  pub readonly lost_margin: Money,
  pub readonly own_cost: Money,
  pub readonly break_even: Money,
}
  // The break-even rate is the lowest, to the cent, at which the hotel is no worse off.
  claim exact_gain(@block, @room_cost, @displaced, @break_even.units) >= 0
  claim exact_gain(@block, @room_cost, @displaced, @break_even.units - 1) < 0
  claim @own_cost.units == @room_cost.units * @block.room_nights()
  claim 0 <= @lost_margin.units * 100 - margin_lost(@displaced) < 100

// In hundredths of a cent, for a rate in cents.
spec fn exact_gain(block: Block, room_cost: Rate, displaced: [Displaced], rate: Int) -> Int {
  (rate - room_cost.units) * block.room_nights() * 100 - margin_lost(displaced)
}

pub fn Price.new(block: Block, room_cost: Rate, take displaced: List<Displaced>) -> Price {
  claim result.block == block and result.room_cost == room_cost and result.displaced == displaced

  // Parts of a room can lose parts of a cent, so this rounds only once they're added up.
  var loss: i128 = 0
  for stays in displaced { loss += i128(stays.lost.units) * stays.margin.units }

  Price {
    block,
    room_cost,
    displaced,
    lost_margin: rounded_up(loss),
    own_cost: room_cost * block.room_nights(),
    break_even: break_even_rate(block, room_cost, loss),
  }
}

// `loss` is the margin that the group pushes out, in hundredths of a cent.
pub fn break_even_rate(block: Block, room_cost: Rate, loss: i128) -> Money {
  room_cost + Money.units(rounded_up(loss).units.ceil_div(block.room_nights()))
}

fn rounded_up(loss: i128) -> Money {
  Money.units(Int((loss + parts_per_room - 1).floor_div(parts_per_room)))
}

// How much better off the hotel is with the group at this rate.
pub fn Price.gain(self, rate: Rate) -> Money {
  // It's a loss exactly when the rate is below break-even.
  claim (result < 0) == (rate < @break_even)

  // It's never overstated, and is less than a cent short.
  claim 0 <= exact_gain(@block, @room_cost, @displaced, rate.units) - result.units * 100 < 100

  rate * @block.room_nights() - @own_cost - @lost_margin
}
