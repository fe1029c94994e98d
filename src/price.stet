// What a group has to pay to make up for the stays that it pushes out.
import ./block { Block }
import ./money { Money, Rate }
import ./outlook { Displaced, parts_per_room }

// `lost_margin` is what the displaced stays would have earned, less what's earned in the gaps that
// they leave. `own_cost` is the cost of the group's rooms.
pub data Price {
  displaced: List<Displaced>,
  lost_margin: Money,
  own_cost: Money,
  break_even: Money,
}

pub fn Price.new(group: Block, room_cost: Rate, take displaced: List<Displaced>) -> Price {
  claim pays_its_way(result.break_even.units, group, room_cost, displaced)
  claim not pays_its_way(result.break_even.units - 1, group, room_cost, displaced)

  // Parts of a room can lose parts of a cent, so this rounds only once they're added up.
  var exact_loss: i128 = 0
  for stays in displaced { exact_loss += i128(stays.lost.units) * stays.margin.units }

  lost_margin = Money.units(Int((exact_loss + parts_per_room - 1).floor_div(parts_per_room)))
  Price {
    displaced,
    lost_margin,
    own_cost: room_cost * group.room_nights(),
    break_even: room_cost + Money.units(lost_margin.units.ceil_div(group.room_nights())),
  }
}

// At this rate, in cents, the hotel earns at least as much with the group as without it.
spec fn pays_its_way(rate: Int, group: Block, room_cost: Rate, displaced: [Displaced]) -> Bool {
  (rate - room_cost.units) * (group.rooms * group.span.nights) * 100
    >= displaced.sum(each => each.lost.units * each.margin.units)
}

// How much better off the hotel is with the group at this rate.
pub fn Price.gain(self, group: Block, rate: Rate) -> Money {
  rate * group.room_nights() - @own_cost - @lost_margin
}
