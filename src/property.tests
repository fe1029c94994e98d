import ./fixtures { Few, NoneOrFew, block_of, demand_of, june, list_of, offer_of, request_for }
import ./inquiry { Inquiry, Status }
import ./money { Rate }

// A hotel of 50 rooms on 1 June.
fn inn_expecting(demand: [outlook.Demand], room_cost: Rate = 0) -> Property {
  Property.new(Hotel.new("Inn", 50, june(1)), Frozen.of(Forecast { room_cost, demand }), june(1))
}

fn Property.price_of(self, block: Block) -> Price {
  :priced(found) = @appraise(block) else panic("it has no price")
  found
}

test "a Saturday wedding pays for the whole week of each guest that it shuts out" {
  found = inn_expecting([demand_of(8, 7, 30, 100)]).price_of(block_of(12, 1, 40))
  expect found.displaced.map(stays => stays.lost) == [20]
  expect found.lost_margin == 14_000 and found.break_even == 350
}

test "a stay that meets the group on three nights is counted once" {
  found = inn_expecting([demand_of(8, 7, 30, 100)]).price_of(block_of(11, 3, 40))
  expect found.lost_margin == 14_000 and found.break_even == 116.67
}

test "a shorter stay that fills the gap makes up some of the loss" {
  found = inn_expecting([demand_of(10, 3, 50, 100), demand_of(10, 2, 4, 90)])
    .price_of(block_of(12, 1, 10))
  expect found.displaced.map(stays => stays.lost) == [10, -4] and found.lost_margin == 2280
}

test "stays that leave as the group arrives, or arrive as it leaves, aren't displaced" {
  inn = inn_expecting([demand_of(10, 2, 50, 100), demand_of(13, 2, 50, 100)], room_cost: 25)
  expect inn.price_of(block_of(12, 1, 50)).break_even == 25
  expect inn.price_of(block_of(11, 3, 1)).lost_margin == 300
}

test "a part of an expected stay counts in proportion" {
  inn = inn_expecting([demand_of(8, 7, 0.25, 99.99)])
  expect inn.price_of(block_of(12, 1, 50)).lost_margin == 174.99
  expect inn.outlook.expected_on(june(14)) == 0.25 and inn.outlook.expected_on(june(15)) == 0
}

test "a group that's too large or too late has no price, and past demand isn't counted" {
  inn = inn_expecting([demand_of(0, 3, 50, 100)])
  expect inn.appraise(block_of(12, 1, 51)) is :no_room(_)
  expect inn.appraise(block_of(0, 2, 5)) is :passed
  expect inn.price_of(block_of(1, 1, 50)).lost_margin == 0
}

test "the largest rooms, nights and rates are priced, even thousands of years away" {
  demand = [1, 1001, 2_900_000].map(day => demand_of(day, 1000, 100_000, 1_000_000))
  vast = Property.new(Hotel.new("Vast", 100_000, june(1)), Frozen.of(Forecast { demand }), june(1))
  expect vast.price_of(block_of(1000, 2, 100_000)).break_even == 1_000_000_000
  expect vast.price_of(block_of(2_900_000, 1000, 100_000)).break_even == 1_000_000
}

type EarlyDay = Int where 1 <= it <= 4
data SmallStay { day: EarlyDay, nights: Few, rooms: Few, rate: u8 }

fn SmallStay.leaves(self, free: [Int], count: Int) -> List<Int> {
  List.filled_by(free.size, day => free[day] - if @day <= day < @day + @nights { count } else { 0 })
}

// The most dollars that these stays can earn, found by trying every choice of them.
fn most_earned(stays: [SmallStay], free: [Int], room_cost: Int) -> Int {
  stay = stays.first() else return 0
  var best = 0
  for count in 0..=stay.rooms {
    left = stay.leaves(free, count)
    if left.any(rooms => rooms < 0) { break }
    best = max(
      best,
      count * stay.nights * (Int(stay.rate) - room_cost) + most_earned(stays[1..], left, room_cost),
    )
  }

  best
}

test "the price agrees with trying every way to fill the hotel" (
  stays: [SmallStay; 6],
  booked: SmallStay,
  asked: SmallStay,
) {
  var small = Hotel.new("Small", 5, june(1))
  small.add_stay(block_of(booked.day, booked.nights, booked.rooms))
  demand = stays.map(
    each => demand_of(
      each.day,
      each.nights,
      outlook.RoomCount.units(each.rooms * 100),
      Money.units(Int(each.rate) * 100),
    )
  )
  inn = Property.new(small, Frozen.of(Forecast { room_cost: 2, demand }), june(1))
  wanted = block_of(asked.day, asked.nights, asked.rooms)

  free = booked.leaves(List.filled(8, 5), booked.rooms)
  left = asked.leaves(free, asked.rooms)
  if left.any(rooms => rooms < 0) {
    expect inn.appraise(wanted) is :no_room(_)
    return
  }

  loss = 100 * (most_earned(stays, free, 2) - most_earned(stays, left, 2))
  found = inn.price_of(wanted)
  expect found.lost_margin.units == loss
  expect found.break_even.units == 200 + loss.ceil_div(asked.rooms * asked.nights)
}

// This model counts in quarters of a room, and its today is 2 June.
type AnyDay = Int where 1 <= it <= 7
type Quarters = Int where 0 <= it <= 5
type Standing = booked | offered | confirmed | expired | waiting | declined
data PartStay { day: AnyDay, nights: Few, quarters: Quarters, cents: u8 }
data Holder { day: AnyDay, nights: Few, standing: Standing }

fn without_quarters(free: [Int], day: Int, nights: Int, quarters: Int) -> List<Int> {
  List.filled_by(free.size, night => free[night] - quarters * Int(day <= night < day + nights))
}

// In quarters of a cent, at a room cost of 20 cents.
fn most_quarters_earned(stays: [PartStay], free: [Int]) -> Int {
  stay = stays.first() else return 0
  var best = 0
  for count in 0..=if stay.day < 2 { 0 } else { stay.quarters } {
    left = without_quarters(free, stay.day, stay.nights, count)
    if left.any(quarters => quarters < 0) { break }
    earned = count * stay.nights * (Int(stay.cents) - 20)
    best = max(best, earned + most_quarters_earned(stays[1..], left))
  }

  best
}

// Gives it one room, or an inquiry about one.
fn Holder.add_to(self, edit hotel: Hotel) {
  block = block_of(@day, @nights, 1)
  status: Status = match @standing {
    :booked => return hotel.add_stay(block)
    :offered => :offered(offer_of(block, 2))
    :confirmed => :confirmed(offer_of(block, 1))
    :expired => :expired(offer_of(block, 1))
    :waiting => :waiting
    :declined => :declined
  }

  // What it asked for isn't what it holds.
  hotel.add_inquiry(Inquiry { number: 1, request: request_for(block_of(3, 3, 2)), status })
}

test "the price agrees too with lists, holds, parts of a room and demand that's past" (
  stays: [PartStay; 5],
  holders: [Holder; 3],
  day: AnyDay,
  nights: Few,
  ends: [Few; 2],
  between: [NoneOrFew; 2],
) {
  var small = Hotel.new("Small", 3, june(1)), free = List.filled(11, 12)
  for holder in holders {
    holder.add_to(edit small)
    if holder.standing is :booked | :offered | :confirmed {
      free = without_quarters(free, holder.day, holder.nights, 4)
    }
  }

  demand = stays.map(each => {
    rooms = outlook.RoomCount.units(each.quarters * 25)
    demand_of(each.day, each.nights, rooms, Money.units(each.cents))
  })

  inn = Property.new(small, Frozen.of(Forecast { room_cost: 0.20, demand }), june(2))
  best = most_quarters_earned(stays, free)
  var lists: List<List<block.NightRooms>> = [
    [ends[0], ends[1]],
    [ends[0], between[0], ends[1]],
    [ends[0], between[0], between[1], ends[1]],
  ]
  for rooms in 1..=3 { lists.push(List.filled(nights, rooms)) }

  for counts in lists {
    block = list_of(day, counts)
    var left = free
    for at, rooms in counts { left = without_quarters(left, day + at, 1, rooms * 4) }
    expect block.room_nights() * 4 == free.sum() - left.sum()
    if day < 2 {
      expect inn.appraise(block) is :passed
    } else if left.any(quarters => quarters < 0) {
      expect inn.appraise(block) is :no_room(_)
    } else {
      inn.expect_price(block, best - most_quarters_earned(stays, left), left)
    }
  }
}

fn Property.expect_price(self, block: Block, quarter_cents_lost: Int, quarters_left: [Int]) {
  found = @price_of(block)
  expect found.lost_margin.units == quarter_cents_lost.ceil_div(4)
  expect found.break_even.units == 20 + quarter_cents_lost.ceil_div(4 * block.room_nights())

  // The working that's shown has to fit beside the group on every night.
  for day, quarters in quarters_left {
    lost = found.displaced.filter(each => each.span.covers(june(day))).sum(each => each.lost)
    expect 0 <= (@outlook.expected_on(june(day)) - lost).units <= quarters * 25
  }
}

test "a long group that's waiting has the price that it would have if it weren't" {
  empty = inn_expecting([demand_of(8, 7, 30, 100)])
  var inn = copy empty.hotel
  for rooms in [40, 60] {
    inn.add_inquiry(Inquiry { number: rooms, request: request_for(block_of(12, 40, rooms)) })
  }

  asked = Property.new(inn, empty.forecast, june(1))
  block = block_of(each(12, 15), each(40, 41), each(30, 40, 50, 60))
  expect asked.recall_or_appraise(block) == empty.appraise(block)
  expect asked.what_fits(block) == empty.what_fits(block)
}
