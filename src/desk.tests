import ./block { NightRooms, Rooms }
import ./fixtures { Few, NoneOrFew, block_of, inn_and_lodge, june, list_of, offer_of, request_for }
import ./money { Money }

// These are all for 12 June at the Inn.
fn record_of(number: Size, rooms: Rooms, status: Status = :waiting) -> Record {
  Record {
    hotel_name: "Inn",
    inquiry: Inquiry { number, request: request_for(block_of(12, 1, rooms)), status },
  }
}

fn opened(records: [Record], stays: Str = "", day: Int = 1) -> Opening {
  open(inn_and_lodge(stays), records, june(day))
}

fn Desk.first_price(self) -> Money? {
  if @kept_appraisal(@queue()[0]) is some(:priced(found)) { found.break_even } else { none }
}

test "an offer raises a waiting inquiry's price, and its expiry brings it back down" {
  before = opened([record_of(1, 20), record_of(2, 20)]).desk
  during = before.changed(0, inn => inn.make_offer(0, offer_of(block_of(12, 1, 10), 3)))
  expect before.first_price() == 0 and during.first_price() == 350
  expect during.on_day(june(3)).first_price() == 350
  expect during.on_day(june(4)).first_price() == 0
  expect opened(during.records(), day: 4).desk.first_price() == 0
}

test "new stays bump the newest offer, and confirmed groups last" {
  terms = offer_of(block_of(12, 1, 15), 8)
  records = [
    record_of(1, 15, :offered(terms)),
    record_of(2, 15, :offered(inquiry.Offer { ..terms, held_since: june(0) })),
    record_of(3, 15, :confirmed(terms)),
  ]

  expect opened(records, "Inn,2027-06-12,1,5").bumped.is_empty()
  expect opened(records, "Inn,2027-06-12,1,6").bumped.map(each => each.inquiry.number) == [1]
  expect opened(records, "Inn,2027-06-12,1,35").bumped.map(each => each.inquiry.number) == [2, 1]
  expect opened(records, "Inn,2027-06-12,1,35", day: 9).bumped.is_empty()
}

test "a group that has left isn't bumped from a hotel that has shrunk" {
  records = [record_of(1, 80, :confirmed(offer_of(block_of(12, 1, 80), 8)))]
  expect opened(records, day: 12).bumped.size == 1 and opened(records, day: 13).bumped.is_empty()
}

test "a hotel that has inquiries can't be dropped" {
  expect opened([Record { ..record_of(1, 5), hotel_name: "Ritz" }]) fails Problem { .. }
}

test "the queue has the waiting first, oldest first, and what's over last" {
  terms = offer_of(block_of(12, 1, 5), 8)
  gone = offer_of(block_of(0, 1, 5), 0)
  statuses: List<Status> = [
    :confirmed(gone),
    :declined,
    :expired(terms),
    :confirmed(terms),
    :offered(terms),
  ]
  records = List.filled_by(5, at => record_of(at + 1, 5, statuses[at]))
    + [Record { ..record_of(6, 5), hotel_name: "lodge" }, record_of(7, 5)]

  current = opened(records).desk
  expect current.queue().map(slot => current.inquiry(slot).number) == [6, 7, 5, 4, 3, 2, 1]
  expect current.next_number() == 8
}

// One of the three inquiries.
type Which = Int where 0 <= it <= 2

// Dozens of rooms: the same on some nights, or a number for each of three.
type Dozens = same(nights: Few, dozens: Few) | by_night(Few, NoneOrFew, Few)

fn Dozens.rooms(self) -> List<NightRooms> {
  match self {
    :same(nights, dozens) => List.filled(nights, dozens * 12)
    :by_night(first, second, third) => [first * 12, second * 12, third * 12]
  }
}

type Step =
  | offer(Which, Few, Dozens)
  | extend(Which, days_from_today: NoneOrFew)
  | accept(Which)
  | reopen(Which)
  | next_day
  | restart

// The model keeps a tally of rooms for each day of June, which it changes a hold at a time.
data Hold { day: Int, rooms: List<NightRooms>, expires: Int? }

fn Hold.add_to(self, edit tally: List<Int>, sign: Int) {
  for at, rooms in @rooms { tally[@day + at] += sign * rooms }
}

test "the free rooms agree with a tally, whatever the agent does" (steps: [Step; 16]) {
  var current = opened([record_of(1, 5), record_of(2, 5), record_of(3, 5)]).desk
  var today = 1, tally = List.filled(30, 0), holds = Map<Int, Hold>(), lapsed = Map<Int, Hold>()
  for step in steps {
    numbers = current.properties[0].hotel.inquiries.map(each => each.number)
    indexes = List.filled_by(3, which => numbers.find(which + 1) else panic("an inquiry was lost"))
    match step {
      :offer(which, day, dozens) => {
        hold = Hold { day: 20 + day, rooms: dozens.rooms(), expires: today + 1 }
        terms = offer_of(list_of(hold.day, hold.rooms), today + 1)
        current = current.changed(0, inn => inn.make_offer(indexes[which], terms)) catch _ {
          current
        }

        var with_hold = copy tally
        hold.add_to(edit with_hold, 1)
        if with_hold.all(rooms => rooms <= 50) and not holds.has(which) and not lapsed.has(which) {
          tally = with_hold
          holds[which] = hold
        }
      }
      :extend(which, days) => {
        last = today + days
        current = current.changed(
          0,
          inn => inn.extend(indexes[which], june(today), june(last)),
        ) catch _ {
          current
        }

        if edit holds.get(which) is some(hold) {
          hold.expires = hold.expires.map(earlier => max(earlier, last))
        } else if lapsed.get(which) is some(hold) {
          var with_hold = copy tally
          hold.add_to(edit with_hold, 1)
          if with_hold.all(rooms => rooms <= 50) {
            tally = with_hold
            holds[which] = Hold { ..hold, expires: last }
            _ = lapsed.swap_remove(which)
          }
        }
      }
      :accept(which) => {
        current = current.changed(0, inn => inn.accept(indexes[which], june(today))) catch _ {
          current
        }

        if edit holds.get(which) is some(hold) { hold.expires = none }
      }
      :reopen(which) => {
        current = current.changed(0, inn => inn.reopen(indexes[which]))
        if holds.swap_remove(which) is some(hold) { hold.add_to(edit tally, -1) }
        _ = lapsed.swap_remove(which)
      }
      :next_day => {
        for which, hold in holds {
          if hold.expires == today {
            hold.add_to(edit tally, -1)
            lapsed[which] = hold
          }
        }

        holds.retain((which, _) => not lapsed.has(which))
        today += 1
        current = current.on_day(june(today))
      }
      :restart => current = opened(current.records(), day: today).desk
    }

    for day, rooms in tally {
      expect current.properties[0].hotel.free_on(june(day)) == 50 - rooms
    }
  }
}

// The model opens the desk on 3 June, and picks the most senior hold that's left, one at a time.
type Standing = waiting | offered | confirmed | expired | declined

data Saved {
  at_lodge: Bool,
  standing: Standing,
  day: Few,
  nights: Few,
  tens: Few,
  made: Few,
  expires: Few,
}

fn Saved.record(self, number: Size) -> Record {
  terms = inquiry.Offer {
    ..offer_of(block_of(@day + 1, @nights, @tens * 10), @expires + 1),
    held_since: june(@made - 2),
  }

  status: Status = match @standing {
    :waiting => :waiting
    :offered => :offered(terms)
    :confirmed => :confirmed(terms)
    :expired => :expired(terms)
    :declined => :declined
  }

  Record { ..record_of(number, 1, status), hotel_name: if @at_lodge { "Lodge" } else { "Inn" } }
}

test "opening changes only the offers that ran out, the groups that left and the holds that don't fit" (
  saved: [Saved; 7],
  is_reversed: Bool,
) {
  var expected = List.filled_by(saved.size, at => saved[at].record(at + 1))
  opening =
    opened(if is_reversed { expected.reversed() } else { expected }, "Inn,2027-06-04,1,10", day: 3)

  var holders = List<Int>(), lapsed = List<Size>()
  for at, each in saved {
    edit status = expected[at].inquiry.status
    if status is :offered(terms) and each.expires == 1 {
      status = :expired(terms)
      lapsed.push(at + 1)
    } else if status is :confirmed(terms) and each.day == 1 and each.nights == 1 {
      status = :departed(terms)
    } else if each.standing is :offered | :confirmed {
      holders.push(at)
    }
  }

  var free = [List.filled(8, 50), List.filled(8, 20)], bumped = List<(Size, Day, Int)>()
  free[0][4] -= 10
  while holders.find_min_by(at => (saved[at].standing is :offered, saved[at].made)) is some(next) {
    at = holders.remove(next)
    Saved { at_lodge, day, nights, tens, .. } = saved[at]
    edit rooms = free[Int(at_lodge)]
    (first, end) = (max(day + 1, 3), day + 1 + nights)
    if rooms[first..end].find_where(left => left < tens * 10) is some(short) {
      expected[at].inquiry.status = :waiting
      bumped.push((at + 1, june(first + short), rooms[first + short]))
    } else {
      for night in first..end { rooms[night] -= tens * 10 }
    }
  }

  expect opening.desk.records() == expected and opening.expired.sorted() == lapsed
  named = opening.bumped.map(each => (each.inquiry.number, each.shortage.night, each.shortage.free))
  expect named.sorted() == bumped.sorted()
}

// A group that arrived on 11 June, with its dozens of rooms for the 12th and the 13th.
data InHouse { last_night: Rooms, tonight: NoneOrFew, tomorrow: Few }

fn bumped_on_twelfth(groups: [InHouse]) -> List<(Size, hotel.Shortage)> {
  records = List.filled_by(groups.size, at => {
    InHouse { last_night, tonight, tomorrow } = groups[at]
    block = list_of(11, [last_night, tonight * 12, tomorrow * 12])
    record_of(at + 1, 1, :confirmed(offer_of(block, 8)))
  })

  opening = opened(records, "Inn,2027-06-11,2,10", day: 12)
  opening.bumped.map(each => (each.inquiry.number, each.shortage))
}

test "what groups held last night makes no difference to who is bumped" (groups: [InHouse; 3]) {
  expect bumped_on_twelfth(groups)
    == bumped_on_twelfth(groups.map(each => InHouse { ..each, last_night: 1 }))
}
