// Gives a hotel's saved inquiries their rooms back, after its spreadsheets have been read again.
import ./dates { Day }
import ./hotel { Hotel, Shortage, held }
import ./inquiry { Inquiry, Status }

// An offer or a confirmed group for which the spreadsheets no longer leave room.
pub data Bumped { inquiry: Inquiry, shortage: Shortage }

// Confirmed groups get rooms first, and then the oldest offers.
pub fn add_saved(edit hotel: Hotel, saved: [Inquiry], today: Day) -> List<Bumped> {
  require hotel.inquiries.is_empty(), hotel.first_night == today

  claim hotel.has_same_stays(old hotel)
  claim is_restored(hotel, saved, today, result)

  // A night that has passed never costs a group its rooms.
  claim every each in result { each.shortage.night >= today }

  line = in_line(saved, today)
  var bumped = List<Bumped>()
  for done, current in line {
    invariant hotel.has_same_stays(old hotel) and hotel.inquiries.size == done
    invariant every at in 0..done { had_its_turn(hotel, at, line[at], bumped) }

    hotel.add_inquiry(current) catch shortage {
      bumped.push(Bumped { inquiry: current, shortage })
      hotel.add_inquiry(Inquiry { ..current, status: :waiting }) catch _ {
        panic("a waiting inquiry needs no rooms")
      }
    }
  }

  bumped
}

// The hotel has each saved inquiry once, in the order in which they get rooms.
pub spec fn is_restored(hotel: Hotel, saved: [Inquiry], today: Day, bumped: [Bumped]) -> Bool {
  any line: List<Inquiry> {
    is_line(line, saved, today)
      and hotel.inquiries.size == line.size
      and every at, current in line { had_its_turn(hotel, at, current, bumped) }
  }
}

// It's left as it was, unless its rooms don't fit beside the stays and the holds that are ahead of
// it. Then it's waiting, and is among those that the agent is asked about.
spec fn had_its_turn(hotel: Hotel, at: Int, current: Inquiry, bumped: [Bumped]) -> Bool {
  0 <= at < hotel.inquiries.size
    and (hotel.inquiries[at] == current
      or (hotel.inquiries[at] == Inquiry { ..current, status: :waiting } and any each in bumped {
        night = each.shortage.night
        each.inquiry == current
          and each.shortage.free
            == hotel.capacity - hotel.booked_on(night) - held(hotel.inquiries[..at], night)
          and 0 <= each.shortage.free < current.status.rooms_on(night)
      }))
}

spec fn is_line(line: [Inquiry], saved: [Inquiry], today: Day) -> Bool {
  is_permutation(line, saved.map(each => Inquiry { ..each, status: status_by(each.status, today) }))
    and every ahead in 0..line.size {
      every behind in ahead..line.size { not outranks(line[behind], line[ahead]) }
    }
}

// An overdue offer has expired, and a group whose last night is over has left.
spec fn status_by(saved: Status, today: Day) -> Status {
  match saved {
    :offered(offer) if offer.expires < today => :expired(offer)
    :confirmed(offer) if offer.block.span.arrival + offer.block.span.nights <= today =>
      :departed(offer)
    else => saved
  }
}

spec fn outranks(one: Inquiry, other: Inquiry) -> Bool {
  match (one.status, other.status) {
    (:confirmed(_), :offered(_)) => true
    (:confirmed(mine), :confirmed(theirs)) | (:offered(mine), :offered(theirs)) => mine.held_since
        < theirs.held_since
      or (mine.held_since == theirs.held_since and one.number < other.number)
    else => false
  }
}

fn in_line(saved: [Inquiry], today: Day) -> List<Inquiry> {
  claim is_line(result, saved, today)

  saved.map(each => brought_up_to(each, today)).sorted_by(each => seniority(each))
}

fn seniority(holder: Inquiry) -> (Bool, Int, Int) {
  (
    holder.status is :offered(_),
    holder.status.offer()?.held_since else dates.last_day,
    holder.number,
  )
}

// A group that has left holds nothing, so it can't stop a hotel from shrinking later.
fn brought_up_to(saved: Inquiry, today: Day) -> Inquiry {
  if saved.status is :confirmed(offer) and offer.block.span.departure() <= today {
    return Inquiry { ..saved, status: :departed(offer) }
  }

  saved.as_of(today)
}
