// A group's inquiry, and how far it has got.
import ./block { Block }
import ./dates { Day }
import ./money { Rate }

// What a group asked for. `group` is its name, and `budget` is any rate that it hopes to pay.
pub data Request { group: Text, block: Block, budget: Rate? = none }

// An offer can be accepted until the end of the day `expires`. `held_since` is the day that it was
// made, or that an extension got its rooms back after it had expired. `extended` is the day on
// which it was last given more time.
pub data Offer { block: Block, rate: Rate, held_since: Day, expires: Day, extended: Day? = none }

pub type Status =
  | waiting
  | offered(Offer)
  | confirmed(Offer)
  | expired(Offer)
  | departed(Offer)
  | declined

// `offer_count` numbers the letters, so that a new offer never replaces the letter of an old one.
pub data Inquiry {
  number: Size,
  request: Request,
  status: Status = :waiting,
  offer_count: Size = 0,
}

// The rooms that nobody else can be given.
pub fn Status.held(self) -> Block? {
  match self {
    :offered(offer) | :confirmed(offer) => offer.block
    :waiting | :expired(_) | :departed(_) | :declined => none
  }
}

pub fn Status.rooms_on(self, night: Int) -> Int {
  claim result
    == if self is :offered(offer) | :confirmed(offer) { offer.block.rooms_on(night) } else { 0 }

  // This is asked for every night of the calendar, and `held` would copy a list each time.
  match self {
    :offered(offer) | :confirmed(offer) => offer.block.rooms_on(night)
    :waiting | :expired(_) | :departed(_) | :declined => 0
  }
}

// The inquiry as it stands on that day, by when its offer may have expired.
pub fn Inquiry.as_of(self, today: Day) -> Inquiry {
  claim result
    == if @status is :offered(offer) and today > offer.expires {
      Inquiry { ..self, status: :expired(offer) }
    } else {
      self
    }

  :offered(offer) = @status else return self
  if offer.is_live(today) { self } else { Inquiry { ..self, status: :expired(offer) } }
}

pub fn Offer.is_live(self, today: Day) -> Bool { today <= @expires }

// The terms of the latest offer, whatever became of it.
pub fn Status.offer(self) -> Offer? {
  match self {
    :offered(offer) | :confirmed(offer) | :expired(offer) | :departed(offer) => offer
    :waiting | :declined => none
  }
}

// The rooms that were offered, or else those that were asked for.
pub fn Inquiry.block(self) -> Block { @status.offer()?.block else @request.block }
