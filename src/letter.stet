// The letter that goes to a group. It says nothing of the hotel's own figures.
import unicode
import unicode/wrapping
import ./block { Block }
import ./dates
import ./inquiry { Inquiry, Offer }
import ./money { dollars }

const columns = 70.0

pub data Letter { reference: Text, text: Text }

pub fn reference_for(inquiry_number: Size, offer_number: Size) -> Text {
  "{inquiry_number}-{offer_number}"
}

pub fn Letter.new(hotel_name: Str, answered: Inquiry, offer: Offer) -> Letter {
  claim result.reference == "{answered.number}-{answered.offer_count}"

  // It gives the offer's own dates, rooms, rate and expiration.
  spec span = offer.block.span
  claim result.text.contains("\n  Arrival    {dates.in_full(span.arrival)}\n")
  claim result.text.contains("\n  Departure  {dates.in_full(span.arrival + span.nights)}\n")
  claim result.text.contains("\n  Rooms      {rooms_promised(offer.block)}\n")
  claim result.text.contains("\n  Rate       {dollars(offer.rate)} per room, per night\n")
  claim result.text.contains("expires at the end of\n{dates.in_full(offer.expires)}.")

  reference = reference_for(answered.number, answered.offer_count)
  opening: Text = if offer.extended is not none {
    "We are pleased to give you more time to consider our offer:"
  } else if offer.block == answered.request.block {
    "Thank you for your inquiry. We are pleased to offer you:"
  } else {
    "Thank you for asking about {answered.request.block}. We would like to offer you this instead:"
  }

  text = """
    {hotel_name}
    {dates.in_full(offer.extended else offer.held_since)}
    Offer {reference}

    Dear {answered.request.group},

    {wrapped(opening)}

      Arrival    {dates.in_full(offer.block.span.arrival)}
      Departure  {dates.in_full(offer.block.span.departure())}
      Nights     {offer.block.span.nights}
      Rooms      {rooms_promised(offer.block)}
      Rate       {dollars(offer.rate)} per room, per night
      Total      {dollars(offer.rate * offer.block.room_nights())} before tax

    We are holding these rooms for you. This offer expires at the end of
    {dates.in_full(offer.expires)}. If you have not accepted it by then,
    they will be released.

    Sincerely,
    Group Reservations, {hotel_name}

    """
  Letter { reference, text }
}

fn rooms_promised(offered: Block) -> Text {
  claim if offered.allotment is :same(rooms) {
    result == "{rooms}"
  } else {
    result.starts_with("{offered.room_nights()} room nights")
      and every night in offered.span.arrival..offered.span.departure() {
        result.contains("\n             {offered.rooms_on(night)} on {dates.in_full(night)}")
      }
  }

  if offered.allotment is :same(rooms) { return "{rooms}" }
  var text: Text = "{offered.room_nights()} room nights"
  for night in offered.span.arrival..offered.span.departure() {
    text += "\n             {offered.rooms_on(night)} on {dates.in_full(night)}"
  }

  text
}

fn wrapped(paragraph: Str) -> Text {
  wrapping.at_spaces(paragraph, columns, word => F64(unicode.display_width(word))).join("\n")
}
