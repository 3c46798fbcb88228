// A suggested move, and what it's worth.
import ../forecast/advice { Suggestion }
import ../rules/day { spoken_time }
import ../rules/offers { Offer }
import ./offer_words { roughly_of }

pub fn describe(suggestion: Suggestion, offered: [Offer]) -> Text {
  match suggestion.idea {
    :book(booking) =>
      "Set the {booking.appeal.title.lower_ascii()} for {spoken_time(booking.minute)}"
    :extend(offer, closes) => "Extend {offered[offer].sponsor} to {spoken_time(closes)}"
  }
}

pub fn benefit(suggestion: Suggestion, offered: [Offer]) -> Text {
  total = offered.sum(offer => Int(offer.cap))
  gain = "On average, that claims {roughly_of(suggestion.gain, total)} more."
  if suggestion.idea is :extend(..) { return gain }
  "{gain} It does most for the offer from {offered[suggestion.helps].sponsor}."
}
