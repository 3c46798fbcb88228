// The donors' habits: at what hours they give, and how appeals move them. The simulated donors vary
// at random around these and the office's figures, and the forecast starts from both.
import json { Json }
import ../rules/day { Minute }
import ./offices { Group, GroupFigures }

// Half of those who answer an appeal have done so after `half_life` minutes.
pub table Appeal | title: Str       | reaches: Str           | half_life: F64 {
  newsletter     | "Newsletter"     | "Regular donors"       | 25.0
  social         | "Social push"    | "First-time donors"    | 30.0
  text_blast     | "Text blast"     | "A quick, broad burst" | 8.0
  win_back       | "Win-back email" | "Lapsed donors"        | 25.0
  calls          | "Personal calls" | "A few large gifts"    | 35.0
}

pub Appeal is Json

// Something that prompts extra gifts.
pub type Cause = appeal(Appeal) | announcement

// How many gifts it brings at full strength, from as many people as the sample has.
table response(cause: Cause, group: Group) -> F64 {
  :appeal(:newsletter) | :regulars               => 75.0
  :appeal(:newsletter) | :newcomers or :lapsed   => 6.0
  :appeal(:social)     | :newcomers              => 70.0
  :appeal(:social)     | :regulars               => 8.0
  :appeal(:text_blast) | :regulars               => 36.0
  :appeal(:text_blast) | :newcomers or :lapsed   => 14.0
  :appeal(:win_back)   | :lapsed                 => 50.0
  :appeal(:calls)      | :patrons                => 7.0
  :announcement        | :newcomers or :regulars => 1.5
  _                    | _                       => 0.0
}

// How busy each hour is, from 6 am on. They average 1.
const attention: List<F64> = [
  0.4, 0.7, 1.0, 1.1, 1.0, 1.1, 1.4, 1.1, 0.8, 0.8, 0.9, 1.1, 1.2, 1.5, 1.5, 1.2, 0.7, 0.5,
]

// An appeal that follows another by less than this many minutes is weaker.
pub const rest_minutes = 90

pub data Prompt { cause: Cause, minute: Minute, strength: F64 = 1.0 }

pub data Booking { appeal: Appeal, minute: Minute }
pub Booking is Json

// An appeal is stronger at a busy hour, and down to half as strong right after another.
pub fn prompts_for(bookings: [Booking]) -> List<Prompt> {
  var prompts = List<Prompt>()
  for booking in bookings.sorted_by(it => it.minute) {
    gap = if prompts.last() is some(last) { booking.minute - last.minute } else { rest_minutes }
    freshness = 0.5 + 0.5 * F64(min(gap, rest_minutes)) / F64(rest_minutes)
    timing = 0.5 + 0.5 * attention[min(booking.minute / 60, attention.size - 1)]
    prompts.push(Prompt {
      cause: :appeal(booking.appeal),
      minute: booking.minute,
      strength: freshness * timing,
    })
  }

  prompts
}

// How many gifts the plan expects from a group, from the minute `from` up to the minute `to`.
pub fn expected_gifts(
  group: Group,
  figures: GroupFigures,
  prompts: [Prompt],
  from: Minute,
  to: Minute,
) -> F64 {
  if to <= from { return 0.0 }
  prompted = prompts.sum(prompt => {
    response(prompt.cause, group) * prompt.strength
      * (prompt.unanswered(from) - prompt.unanswered(to))
  })

  audience = F64(figures.people) / F64(offices.sample.figures(group).people)
  F64(figures.gifts) * share_of_day(from, to) + prompted * audience
}

// The share of its gifts that are still to come at this minute.
fn Prompt.unanswered(self, minute: Minute) -> F64 {
  if minute <= @minute { return 1.0 }
  half_life = if @cause is :appeal(appeal) { appeal.half_life } else { 20.0 }
  (0.5).pow(F64(minute - @minute) / half_life)
}

fn share_of_day(from: Minute, to: Minute) -> F64 {
  var minutes = 0.0
  for hour in from / 60..to.ceil_div(60) {
    minutes += attention[hour] * F64(min(to, hour * 60 + 60) - max(from, hour * 60))
  }

  minutes / F64(day.length)
}
