// An office's figures, in plain English.
import ../rules/money
import ../sim/office_forms { Problem }
import ../sim/offices { Office }

pub fn summary(office: Office) -> Text {
  gifts = office.groups.sum(group => Int(group.gifts))
  cents = office.groups.sum(group => F64(group.gifts) * group.mean_gift())
  hundreds = (cents / 10_000.0).round().to_int() else panic("a day's gifts fit in an Int")
  "About {gifts.with_noun("gift", "gifts")}, worth {money.whole(hundreds * 10_000)}, before appeals and matching."
}

pub fn problem_text(problem: Problem) -> Text {
  most_gifts = offices.most_gifts.with_commas()
  match problem {
    :bad_people => "Enter a whole number from 0 to {offices.most_people.with_commas()}."
    :bad_gifts => "Enter a whole number from 0 to {most_gifts}."
    :too_many_each(0) => "A group with no people can't expect gifts."
    :too_many_each(most) =>
      "Enter at most {most.with_commas()}, which is {offices.most_gifts_each} gifts a person."
    :too_many_together(total) =>
      "The groups add up to {total.with_commas()} gifts. The most is {most_gifts}."
    :bad_usual_gift => "Enter whole dollars from $1 to ${offices.most_usual_dollars.with_commas()}."
    :bad_failing => "Enter a whole number from 0% to {offices.most_failing_percent}%."
  }
}
