// What an office knows of its own donors: how many there are, and how they give.
import json { Json }
import ../rules/money { Cents }

pub table Group | title: Str {
  newcomers     | "First-time prospects"
  regulars      | "Regular donors"
  lapsed        | "Lapsed donors"
  patrons       | "Major donors"
}

pub const most_people = 10_000
pub const most_gifts_each = 5
pub const most_gifts = 5_000
pub const most_usual_dollars = 10_000
pub const most_failing_percent = 30

pub type People = Int where 0 <= it <= most_people
pub type GiftCount = Int where 0 <= it <= most_gifts
pub type UsualDollars = Int where 1 <= it <= most_usual_dollars
pub type FailingPercent = Int where 0 <= it <= most_failing_percent

// `gifts` are those that are expected without appeals.
pub data GroupFigures { people: People, gifts: GiftCount, usual_dollars: UsualDollars }
  where gifts <= most_gifts_each * people

pub GroupFigures is Json

// `groups` is in Group's order.
pub data Office { groups: [GroupFigures; 4], failing_percent: FailingPercent }
  where groups[0].gifts + groups[1].gifts + groups[2].gifts + groups[3].gifts <= most_gifts

pub Office is Json

pub const sample = Office {
  groups: [
    GroupFigures { people: 2_400, gifts: 170, usual_dollars: 25 },
    GroupFigures { people: 900, gifts: 220, usual_dollars: 50 },
    GroupFigures { people: 1_200, gifts: 45, usual_dollars: 50 },
    GroupFigures { people: 60, gifts: 14, usual_dollars: 500 },
  ],
  failing_percent: 4,
}

pub fn Office.figures(self, group: Group) -> GroupFigures { @groups[Int(group)] }

pub fn Office.people(self) -> Int {
  @groups[0].people + @groups[1].people + @groups[2].people + @groups[3].people
}

pub fn Office.failure_rate(self) -> F64 { F64(@failing_percent) / 100.0 }

// Each of these thousandths of a group's usual gift is equally likely. The uneven ones are from
// people who add 3% to cover the card fee.
const size_ladder: List<u16> = [
  200, 400, 400, 500, 515, 600, 1000, 1000, 1000, 1030, 1030, 2000, 2000, 2060, 4000, 10_000,
]

pub fn GroupFigures.gift_sizes(self) -> List<Cents> {
  claim every cents in result { @usual_dollars * 20 <= cents <= @largest_gift() }
  claim result.has(@largest_gift())

  size_ladder.map(thousandths => Cents(@usual_dollars * thousandths / 10))
}

pub fn GroupFigures.largest_gift(self) -> Cents { @usual_dollars * 100 * 10 }

// In cents.
pub fn GroupFigures.mean_gift(self) -> F64 {
  sizes = @gift_sizes()
  sizes.sum(cents => F64(cents)) / F64(sizes.size)
}
