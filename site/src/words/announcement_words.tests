import ../rules/offers { Audience, Match, Offer, Rate }
import ../rules/rule_fixtures { bonus, matching }

fn three_sponsors() -> Ledger {
  welcome = matching(70_001, Match { rate: :triple, audience: :first_time, smallest_gift: 1_050 })
  Ledger([matching(100), bonus(500_000, donors: 9), Offer { ..welcome, sponsor: "Birch" }])
}

fn worded(statement: Statement, ledger: Ledger) -> Text {
  announcement(Post(statement, ledger, 65), ledger)
}

fn announced(topic: Topic, figure: Int) -> Text {
  worded(Statement { topic, figure }, three_sponsors())
}

fn corrected(topic: Topic, figure: Int, confirmed: Int) -> Text {
  correction(Statement { topic, figure }, confirmed, three_sponsors(), 65)
}

test announced {
  :raised, 5_000_000      => "Together we've reached $50,000 today, counting our sponsors' matches. Thank you!"
  :donors, 1_000          => "We've reached 1,000 donors today. Thank you, every one!"
  :first_time_donors, 200 => "We've reached 200 first-time donors today. Welcome!"
  :unlocked(1), 500_000   => "You did it! You've unlocked the whole $5,000 bonus from The Board."
  :unlocked(2), 70_001    => "You did it! You've unlocked the whole $700.01 match from Birch."
  :match_left(2), 50_000  => "As of 7:05 am, Birch has at least $500 left to match gifts until midnight: $3 per $1 for first-time donors giving $10.50 or more."
}

test corrected {
  :raised, 2_500_000, 2_499_999 => "Correction: we announced $25,000 raised. After reversed payments, the confirmed figure at 7:05 am is $24,999.99."
  :donors, 100, 99              => "Correction: we announced 100 donors. After reversed payments, the confirmed figure at 7:05 am is 99."
  :first_time_donors, 200, 175  => "Correction: we announced 200 first-time donors. After reversed payments, the confirmed figure at 7:05 am is 175."
  :unlocked(1), 500_000, 0      => "Correction: we announced $5,000 from The Board. After reversed payments, the confirmed figure at 7:05 am is $0."
}

// Each term takes a few values, including the one that the wording may leave unsaid.
fn every_kind_of_match() -> List<Offer> {
  var offered = List<Offer>()
  for rate in Rate.all {
    for audience in Audience.all {
      for (smallest_gift, most_per_gift) in [
        (0, none), (0, some(500)), (500, none), (500, some(900)),
      ] {
        offer = matching(50_000, Match { rate, audience, smallest_gift, most_per_gift })
        for closes in [66, 360, 780, day.length] { offered.push(Offer { ..offer, closes }) }
      }
    }
  }

  offered
}

// Otherwise a reader couldn't tell from it whether their gift will be matched, or by how much.
test "offers that would treat a later gift differently never share a call to action" {
  call = Statement { topic: :match_left(0), figure: 50_000 }
  offered = every_kind_of_match()
  texts = Set.of(offered.map(offer => worded(call, Ledger([offer]))))
  expect texts.size == offered.size
}
