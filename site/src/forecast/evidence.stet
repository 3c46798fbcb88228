// What the day has shown so far. It's only what staff can see, which is their donors' figures, the
// ledger and the appeals, and never the seed. It's read once, so that many plans can be tried on
// it.
import ../rules/day { Minute }
import ../rules/figures
import ../rules/ledger { Ledger }
import ../rules/offers { Offer }
import ../sim/offices { Office }
import ../sim/plan { Prompt }
import ../sim/rehearsals { Rehearsal }
import ./bonus_tallies { BonusTally }
import ./match_tallies { MatchTally }
import ./tallies { Tally }
import ./turnouts { Turnout }

// `standings` is in the offers' order.
pub data Evidence {
  office: Office,
  prompts: List<Prompt>,
  now: Minute,
  turnout: Turnout,
  standings: List<Standing>,
}

// The cents that a sponsor owes now, and would owe if every pending payment cleared.
pub data Standing { offer: Offer, owed: Int, owed_if_cleared: Int, tally: Tally }

pub fn Evidence.new(office: Office, ledger: Ledger, prompts: [Prompt], now: Minute) -> Evidence {
  Evidence {
    office,
    prompts,
    now,
    turnout: Turnout(office, ledger.gifts, prompts, now),
    standings: List.filled_by(ledger.pools.size, id => Standing(office, ledger, id)),
  }
}

pub fn Evidence.seen_in(rehearsal: Rehearsal) -> Evidence {
  Evidence(rehearsal.script.office, rehearsal.ledger, rehearsal.prompts(), rehearsal.now())
}

fn Standing.new(office: Office, ledger: Ledger, id: Size) -> Standing {
  (pool, owed) = (ledger.pools[id], figures.owed(ledger, id))
  (owed_if_cleared, tally): (Int, Tally) = match pool.offer.terms {
    :matching(_) => (pool.used, :matching(MatchTally(office, ledger, id, owed)))
    :bonus(target) => {
      people = BonusTally(office, ledger, id, target)
      (people.owed_if_cleared(), :bonus(people))
    }
  }

  Standing { offer: pool.offer, owed, owed_if_cleared, tally }
}
