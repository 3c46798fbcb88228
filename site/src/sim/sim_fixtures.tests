// Offices for the other tests to build on, and a reading of the forecast that they share.
import ../forecast/evidence { Evidence }
import ../forecast/forecasts { Forecaster }
import ./offices { FailingPercent, Group, GroupFigures, Office, UsualDollars }
import ./rehearsals { Rehearsal }

// The sample office, with other figures for one group.
pub fn sample_with(group: Group, people: Int, gifts: Int, usual_dollars: Int) -> Office {
  var groups = offices.sample.groups
  groups[Int(group)] = GroupFigures { people, gifts, usual_dollars }
  Office { ..offices.sample, groups }
}

// Any small office can be drawn this way, and small groups are where people run out.
pub data SmallGroup { people: u8, gifts: u8, usual_dollars: UsualDollars }
pub data SmallOffice { groups: [SmallGroup; 4], failing_percent: FailingPercent }

pub fn SmallOffice.office(self) -> Office {
  var groups = offices.sample.groups
  for i, drawn in @groups {
    (people, gifts) = (Int(drawn.people), Int(drawn.gifts))
    groups[i] = GroupFigures {
      people,
      gifts: min(gifts, 5 * people),
      usual_dollars: drawn.usual_dollars,
    }
  }

  Office { groups, failing_percent: @failing_percent }
}

// The cents of an offer that go unused on average, as the advice reckons them.
pub fn mean_unused(rehearsal: Rehearsal, id: Size) -> Int {
  evidence = Evidence.seen_in(rehearsal)
  Forecaster(evidence, :rough).mean_unused(id, evidence.standings[id].offer, evidence.prompts)
}
