import ../sim/offices { GroupFigures }

fn only(gifts: Int, usual_dollars: Int) -> Text {
  idle = GroupFigures { people: 1, gifts: 0, usual_dollars: 1 }
  giving = GroupFigures { people: 10_000, gifts, usual_dollars }
  summary(Office { groups: [idle, giving, idle, idle], failing_percent: 30 })
}

expect summary(offices.sample) == "About 449 gifts, worth $42,500, before appeals and matching."

// The sizes average 1.7334375 of usual.
expect only(0, 50) == "About 0 gifts, worth $0, before appeals and matching."
expect only(1, 86) == "About 1 gift, worth $100, before appeals and matching."
expect only(1, 87) == "About 1 gift, worth $200, before appeals and matching."
expect only(5_000, 10_000) == "About 5,000 gifts, worth $86,671,900, before appeals and matching."
