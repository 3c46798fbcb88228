fn gifts_text(group: Group, bookings: [Booking], from: Minute, to: Minute) -> Text {
  expected_gifts(group, offices.sample.figures(group), prompts_for(bookings), from, to).to_fixed(2)
}

expect gifts_text(:regulars, [], 0, day.length) == "220.00"
expect gifts_text(:regulars, [], 420, 360) == "0.00"

// The noon hour has 1.4 eighteenths of the day's 45.
expect gifts_text(:lapsed, [], 360, 420) == "3.50"

test "half of an appeal's gifts come within its half life, and none before it" {
  at_eight = [Booking { appeal: :win_back, minute: 120 }]
  expect gifts_text(:lapsed, at_eight, 0, 120) == gifts_text(:lapsed, [], 0, 120)
  expect gifts_text(:lapsed, [], 120, 145) == "1.04"
  expect gifts_text(:lapsed, at_eight, 120, 145) == "26.04"
}

test "an appeal is weakened by the one before it, whichever was booked first" {
  prompts = prompts_for([
    Booking { appeal: :social, minute: 165 },
    Booking { appeal: :newsletter, minute: 120 },
    Booking { appeal: :calls, minute: 780 },
  ])
  expect prompts.map(prompt => prompt.strength) == [1.0, 0.75, 1.25]
}

test "twice the people answer an appeal with twice the gifts, and give no more without one" {
  at_eight = prompts_for([Booking { appeal: :win_back, minute: 120 }])
  doubled = GroupFigures { people: 2_400, gifts: 45, usual_dollars: 50 }
  expect expected_gifts(:lapsed, doubled, at_eight, 120, 145).to_fixed(2) == "51.04"
}
