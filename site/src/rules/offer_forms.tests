import ../sim/scripts { usual_offers }

test "an offer comes back from its form unchanged" {
  for offer in usual_offers { expect OfferForm(offer).offer() == offer }
}

const filled = OfferForm { sponsor: " Acme ", cap: 10.01 }

expect filled.offer().sponsor == "Acme" and filled.offer().cap == 1_001
expect OfferForm { ..filled, sponsor: " " }.offer() fails Problem.no_sponsor
expect OfferForm { ..filled, cap: none }.offer() fails Problem.no_cap
expect OfferForm { ..filled, opens: 60, closes: 60 }.offer() fails Problem.closes_too_soon
expect OfferForm { ..filled, kind: :bonus }.offer() fails Problem.no_donors

// Otherwise saving it untouched would count as a change, and undo its plan.
test "any offer that the form has saved comes back from it unchanged" (form: OfferForm) {
  offer = form.offer() catch _ { return }
  expect OfferForm(offer).offer() == offer
}
