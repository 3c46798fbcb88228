import ../sim/sponsors { usual_offers }

test "an offer comes back from its form unchanged" {
  for offer in usual_offers { expect OfferForm(offer).offer() == offer }
}

const filled = OfferForm { sponsor: " Acme ", cap: "10.01" }

expect filled.offer().sponsor == "Acme" and filled.offer().cap == 1_001
expect OfferForm { ..filled, sponsor: " " }.offer() fails Problem.no_sponsor
expect OfferForm { ..filled, cap: " " }.offer() fails Problem.no_cap
expect OfferForm { ..filled, opens: 60, closes: 60 }.offer() fails Problem.closes_too_soon
expect OfferForm { ..filled, kind: :bonus }.offer() fails Problem.no_donors
expect OfferForm { ..filled, kind: :bonus, donors: "100,001" }.offer() fails Problem.bad_donors
expect OfferForm { ..filled, cap: "10,000,000.01" }.offer() fails Problem.bad_cap

// A field that the form isn't showing can't stop it.
expect OfferForm { ..filled, kind: :bonus, donors: "9", smallest_gift: "0" }.offer() succeeds

type Amount = Cents where it > 0

// Otherwise saving it untouched would count as a change, and undo its plan.
test "any offer that the form has saved comes back from it unchanged" (
  drawn: OfferForm,
  cap: Amount,
  smallest: Amount?,
  most: Amount?,
  donors: DonorTarget,
) {
  form = OfferForm {
    ..drawn,
    cap: money.exact(cap),
    smallest_gift: smallest.map(it => money.exact(it)) else "",
    most_per_gift: most.map(it => money.exact(it)) else "",
    donors: donors.with_commas(),
  }

  offer = form.offer() catch _ { return }
  expect OfferForm(offer).offer() == offer
}
