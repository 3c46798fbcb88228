// What an office's donors can never do, in any rehearsal and whatever staff have done in it.
part of rehearsals

spec fn donor_numbers(rehearsal: Rehearsal, group: Group) -> [Int] {
  first = crowd.first_number(group)
  range_list(first, first + rehearsal.script.office.figures(group).people)
}

spec fn is_numbered_in(gift: Gift, group: Group) -> Bool {
  crowd.first_number(group) <= gift.donor < crowd.first_number(group) + 10_000
}

proof fn is_on_the_roll(rehearsal: Rehearsal, gift: Gift) {
  require crowd.is_from_office(gift, rehearsal.script.office)
  claim donor_numbers(rehearsal, crowd.group_of(gift.donor)).has(gift.donor)

  group = crowd.group_of(gift.donor)
  prove donor_numbers(rehearsal, group)[gift.donor - crowd.first_number(group)] == gift.donor
}

// So a group with no people never gives.
pub proof fn no_group_outgrows_its_people(rehearsal: Rehearsal, group: Group) {
  spec given = rehearsal.ledger.gifts.filter(gift => is_numbered_in(gift, group))
  claim facts.people(given) <= rehearsal.script.office.figures(group).people
  claim if rehearsal.script.office.figures(group).people == 0 { given.is_empty() }

  prove every gift in rehearsal.ledger.gifts {
    if is_numbered_in(gift, group) { donor_numbers(rehearsal, group).has(gift.donor) }
  } by {
    is_on_the_roll(rehearsal, gift)
  }

  statements.no_fewer_names_than_people(given, donor_numbers(rehearsal, group))
}

// Each gift was drawn from one group's people, and its donor is among no other's.
pub proof fn nobody_is_in_two_groups(rehearsal: Rehearsal, gift: Gift, group: Group) {
  require rehearsal.ledger.gifts.has(gift)
  claim donor_numbers(rehearsal, group).has(gift.donor) == (group == crowd.group_of(gift.donor))
  claim is_numbered_in(gift, group) == (group == crowd.group_of(gift.donor))
  claim gift.is_first_time == (crowd.group_of(gift.donor) == :newcomers)

  is_on_the_roll(rehearsal, gift)
}

pub proof fn an_offer_out_of_reach_pays_nothing(rehearsal: Rehearsal, id: Size) {
  require id < rehearsal.ledger.pools.size
  require reach.shortfall(rehearsal.script.office, rehearsal.ledger.pools[id].offer) is not none
  claim facts.owed(rehearsal.ledger, id) == 0
  claim every share in rehearsal.ledger.pools[id].shares { share == 0 }

  offer = rehearsal.ledger.pools[id].offer
  prove every gift in rehearsal.ledger.gifts { not qualifies(gift, offer) }
  counted = rehearsal.ledger.gifts.filter(
    gift => gift.status == :confirmed and offer.opens <= gift.minute < offer.closes
  )
  everyone = donor_numbers(rehearsal, :newcomers)
    + donor_numbers(rehearsal, :regulars)
    + donor_numbers(rehearsal, :lapsed)
    + donor_numbers(rehearsal, :patrons)
  prove every gift in counted { everyone.has(gift.donor) } by { is_on_the_roll(rehearsal, gift) }
  statements.no_fewer_names_than_people(counted, everyone)
}
