import json
import ../rules/day { Minute }
import ../words/announcement_words { announcement }
import ./rehearsals { Rehearsal }
import ./sim_fixtures { sample_with }
import ./sponsors { usual_offers }

// The offers are drawn from the usual five, so that twins and unchanged saves are common.
type Step =
  | extend(pick: u8)
  | publish(pick: u8)
  | add(usual: u8)
  | change(pick: u8, usual: u8)
  | remove(pick: u8)
  | set_office(regulars: u8)
  | skip_and_go_back

type Steps = List<Step> where it.size <= 24

// What staff would expect of one offer. It moves with its row, and is never renumbered.
data Planned { offer: Offer, closes: Minute, call: Text? = none }

fn unplanned(offer: Offer) -> Planned { Planned { offer, closes: offer.closes } }

fn call_for(rehearsal: Rehearsal, offer: Size) -> Text? {
  post = try rehearsal.bulletin.posts.first_where(it => it.statement.topic == :match_left(offer))
  announcement(post, rehearsal.ledger)
}

fn revise(edit rehearsal: Rehearsal, revision: Revision) {
  rehearsal = Rehearsal(revision.apply_to(rehearsal.script))
}

fn take_step(edit rehearsal: Rehearsal, edit model: List<Planned>, step: Step) {
  match step {
    :add(usual) => {
      offer = usual_offers[usual % 5]
      model.push(unplanned(offer))
      revise(edit rehearsal, :add(offer))
    }
    :set_office(regulars) => {
      office = sample_with(:regulars, regulars, regulars, 50)
      revise(edit rehearsal, :set_office(office))
      expect rehearsal.script.office == office
    }
    :skip_and_go_back => {
      rehearsal.run_until(60)
      for offer in 0..model.size { rehearsal.make(:extend(offer)) }
      rehearsal = Rehearsal(rehearsal.script.rewound(0))
    }
    _ if model.is_empty() => {}
    :extend(pick) => {
      id = pick % model.size
      if rehearsal.make(:extend(id)) { model[id].closes += 60 }
    }
    :publish(pick) => {
      id = pick % model.size
      call = Statement { topic: :match_left(id), figure: model[id].offer.cap }
      if rehearsal.make(:publish(call)) { model[id].call = call_for(rehearsal, id) }
    }
    :change(pick, usual) => {
      (id, offer) = (pick % model.size, usual_offers[usual % 5])
      if offer != model[id].offer { model[id] = unplanned(offer) }
      revise(edit rehearsal, :change(id, offer))
    }
    :remove(pick) => {
      id = pick % model.size
      _ = model.remove(id)
      revise(edit rehearsal, :remove(id))
    }
  }
}

test "each offer keeps its own plan, word for word, until it's changed or removed" (steps: Steps) {
  var rehearsal = Rehearsal(Script {}), model = usual_offers.map(offer => unplanned(offer))
  for step in [Step.publish(1), :extend(1), :extend(2), :publish(0)] + steps {
    take_step(edit rehearsal, edit model, step)
    expect rehearsal.script.offers == model.map(it => it.offer)
    expect rehearsal.ledger.pools.map(pool => pool.offer.closes) == model.map(it => it.closes)
    expect List.filled_by(model.size, id => call_for(rehearsal, id)) == model.map(it => it.call)
    expect rehearsal.bulletin.posts.size == model.count(it => it.call is not none)
    expect Rehearsal(json.decode<Script>(json.encode(rehearsal.script))) == rehearsal
  }
}
