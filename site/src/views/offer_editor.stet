// A form for adding an offer or changing one, before the day starts.
import widgets/dialog
import ../room
import ../rules/day { Minute }
import ../rules/offer_forms { Kind, OfferForm, Problem }
import ../rules/offers { Audience, Offer, Rate }
import ../sim/revisions { Revision }
import ../words/offer_words { problem_text }

// An id past the end of the offers adds a new one.
pub view OfferEditor(id: Size) {
  live existing: Offer? = room.rehearsal.script.offers.get(id)
  var form = if @existing is some(offer) { OfferForm(offer) } else { OfferForm {} }
  var problem: Problem? = none

  fn save() {
    offer = @form.offer() catch found {
      @problem = found
      return
    }

    finish(if @existing is none { :add(offer) } else { :change(id, offer) })
  }

  fn finish(revision: Revision) {
    room.revise(revision)
    room.close_dialog()
  }

  <dialog.AlertDialog aria-label="Offer" on.close={room.close_dialog()}>
    <form on.submit={save()} on.input={@problem = none}>
      <h2>
        if @existing is none { "Add an offer" } else { "Change this offer" }
      </h2>
      <label class="whole">"Sponsor" <input value={edit @form.sponsor}/></label>
      <label>
        "Kind"
        <select value={edit @form.kind}>
          for kind in Kind.all { <option value={kind.name}>{kind.label}</option> }
        </select>
      </label>
      <NumberField
        label="Total in dollars"
        text={edit @form.cap}
        is_refused={@problem == :bad_cap}
        inputmode="decimal"
      />
      <TimeField label="Opens" minute={edit @form.opens}/>
      <TimeField label="Closes" minute={edit @form.closes}/>
      match @form.kind {
        :matching => <MatchFields form={edit @form} problem={@problem}/>
        :bonus => <NumberField
          label="Donors needed"
          text={edit @form.donors}
          is_refused={@problem == :bad_donors}
          inputmode="numeric"
        />
      }
      if @problem is some(problem) {
        <p class="alert danger" role="alert">{problem_text(problem)}</p>
      }
      if @existing is not none {
        <p class="muted">
          "Changing or removing this offer undoes its own extension and announcements."
        </p>
      }
      <footer>
        if @existing is not none {
          <button type="button" class="ghost remove" on.click={finish(:remove(id))}>
            "Remove"
          </button>
        }
        <button type="button" on.click={room.close_dialog()}>"Cancel"</button>
        <button class="primary">"Save"</button>
      </footer>
    </form>
  </dialog.AlertDialog>
}

view MatchFields(edit form: OfferForm, problem: Problem?) {
  <label>
    "Rate"
    <select value={edit @form.rate}>
      for rate in Rate.all { <option value={rate.name}>{rate.label}</option> }
    </select>
  </label>
  <label>
    "For"
    <select value={edit @form.audience}>
      for audience in Audience.all { <option value={audience.name}>{audience.label}</option> }
    </select>
  </label>
  <NumberField
    label="Smallest gift"
    text={edit @form.smallest_gift}
    is_refused={problem == :bad_smallest_gift}
    inputmode="decimal"
    placeholder="Any"
  />
  <NumberField
    label="Most per gift"
    text={edit @form.most_per_gift}
    is_refused={problem == :bad_most_per_gift}
    inputmode="decimal"
    placeholder="No limit"
  />
}

view NumberField(label: Str, edit text: Text, is_refused: Bool, ...input) {
  <label>
    {label} <input aria-invalid={is_refused} autofocus={is_refused} value={edit @text} .../>
  </label>
}

view TimeField(label: Str, edit minute: Minute) {
  <label>
    {label}
    <select value={edit @minute}>
      for time in 0..=day.length by 30 { <option value={time}>{day.spoken_time(time)}</option> }
    </select>
  </label>
}
