// The colleagues who could settle the selected clash, and why the others can't.
import avatar { Avatar }
import ../clash_words
import ../rules/answers { Answer, Offer, Remedy }
import ../rules/meeting_times { meeting_choices }
import ../rules/team { Agent }
import ../state/dragging
import ../state/planner
import ../state/selection
import ../state/viewing
import ../words
import ./meet_at { MeetAt }

pub view Remedies() {
  <div class="remedies">
    for i, remedy in selection.remedies key i { <Colleagues remedy={remedy}/> }
    if selection.offers.is_empty() {
      <p class="stuck">
        "Nobody can take this on as things stand. Try moving or lengthening a shift, or moving the booking."
      </p>
    }
  </div>
}

view Colleagues(remedy: Remedy) {
  <h3>
    match remedy.need {
      :job(job) => "Hand over {clash_words.job_name(planner.week, job)}"
      :phones(_) => "Cover the phones"
    }
  </h3>
  for (colleague, answer) in remedy.answers key colleague {
    if answer is :offer(offer) {
      <OfferCard colleague={colleague} suggested={offer}/>
    } else {
      <p class="refusal"><b>{colleague.label}</b>" {outcome(answer)}"</p>
    }
  }
}

// The pick is the card's own, so it never reaches the plan, and it goes when the clash is left.
view OfferCard(colleague: Agent, suggested: Offer) {
  var pick: Int? = none

  // This plays the week out for each half hour, so it waits until a drag is let go.
  live choices = if selection.clash is some(clash) and dragging.preview is none {
    meeting_choices(planner.week, clash, suggested)
  } else {
    []
  }

  // The words, the list and the button all use this, so what's booked is what was shown.
  live offer = @choices.first_where(it => it.0 == @pick)?.1 else suggested

  task forget_when_the_week_changes {
    restart on planner.week

    @pick = none
  }

  (terms, label) = offer_words(colleague.label, @offer)

  <div class="offer agent {colleague.name}" role="group" aria-label="{colleague.label}’s offer">
    <Avatar name={colleague.label}/>
    <p class="outcome"><b>{colleague.label}</b>" {outcome(:offer(@offer))}"</p>
    <small>{terms}</small>
    <MeetAt offer={@offer} times={@choices.map(it => Int(it.0))} on.pick={@pick = value}/>
    <button class="small" on.click={accept(@offer, event)}>{label}</button>
  </div>
}

// An offer's terms, and the label of the button that takes it.
fn offer_words(name: Str, offer: Offer) -> (Text, Text) {
  stretch = offer.stretch else return ("That cancels the handover.", "Leave it with {name}")
  when = words.period(viewing.calendar, stretch)
  if offer.change is :hand_over(_, some(handover)) {
    meeting = words.time(viewing.calendar, handover.at)
    ("Both are free {when}. They’d meet at {meeting} for 30 min.", "Hand to {name}")
  } else {
    ("Free {when}.", "Put {name} on the phones")
  }
}

// The second half of a double click would land on whichever offer had moved into this one's place.
fn accept(offer: Offer, click: PointerEvent) {
  if click.click_count <= 1 and selection.clash is some(clash) { planner.accept(clash, offer) }
}

fn outcome(answer: Answer) -> Text {
  match answer {
    :offer(offer) => if offer.remains is some(left) {
      "helps, but leaves it {words.length(left.size())} short"
    } else if offer.late is some(late) {
      "settles it, but {clash_words.clause(late)}"
    } else {
      "settles it"
    }
    :lacks_skill(skill) => "doesn’t do {skill.label}"
    :no_shared_time => "shares no free time early enough"
    :not_free => "isn’t free then"
    :too_little_time => "hasn’t enough time to help"
    :would_split => "could, but that would split a clash in two"
    :would_cause(clash) => "could, but then {clash_words.clause(clash)}"
  }
}
