// The check on an offer as it's taken, since the week may have changed after it was made.
import ./answers { Need, Offer }
import ./clash_finder { find_clashes }
import ./clashes { Clash }
import ./meeting_times { meeting_choices, rescheduled }
import ./offer_specs { is_fair, only_helps }
import ./offers { find_remedies }
import ./team { Agent }
import ./week { Week }

// Whether this is one of the clash's offers, as it's suggested or at another time in its list.
pub fn is_on_offer(week: Week, clash: Clash, offer: Offer) -> Bool {
  claim if result { only_helps(week, clash, offer) }
  claim every remedy in find_remedies(week, clash) {
    if find_clashes(week).has(clash) and remedy.offers().any(it => it.1 == offer) { result }
  }

  // Any time that she can pick is taken, and only with the right person while both are free.
  claim every remedy in find_remedies(week, clash) {
    every made in remedy.offers() {
      is_listed = meeting_choices(week, clash, made.1).any(it => it.1 == offer)
      if find_clashes(week).has(clash) and is_listed { result }
    }
  }

  claim if result {
    any remedy in find_remedies(week, clash) {
      any reply in remedy.answers {
        is_fair(week, remedy.need, reply.0, offer.change, offer.stretch)
      }
    }
  }

  find_clashes(week).has(clash)
    and find_remedies(week, clash).any(
      remedy => remedy.answers.any(it => it.1 is :offer(made) and allows(week, clash, made, offer))
    )
}

fn allows(week: Week, clash: Clash, suggested: Offer, offer: Offer) -> Bool {
  claim if offer == suggested { result }
  claim if meeting_choices(week, clash, suggested).any(it => it.1 == offer) { result }
  claim if result and offer != suggested { only_helps(week, clash, offer) }
  claim every need: Need {
    every colleague: Agent {
      if result and is_fair(week, need, colleague, suggested.change, suggested.stretch) {
        is_fair(week, need, colleague, offer.change, offer.stretch)
      }
    }
  }

  if offer == suggested { return true }
  :hand_over(_, some(picked)) = offer.change else return false
  rescheduled(week, clash, suggested, picked.at, find_clashes(week)) == offer
}
