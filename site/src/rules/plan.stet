import json { Json }
import ./accepting { is_on_offer }
import ./answers { Offer }
import ./changes { Change, changed, ticket_after }
import ./clash_finder { find_clashes }
import ./clashes { Clash }
import ./moving_on { Preview, next_week, preview }
import ./offer_specs { only_helps }
import ./slots { last_week }
import ./troubles { is_no_worse }
import ./week { Week }
import ./workload { forecast }

// The agreed week, and the trial that's laid over it, if there is one. A change only ever reaches
// the trial, and only keeping it or moving on replaces the agreed week.
pub type Plan { pub readonly agreed: Week, trial: Week? = none }
  claim every method except [keep, move_on] { identical(@agreed, old @agreed) }

pub fn Plan.new(take agreed: Week) -> Plan { Plan { agreed } }

// The week that the planner shows.
pub fn Plan.week(self) -> Week { @trial else @agreed }

pub fn Plan.is_on_trial(self) -> Bool { @trial is not none }

// A trial that's changed back to the agreed week ends by itself.
pub fn Plan.try_out(edit self, change: Change) {
  claim identical(@agreed, old @agreed)
  claim @week() == changed(old @week(), change)

  // So in the week that's shown, no clock is reset or extended, and a job keeps its effort and
  // skill.
  claim every id, ticket in (old @week()).tickets {
    @week().tickets.get(id) == ticket_after(change, id, ticket)
      and if @week().tickets.get(id) is some(now) { now.clock == ticket.clock }
  }

  tried = changed(@week(), change)
  @trial = if tried == @agreed { none } else { tried }
}

// Takes up an offer to settle a clash, and says whether it did. It may have been worked out for
// another week, such as one with a drag in it, or one that another tab has changed since.
pub fn Plan.accept(edit self, clash: Clash, offer: Offer) -> Bool {
  spec after = changed(old @week(), offer.change)
  claim result == is_on_offer(old @week(), clash, offer)
  claim if result { @week() == after } else { identical(self, old self) }
  claim if result {
    is_no_worse(after, old @week()) and only_helps(old @week(), clash, offer)
  }

  if not is_on_offer(@week(), clash, offer) { return false }
  @try_out(offer.change)
  true
}

pub fn Plan.keep(edit self) {
  claim identical(@agreed, old @week()) and not @is_on_trial()

  self = Plan(@week())
}

pub fn Plan.abandon(edit self) {
  claim identical(@week(), old @agreed) and not @is_on_trial()

  @trial = none
}

pub fn Plan.can_move_on(self) -> Bool { not @is_on_trial() and @agreed.number < last_week }

// Starts the next week, and says whether it did. Another tab may have changed the plan since the
// preview was shown.
pub fn Plan.move_on(edit self, shown: Preview) -> Bool {
  claim result
    == (not old @is_on_trial() and old @agreed.number < last_week and preview(old @agreed) == shown)
  claim if result {
    identical(@agreed, next_week(old @agreed)) and not @is_on_trial()
  } else {
    identical(self, old self)
  }

  // The week that she gets is the one that the preview described.
  claim if result {
    @week() == shown.next
      and forecast(@week()) == shown.carried
      and find_clashes(@week()) == shown.clashes
  }

  if not @can_move_on() { return false }
  current = preview(@agreed)
  if current != shown { return false }
  self = Plan(current.next)
  true
}

pub Plan is Json { is_saved = true }
