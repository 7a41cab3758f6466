// The other times at which an offer's handover could be held, which Meet at lists.
import ./answers { Offer, Proposal }
import ./clash_finder { find_clashes }
import ./clashes { Clash }
import ./judging { judge }
import ./offer_specs { is_moved_to, is_no_use_at, only_helps }
import ./slots { Slot }
import ./week { Handover, Week }

// An offer's handover as it would be in each half hour that she can pick, earliest first.
pub fn meeting_choices(week: Week, clash: Clash, offer: Offer) -> List<(Slot, Offer)> {
  claim every it in result {
    is_moved_to(it.0, offer, it.1) and only_helps(week, clash, it.1)
  }

  claim every it in result {
    rescheduled(week, clash, offer, it.0, find_clashes(week)) == it.1
  }

  claim every i in 1..result.size { result[i - 1].0 < result[i].0 }
  claim every at: Slot {
    result.any(it => it.0 == at) or is_no_use_at(at, week, clash, offer)
  }

  // The list has the time that's suggested, so it can start there.
  claim if only_helps(week, clash, offer) and offer.change is :hand_over(_, some(handover)) {
    if is_moved_to(handover.at, offer, offer) { result.any(it => it.0 == handover.at) }
  }

  stretch = offer.stretch else return []
  before = find_clashes(week)
  var choices = List<(Slot, Offer)>()
  for at in stretch.from..stretch.to {
    if rescheduled(week, clash, offer, at, before) is some(choice) { choices.push((at, choice)) }
  }

  choices
}

// Being free isn't enough, since a meeting takes time from other work. So another time in the
// stretch is judged as any offer is.
pub fn rescheduled(week: Week, clash: Clash, offer: Offer, at: Slot, before: [Clash]) -> Offer? {
  proved require before == find_clashes(week)
  claim match result {
    some(choice) => is_moved_to(at, offer, choice) and only_helps(week, clash, choice)
    none => is_no_use_at(at, week, clash, offer)
  }

  :hand_over(job, some(suggested)) = offer.change else return none
  stretch = try offer.stretch
  if not stretch.has(at) { return none }
  proposal = Proposal { change: :hand_over(job, Handover { ..suggested, at }), stretch }
  if judge(week, clash, proposal, before) is :offer(choice) { choice } else { none }
}
