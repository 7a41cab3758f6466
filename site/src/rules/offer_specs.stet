// What each of a colleague's answers has to mean. The code that makes offers is proved against
// these, so they call none of it.
import ./answers { Answer, Need, Offer, Proposal }
import ./changes { Change, changed }
import ./clash_finder { find_clashes }
import ./clashes { Clash }
import ./diaries { Purpose, is_at_work, is_free }
import ./slots { Period, Slot, Span }
import ./team { Agent, has_skill }
import ./troubles { is_no_worse }
import ./week { Handover, Job, Week }

pub spec fn is_about(clash: Clash, job: Job) -> Bool {
  match clash.trouble {
    :late(id, _) => job == :ticket(id)
    :double_booked(_, first, second) => names_job(first, job) or names_job(second, job)
    :absent(_, purpose) => names_job(purpose, job)
    :unbriefed(_, id) => job == :block(id)
    :uncovered => false
  }
}

spec fn names_job(purpose: Purpose, job: Job) -> Bool {
  purpose == :handover(job) or (job is :block(id) and purpose == :callback(id))
}

pub spec fn has_to_themselves(week: Week, job: Job, agent: Agent) -> Bool {
  match job {
    :ticket(id) => week.tickets.get(id) is some(it) and it.owner == agent and it.handover is none
    :block(id) => week.blocks.get(id) is some(it) and it.owner == agent and it.handover is none
  }
}

// Nothing goes wrong after the offer that didn't before. In the list too, it adds no clash, makes
// none worse, and doesn't leave this one as it was. What it says of the outcome is so.
pub spec fn only_helps(week: Week, clash: Clash, offer: Offer) -> Bool {
  opaque

  tried = changed(week, offer.change)
  (before, after) = (find_clashes(week), find_clashes(tried))
  is_no_worse(tried, week)
    and after.size <= before.size
    and is_all_that_remains(offer.remains, clash, after)
    and tells_if_late(offer, after)
    and every left in after {
      (any earlier in before { left.is_part_of(earlier) }) and not clash.is_part_of(left)
    }
}

pub spec fn is_all_that_remains(remains: Clash?, clash: Clash, after: [Clash]) -> Bool {
  (if remains is some(whole) { after.has(whole) and whole.is_part_of(clash) })
    and every left in after {
      if left.is_part_of(clash) { remains is some(whole) and left.is_part_of(whole) }
    }
}

// An offer that books or cancels a ticket's handover never hides that the ticket would be late.
pub spec fn tells_if_late(offer: Offer, after: [Clash]) -> Bool {
  opaque

  :hand_over(:ticket(id), _) = offer.change else return offer.late is none
  told = offer.late else return not reports_late(after, id)
  after.has(told) and told.trouble is :late(told_id, _) and told_id == id
}

spec fn reports_late(clashes: [Clash], ticket_id: Int) -> Bool {
  any clash in clashes { clash.trouble is :late(id, _) and id == ticket_id }
}

// Nobody is given work that they can't do, and all of the stretch that's shown is really free.
// All that a job's owner can offer is to keep it.
pub spec fn is_fair(
  week: Week,
  need: Need,
  colleague: Agent,
  change: Change,
  shown: Span?,
) -> Bool {
  opaque

  if need is :job(kept) and week.owner_of(kept) == colleague {
    return change == :hand_over(kept, none) and shown is none
  }

  stretch = shown else return false
  (every slot in stretch.from..stretch.to { has_time(week, need, colleague, slot) })
    and match need {
      :job(job) => change is :hand_over(handed, some(handover))
        and handed == job
        and handover.to == colleague
        and stretch.has(handover.at)
        and (if week.skill_for(job) is some(skill) { has_skill(colleague, skill) })
        and not would_miss(week, job, colleague)
      :phones(_) =>
        change is :cover_phones(agent, span, _) and agent == colleague and span == stretch
    }
}

// The same job goes to the same colleague, but they meet in this half hour of the same stretch.
pub spec fn is_moved_to(at: Slot, suggested: Offer, choice: Offer) -> Bool {
  suggested.change is :hand_over(job, some(handover))
    and suggested.stretch is some(stretch)
    and stretch.has(at)
    and choice.change == :hand_over(job, Handover { to: handover.to, at })
    and choice.stretch == suggested.stretch
}

// If the offer's handover could be held in this half hour, it would do harm there, or no good.
pub spec fn is_no_use_at(at: Slot, week: Week, clash: Clash, offer: Offer) -> Bool {
  if offer.change is :hand_over(job, some(handover)) and offer.stretch is some(it) and it.has(at) {
    cannot_be_offered(week, clash, :hand_over(job, Handover { to: handover.to, at }))
  }
}

// The colleague could take the phones in this slot, or meet the job's owner before it's too late.
pub spec fn has_time(week: Week, need: Need, colleague: Agent, slot: Int) -> Bool {
  match need {
    :job(job) => {
      is_in_time(week, job, slot)
        and is_free(unplanned(week, job), colleague, slot)
        and week.owner_of(job) is some(owner)
        and is_free(unplanned(week, job), owner, slot)
    }
    :phones(span) => span.has(slot) and is_free(week, colleague, slot)
  }
}

// A new handover replaces the job's old one, so that doesn't count as being busy.
spec fn unplanned(week: Week, job: Job) -> Week { changed(week, :hand_over(job, none)) }

// A meeting in this slot is over by the time that the clock runs out, or the callback begins.
spec fn is_in_time(week: Week, job: Job, slot: Int) -> Bool {
  match job {
    :ticket(id) =>
      week.tickets.get(id) is some(it) and slot + 1 <= it.clock.deadline_in(week.number)
    :block(id) => week.blocks.get(id) is some(it) and slot + 1 <= it.span.from
  }
}

spec fn would_miss(week: Week, job: Job, colleague: Agent) -> Bool {
  job is :block(id)
    and week.blocks.get(id) is some(call)
    and any slot in call.span.from..call.span.to {
      not is_at_work(unplanned(week, job), colleague, slot)
    }
}

// A refusal gives a reason that's true. So a search that refused everybody couldn't be proved.
pub spec fn is_truthful(
  week: Week,
  clash: Clash,
  need: Need,
  colleague: Agent,
  answer: Answer,
) -> Bool {
  opaque

  match (answer, need) {
    (:offer(_), _) => true
    (_, :job(job)) if week.owner_of(job) == colleague =>
      ends_in(week, clash, :hand_over(job, none), answer)
    (:lacks_skill(skill), :job(job)) =>
      week.skill_for(job) == skill and not has_skill(colleague, skill)
    (:not_free, :job(job)) => would_miss(week, job, colleague)
    (:not_free, :phones(_)) | (:no_shared_time, :job(_)) => every slot: Int {
      not has_time(week, need, colleague, slot)
    }
    (_, :phones(_)) => was_tried(week, clash, need, colleague, answer)
    (_, :job(job)) => was_tried(week, clash, need, colleague, answer) and every at: Slot {
      if has_time(week, need, colleague, at) {
        does_no_better(week, clash, :hand_over(job, Handover { to: colleague, at }), answer)
      }
    }
  }
}

// No part of the colleague's free time that reaches an end of the span could be offered instead, if
// it's longer, or as long and earlier. After a refusal, none at all could.
pub spec fn covers_most(
  week: Week,
  clash: Clash,
  span: Span,
  colleague: Agent,
  answer: Answer,
) -> Bool {
  opaque

  every part: Period {
    if (part.from == span.from or part.to == span.to) and beats(part, answer) {
      is_ruled_out(week, clash, span, colleague, part)
    }
  }
}

spec fn beats(part: Span, answer: Answer) -> Bool {
  if answer is :offer(offer) and offer.stretch is some(given) {
    longer_by = (part.to - part.from) - (given.to - given.from)
    longer_by > 0 or (longer_by == 0 and part.from < given.from)
  } else {
    true
  }
}

pub spec fn is_ruled_out(
  week: Week,
  clash: Clash,
  span: Span,
  colleague: Agent,
  part: Period,
) -> Bool {
  opaque

  (any slot in part.from..part.to { not has_time(week, :phones(span), colleague, slot) })
    or cannot_be_offered(week, clash, turn_on_phones(clash, colleague, part))
}

// Cover relieves the agent who's double-booked, or in a gap, all who have the duty and are away.
pub spec fn turn_on_phones(clash: Clash, colleague: Agent, part: Period) -> Change {
  match clash.trouble {
    :double_booked(agent, _, _) => :cover_phones(colleague, part, [agent])
    else => :cover_phones(colleague, part, Agent.all)
  }
}

spec fn was_tried(week: Week, clash: Clash, need: Need, colleague: Agent, refusal: Answer) -> Bool {
  any proposal: Proposal {
    is_fair(week, need, colleague, proposal.change, proposal.stretch)
      and ends_in(week, clash, proposal.change, refusal)
  }
}

// The change would turn out as the refusal says.
pub spec fn ends_in(week: Week, clash: Clash, change: Change, refusal: Answer) -> Bool {
  opaque

  (before, after) = (find_clashes(week), find_clashes(changed(week, change)))
  match refusal {
    :too_little_time => is_among(clash, after)
    :would_cause(harm) =>
      not is_among(clash, after) and after.has(harm) and not is_among(harm, before)
    :would_split =>
      not is_among(clash, after) and not adds(before, after) and splits(clash, before, after)
    else => false
  }
}

// Whatever the reason, the change is no good. It leaves the clash as it was, adds one or splits
// one.
pub spec fn cannot_be_offered(week: Week, clash: Clash, change: Change) -> Bool {
  opaque

  (before, after) = (find_clashes(week), find_clashes(changed(week, change)))
  is_among(clash, after) or adds(before, after) or splits(clash, before, after)
}

// The change couldn't be offered either, and wouldn't even help if that's the reason given.
pub spec fn does_no_better(week: Week, clash: Clash, change: Change, refusal: Answer) -> Bool {
  opaque

  if refusal == :too_little_time { return is_among(clash, find_clashes(changed(week, change))) }
  cannot_be_offered(week, clash, change)
}

spec fn is_among(clash: Clash, clashes: [Clash]) -> Bool {
  any other in clashes { clash.is_part_of(other) }
}

spec fn adds(before: [Clash], after: [Clash]) -> Bool {
  any left in after { not is_among(left, before) }
}

pub spec fn splits(clash: Clash, before: [Clash], after: [Clash]) -> Bool {
  opaque

  after.size > before.size
    or not (is_all_that_remains(none, clash, after)
      or any whole in after { is_all_that_remains(whole, clash, after) })
}
