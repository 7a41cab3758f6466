// Looks for colleagues who could take something over to settle a clash. The search only proposes.
// Each proposal is played out on a copy of the week, and is dropped if it does any harm.
import ./answers { Answer, Need, Offer, Proposal, Remedy, best_rank }
import ./changes { changed }
import ./clashes { Clash, find_clashes, is_no_worse, reports_gap, reports_late }
import ./diaries { Diary, Purpose, attended, diary }
import ./offer_specs {
  cannot_be_offered, covers_most, does_no_better, ends_in, has_time, has_to_themselves, is_about,
  is_all_that_remains, is_fair, is_moved_to, is_no_use_at, is_ruled_out, is_truthful, only_helps,
  splits, tells_if_late, turn_on_phones,
}
import ./slots { Period, Slot, Span, week_end }
import ./team { Agent, has_skill }
import ./week { Handover, Job, Week }

pub fn find_remedies(week: Week, clash: Clash) -> List<Remedy> {
  claim every remedy in result {
    every reply in remedy.answers {
      if reply.1 is :offer(offer) { only_helps(week, clash, offer) }
    }
  }

  claim every remedy in result {
    every reply in remedy.answers {
      if reply.1 is :offer(offer) {
        is_fair(week, remedy.need, reply.0, offer.change, offer.stretch)
      }
    }
  }

  claim every remedy in result {
    every reply in remedy.answers { is_truthful(week, clash, remedy.need, reply.0, reply.1) }
  }

  claim every remedy in result {
    if remedy.need is :phones(span) {
      every reply in remedy.answers { covers_most(week, clash, span, reply.0, reply.1) }
    }
  }

  // Nobody who might help with a ticket or a callback is overlooked, so an empty list won't do.
  claim every job: Job {
    result.any(it => it.need == :job(job)) == is_about(clash, job)
  }

  claim every remedy in result {
    if remedy.need is :job(job) {
      every agent: Agent {
        remedy.answers.any(it => it.0 == agent) != has_to_themselves(week, job, agent)
      }
    }
  }

  needs(clash).map(need => {
    answers = colleagues(week, clash, need).map(it => (it, ask(week, clash, need, it)))
    Remedy { need, answers: answers.sorted_by(it => it.1.rank(counts_lateness: true)) }
  })
}

// An offer's handover as it would be in each half hour that she can pick, earliest first.
pub fn meeting_choices(week: Week, clash: Clash, offer: Offer) -> List<(Slot, Offer)> {
  claim every it in result {
    is_moved_to(it.0, offer, it.1) and only_helps(week, clash, it.1)
  }

  claim every it in result {
    rescheduled(week, clash, offer, it.0, find_clashes(week)) == it.1
  }

  claim every i in 1..result.size { result[i - 1].0 < result[i].0 }
  claim every at: Slot {
    result.any(it => it.0 == at) or is_no_use_at(at, week, clash, offer)
  }

  // The list has the time that's suggested, so it can start there.
  claim if only_helps(week, clash, offer) and offer.change is :hand_over(_, some(handover)) {
    if is_moved_to(handover.at, offer, offer) { result.any(it => it.0 == handover.at) }
  }

  stretch = offer.stretch else return []
  before = find_clashes(week)
  var choices = List<(Slot, Offer)>()
  for at in stretch.from..stretch.to {
    if rescheduled(week, clash, offer, at, before) is some(choice) { choices.push((at, choice)) }
  }

  choices
}

// Being free isn't enough, since a meeting takes time from other work. So another time in the
// stretch is judged as any offer is.
fn rescheduled(week: Week, clash: Clash, offer: Offer, at: Slot, before: [Clash]) -> Offer? {
  proved require before == find_clashes(week)
  claim match result {
    some(choice) => is_moved_to(at, offer, choice) and only_helps(week, clash, choice)
    none => is_no_use_at(at, week, clash, offer)
  }

  :hand_over(job, some(suggested)) = offer.change else return none
  stretch = try offer.stretch
  if not stretch.has(at) { return none }
  proposal = Proposal { change: :hand_over(job, Handover { ..suggested, at }), stretch }
  if judge(week, clash, proposal, before) is :offer(choice) { choice } else { none }
}

// Whether this is one of the clash's offers, as it's suggested or at another time in its list.
pub fn is_on_offer(week: Week, clash: Clash, offer: Offer) -> Bool {
  claim if result { only_helps(week, clash, offer) }
  claim every remedy in find_remedies(week, clash) {
    if find_clashes(week).has(clash) and remedy.offers().any(it => it.1 == offer) { result }
  }

  // Any time that she can pick is taken, and only with the right person while both are free.
  claim every remedy in find_remedies(week, clash) {
    every made in remedy.offers() {
      is_listed = meeting_choices(week, clash, made.1).any(it => it.1 == offer)
      if find_clashes(week).has(clash) and is_listed { result }
    }
  }

  claim if result {
    any remedy in find_remedies(week, clash) {
      any reply in remedy.answers {
        is_fair(week, remedy.need, reply.0, offer.change, offer.stretch)
      }
    }
  }

  find_clashes(week).has(clash)
    and find_remedies(week, clash).any(
      remedy => remedy.answers.any(it => it.1 is :offer(made) and allows(week, clash, made, offer))
    )
}

fn allows(week: Week, clash: Clash, suggested: Offer, offer: Offer) -> Bool {
  claim if offer == suggested { result }
  claim if meeting_choices(week, clash, suggested).any(it => it.1 == offer) { result }
  claim if result and offer != suggested { only_helps(week, clash, offer) }
  claim every need: Need {
    every colleague: Agent {
      if result and is_fair(week, need, colleague, suggested.change, suggested.stretch) {
        is_fair(week, need, colleague, offer.change, offer.stretch)
      }
    }
  }

  if offer == suggested { return true }
  :hand_over(_, some(picked)) = offer.change else return false
  rescheduled(week, clash, suggested, picked.at, find_clashes(week)) == offer
}

// What could change hands to settle a clash. Any one of them would do.
fn needs(clash: Clash) -> List<Need> {
  purposes: List<Purpose> = match clash.trouble {
    :late(id, _) => return [:job(:ticket(id))]
    :double_booked(_, first, second) => if first == second { [first] } else { [first, second] }
    :absent(_, purpose) => [purpose]
    :unbriefed(_, id) => [:callback(id)]
    :uncovered => [:phones]
  }

  purposes.filter_map(purpose => need_behind(purpose, clash.span))
}

fn need_behind(purpose: Purpose, span: Span) -> Need? {
  match purpose {
    :phones => :phones(span)
    :rest => none
    :callback(id) => :job(:block(id))
    :handover(job) => :job(job)
  }
}

// Everyone who might be asked, which leaves out whoever the work would come from. A job's owner is
// asked if it's being handed over, since they could keep it instead.
fn colleagues(week: Week, clash: Clash, need: Need) -> List<Agent> {
  claim if need is :job(job) {
    every agent: Agent { result.has(agent) != has_to_themselves(week, job, agent) }
  }

  giver: Agent? = match (need, clash.trouble) {
    (:job(job), _) => if week.handover_of(job) is none { week.owner_of(job) } else { none }
    (_, :double_booked(agent, _, _)) => agent
    else => none
  }

  Agent.all.filter(agent => agent != giver)
}

fn ask(week: Week, clash: Clash, need: Need, colleague: Agent) -> Answer {
  claim is_truthful(week, clash, need, colleague, result)
  claim if need is :phones(span) { covers_most(week, clash, span, colleague, result) }
  claim if result is :offer(offer) { only_helps(week, clash, offer) }
  claim if result is :offer(offer) { is_fair(week, need, colleague, offer.change, offer.stretch) }

  match need {
    :job(job) if week.owner_of(job) == colleague => ask_to_keep(week, clash, job)
    :job(job) => ask_to_take(week, clash, job, colleague)
    :phones(span) => ask_to_cover(week, clash, span, colleague)
  }
}

fn ask_to_keep(week: Week, clash: Clash, job: Job) -> Answer {
  proposal = Proposal { change: :hand_over(job, none), stretch: none }
  judge(week, clash, proposal, find_clashes(week))
}

fn ask_to_take(week: Week, clash: Clash, job: Job, colleague: Agent) -> Answer {
  proved require week.owner_of(job) != colleague
  claim is_truthful(week, clash, :job(job), colleague, result)
  claim if result is :offer(offer) { only_helps(week, clash, offer) }
  claim if result is :offer(offer) {
    is_fair(week, :job(job), colleague, offer.change, offer.stretch)
  }

  if week.skill_for(job) is some(skill) and not has_skill(colleague, skill) {
    return :lacks_skill(skill)
  }

  // The new handover would replace the job's old one, whose half hour is then free again.
  unplanned = changed(week, :hand_over(job, none))
  giver = diary(unplanned, week.owner_of(job) else panic("a clash names a job that's gone"))
  taker = diary(unplanned, colleague)
  if job is :block(id) and not taker.works_through(week.blocks[id].span) { return :not_free }

  (best_time, too_late) = handover_times(week, job)
  shared = shared_time(giver, taker, too_late)
  prove every slot: Int {
    shared.any(it => it.has(slot)) == has_time(week, :job(job), colleague, slot)
  }

  if shared.is_empty() { return :no_shared_time }
  proposals = meetings(job, colleague, shared, best_time)

  // There's at least one meeting to try, so a refusal is about something that was tried.
  prove shared[0].has(shared[0].from)
  prove 0 <= shared[0].from < week_end
  prove not proposals.is_empty()
  prove every it in proposals { is_fair(week, :job(job), colleague, it.change, it.stretch) }

  // A meeting is wanted near the time that the job comes up. But one that replaces a missed
  // handover should first do what that was for, and get the ticket done.
  best_of(week, clash, proposals, counts_lateness: has_missed_handover(week, job))
}

fn has_missed_handover(week: Week, job: Job) -> Bool {
  :ticket(id) = job else return false
  ticket = week.tickets[id]
  attended(week, ticket.owner, ticket.handover) != ticket.handover
}

// A handover is never booked on a shift that's only assumed, however late the deadline is.
fn shared_time(giver: Diary, taker: Diary, too_late: Int) -> List<Span> {
  claim every stretch in result { 0 <= stretch.from < stretch.to <= week_end }
  claim every slot: Int {
    result.any(it => it.has(slot))
      == (0 <= slot < min(too_late, week_end) and giver.is_at_desk(slot) and taker.is_at_desk(slot))
  }

  in_time = Span { from: 0, to: min(too_late, week_end) }
  in_time.parts_where(slot => giver.is_at_desk(slot) and taker.is_at_desk(slot))
}

// The best time for a job's handover, which is when the job comes up, and the time from which one
// is of no use, because the clock has run out or the callback has begun.
fn handover_times(week: Week, job: Job) -> (Int, Int) {
  match job {
    :ticket(id) => {
      window = week.tickets[id].clock.window(week.number)
      (window.from, window.to)
    }
    :block(id) => (week.blocks[id].span.from, week.blocks[id].span.from)
  }
}

// Each half hour of the shared time, the nearest to `best_time` first.
fn meetings(job: Job, colleague: Agent, shared: [Span], best_time: Int) -> List<Proposal> {
  claim every proposal in result {
    proposal.change is :hand_over(handed, some(handover))
      and handed == job
      and handover.to == colleague
      and proposal.stretch is some(stretch)
      and shared.has(stretch)
      and stretch.has(handover.at)
  }

  claim every at: Slot {
    if shared.any(stretch => stretch.has(at)) {
      result.any(it => it.change == :hand_over(job, Handover { to: colleague, at }))
    }
  }

  var times = List<(Int, Span)>()
  for index, stretch in shared {
    invariant every done in shared[..index] {
      every slot in done.from..done.to { times.has((slot, done)) }
    }

    for at in stretch.from..stretch.to {
      invariant every time in times { shared.has(time.1) and time.1.has(time.0) }

      times.push((at, stretch))
    }
  }

  times.sort_by(((at, _)) => (at - best_time).abs())
  times.map(((at, stretch)) => {
    Proposal { change: :hand_over(job, Handover { to: colleague, at }), stretch }
  })
}

// Offers the longest part of the colleague's free time that's harmless, and the earliest of those.
fn ask_to_cover(week: Week, clash: Clash, span: Span, colleague: Agent) -> Answer {
  claim is_truthful(week, clash, :phones(span), colleague, result)
  claim covers_most(week, clash, span, colleague, result)
  claim if result is :offer(offer) { only_helps(week, clash, offer) }
  claim if result is :offer(offer) {
    is_fair(week, :phones(span), colleague, offer.change, offer.stretch)
  }

  own = diary(week, colleague)
  free = span.parts_where(slot => own.is_at_desk(slot))
  if free.is_empty() { return :not_free }

  prove every part: Period {
    if part.from < span.from or part.to > span.to {
      is_ruled_out(week, clash, span, colleague, part)
    }
  } by {
    prove not has_time(week, :phones(span), colleague, part.from)
      or not has_time(week, :phones(span), colleague, part.to - 1)
  }

  // A part that reaches neither end would leave the clash in two, so only the ends are tried.
  before = find_clashes(week)
  for length in reverse 1..=span.length() {
    invariant every tried: Period {
      if (tried.from == span.from or tried.to == span.to) and tried.to - tried.from > length {
        is_ruled_out(week, clash, span, colleague, tried)
      }
    }

    for at, from in [span.from, span.to - length] {
      invariant every tried: Period {
        is_seen = (at > 0 and tried.from == span.from) or (at > 1 and tried.to == span.to)
        if is_seen and tried.to - tried.from == length {
          is_ruled_out(week, clash, span, colleague, tried)
        }
      }

      part = Span { from, to: from + length }
      if not own.is_at_desk_through(part) { continue }
      answer = judge(week, clash, cover(clash, colleague, part), before)
      if answer is :offer(_) { return answer }
    }
  }

  // No part will do, so the reason that's given is about a whole stretch.
  best_of(
    week,
    clash,
    free.map(stretch => cover(clash, colleague, stretch)),
    counts_lateness: false,
  )
}

fn cover(clash: Clash, colleague: Agent, stretch: Period) -> Proposal {
  claim result.change == turn_on_phones(clash, colleague, stretch)

  // In a gap, anybody who has the duty isn't there to do it.
  relieved: List<Agent> = if clash.trouble is :double_booked(agent, _, _) {
    [agent]
  } else {
    Agent.all
  }

  Proposal { change: :cover_phones(colleague, stretch, relieved), stretch }
}

// The answer that ranks best, and the first of those if there's a tie.
fn best_of(week: Week, clash: Clash, proposals: [Proposal], counts_lateness: Bool) -> Answer {
  claim if result is :offer(offer) { only_helps(week, clash, offer) }
  claim if result is :offer(offer) {
    proposals.any(it => it.change == offer.change and it.stretch == offer.stretch)
  }

  claim result is :offer(_)
    or proposals.is_empty()
    or any it in proposals { ends_in(week, clash, it.change, result) }
  claim result is :offer(_)
    or every it in proposals { does_no_better(week, clash, it.change, result) }

  before = find_clashes(week)
  var best = Answer.too_little_time
  for at, proposal in proposals {
    invariant if at == 0 {
      best == :too_little_time
    } else {
      best is :offer(_) or any it in proposals[..at] { ends_in(week, clash, it.change, best) }
    }

    invariant best is :offer(_)
      or every it in proposals[..at] { does_no_better(week, clash, it.change, best) }
    invariant if best is :offer(offer) { only_helps(week, clash, offer) }

    answer = judge(week, clash, proposal, before)
    if answer.rank(counts_lateness) < best.rank(counts_lateness) { best = answer }
    if best.rank(counts_lateness) == best_rank { break }
  }

  best
}

// Plays a proposal out on a copy of the week. Every offer comes from here. The caller passes the
// week's own clashes, so that a search finds them only once.
fn judge(week: Week, clash: Clash, proposal: Proposal, before: [Clash]) -> Answer {
  proved require before == find_clashes(week)
  claim if result is :offer(offer) {
    only_helps(week, clash, offer)
      and offer.change == proposal.change
      and offer.stretch == proposal.stretch
  }

  claim result is :offer(_) or ends_in(week, clash, proposal.change, result)
  claim result is :offer(_) or cannot_be_offered(week, clash, proposal.change)
  claim result is :offer(_) or does_no_better(week, clash, proposal.change, result)

  tried = changed(week, proposal.change)
  answer = verdict(clash, proposal, before, find_clashes(tried))
  prove if answer is :offer(_) { is_no_worse(tried, week) }
  answer
}

fn verdict(clash: Clash, proposal: Proposal, before: [Clash], after: [Clash]) -> Answer {
  claim if result is :offer(offer) { is_all_that_remains(offer.remains, clash, after) }
  claim if result is :offer(offer) { tells_if_late(offer, after) }
  claim if result == :would_split { splits(clash, before, after) }

  // No customer who was being looked after is let down for the sake of another.
  claim if result is :offer(_) {
    every id: Int {
      if reports_late(after, id) { reports_late(before, id) }
    }
  }

  claim if result is :offer(_) {
    every slot: Int {
      if reports_gap(after, slot) { reports_gap(before, slot) }
    }
  }

  if after.any(left => clash.is_part_of(left)) { return :too_little_time }
  if after.first_where(left => left.is_new(before)) is some(harm) { return :would_cause(harm) }

  // Covering only the middle of a clash would turn it into two. The count alone may not show that,
  // since the same cover can settle another clash.
  parts = after.filter(left => left.is_part_of(clash))
  remains = parts.first_where(whole => parts.all(part => part.is_part_of(whole)))
  is_split = remains is none and not parts.is_empty()
  if is_split or after.size > before.size { return :would_split }
  late = after.first_where(
    it => it.trouble is :late(id, _)
      and proposal.change is :hand_over(job, _)
      and job == :ticket(id)
  )
  :offer(Offer { change: proposal.change, stretch: proposal.stretch, remains, late })
}
