// Looks for a time at which a ticket or a callback could be handed to a colleague.
import ./answers { Answer, Proposal }
import ./changes { changed }
import ./clash_finder { find_clashes }
import ./clashes { Clash }
import ./diaries { Diary, attended, diary }
import ./judging { best_of, judge }
import ./offer_specs { has_time, is_fair, is_truthful, only_helps }
import ./slots { Slot, Span, week_end }
import ./team { Agent, has_skill }
import ./week { Handover, Job, Week }

pub fn ask_to_keep(week: Week, clash: Clash, job: Job) -> Answer {
  proposal = Proposal { change: :hand_over(job, none), stretch: none }
  judge(week, clash, proposal, find_clashes(week))
}

pub fn ask_to_take(week: Week, clash: Clash, job: Job, colleague: Agent) -> Answer {
  proved require week.owner_of(job) != colleague
  claim is_truthful(week, clash, :job(job), colleague, result)
  claim if result is :offer(offer) { only_helps(week, clash, offer) }
  claim if result is :offer(offer) {
    is_fair(week, :job(job), colleague, offer.change, offer.stretch)
  }

  if week.skill_for(job) is some(skill) and not has_skill(colleague, skill) {
    return :lacks_skill(skill)
  }

  // The new handover would replace the job's old one, whose half hour is then free again.
  unplanned = changed(week, :hand_over(job, none))
  giver = diary(unplanned, week.owner_of(job) else panic("a clash names a job that's gone"))
  taker = diary(unplanned, colleague)
  if job is :block(id) and not taker.works_through(week.blocks[id].span) { return :not_free }

  (best_time, too_late) = handover_times(week, job)
  shared = shared_time(giver, taker, too_late)
  prove every slot: Int {
    shared.any(it => it.has(slot)) == has_time(week, :job(job), colleague, slot)
  }

  if shared.is_empty() { return :no_shared_time }
  proposals = meetings(job, colleague, shared, best_time)

  // There's at least one meeting to try, so a refusal is about something that was tried.
  prove shared[0].has(shared[0].from)
  prove 0 <= shared[0].from < week_end
  prove not proposals.is_empty()

  // Without this step, only the longer search finds that each meeting is fair.
  prove every stretch in shared {
    every slot in stretch.from..stretch.to { has_time(week, :job(job), colleague, slot) }
  }

  prove every it in proposals { is_fair(week, :job(job), colleague, it.change, it.stretch) }

  // A meeting is wanted near the time that the job comes up. But one that replaces a missed
  // handover should first do what that was for, and get the ticket done.
  best_of(week, clash, proposals, counts_lateness: has_missed_handover(week, job))
}

fn has_missed_handover(week: Week, job: Job) -> Bool {
  :ticket(id) = job else return false
  ticket = week.tickets[id]
  attended(week, ticket.owner, ticket.handover) != ticket.handover
}

// A handover is never booked on a shift that's only assumed, however late the deadline is.
fn shared_time(giver: Diary, taker: Diary, too_late: Int) -> List<Span> {
  claim every stretch in result { 0 <= stretch.from < stretch.to <= week_end }
  claim every slot: Int {
    result.any(it => it.has(slot))
      == (0 <= slot < min(too_late, week_end) and giver.is_at_desk(slot) and taker.is_at_desk(slot))
  }

  in_time = Span { from: 0, to: min(too_late, week_end) }
  in_time.parts_where(slot => giver.is_at_desk(slot) and taker.is_at_desk(slot))
}

// The best time for a job's handover, which is when the job comes up, and the time from which one
// is of no use, because the clock has run out or the callback has begun.
fn handover_times(week: Week, job: Job) -> (Int, Int) {
  match job {
    :ticket(id) => {
      window = week.tickets[id].clock.window(week.number)
      (window.from, window.to)
    }
    :block(id) => (week.blocks[id].span.from, week.blocks[id].span.from)
  }
}

// Each half hour of the shared time, the nearest to `best_time` first.
fn meetings(job: Job, colleague: Agent, shared: [Span], best_time: Int) -> List<Proposal> {
  claim every proposal in result {
    proposal.change is :hand_over(handed, some(handover))
      and handed == job
      and handover.to == colleague
      and proposal.stretch is some(stretch)
      and shared.has(stretch)
      and stretch.has(handover.at)
  }

  claim every at: Slot {
    if shared.any(stretch => stretch.has(at)) {
      result.any(it => it.change == :hand_over(job, Handover { to: colleague, at }))
    }
  }

  var times = List<(Int, Span)>()
  for index, stretch in shared {
    invariant every done in shared[..index] {
      every slot in done.from..done.to { times.has((slot, done)) }
    }

    for at in stretch.from..stretch.to {
      invariant every time in times { shared.has(time.1) and time.1.has(time.0) }

      times.push((at, stretch))
    }
  }

  times.sort_by(((at, _)) => (at - best_time).abs())
  times.map(((at, stretch)) => {
    Proposal { change: :hand_over(job, Handover { to: colleague, at }), stretch }
  })
}
