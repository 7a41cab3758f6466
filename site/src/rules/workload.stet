// Plays the week forward, and those after it, to see which tickets get done. In each half hour at
// the desk, an agent works on whichever of their unfinished tickets is due first.
import ./clocks { is_running }
import ./diaries { Diary, attended, diary, is_free, is_missed }
import ./rota { is_assumed_free }
import ./slots { week_end }
import ./team { Agent }
import ./week { Handover, Ticket, Week }

// `worked` has the slots that are spent on the ticket before its clock runs out. `handover` is the
// ticket's, unless that would be missed.
pub data Progress {
  key id: Int,
  ticket: Ticket,
  handover: Handover?,
  deadline: Int,
  worked: List<Int> = [],
}

// The slots of work that there's no time for.
pub fn Progress.left(self) -> Int { @ticket.effort - @worked.size }

// The clock ran out before this board began, so nothing that's done to the board can help.
pub fn Progress.is_overdue(self) -> Bool { @deadline <= 0 }

pub fn Progress.is_late(self) -> Bool { @left() > 0 and not @is_overdue() }

// The slots of work that are counted on shifts that are only assumed.
pub fn Progress.assumed(self) -> Int { @worked.count(slot => slot >= week_end) }

pub fn Progress.holder_at(self, slot: Int) -> Agent {
  claim match @handover {
    some(meeting) if meeting.span().to <= slot => result == meeting.to
    else => result == @ticket.owner
  }

  if @handover is some(handover) and handover.at < slot { handover.to } else { @ticket.owner }
}

pub fn Progress.occupies(self, agent: Agent, slot: Int) -> Bool {
  @holder_at(slot) == agent and @worked.has(slot)
}

spec fn has_desk_time(week: Week, agent: Agent, slot: Int) -> Bool {
  is_free(week, agent, slot) or is_assumed_free(week.number, agent, slot)
}

spec fn could_work(week: Week, progress: Progress, slot: Int) -> Bool {
  is_running(progress.ticket.clock, week.number, slot)
    and has_desk_time(week, progress.holder_at(slot), slot)
}

// The work that's counted could really be done: no more than is needed, each half hour once,
// before the deadline, and while whoever holds the ticket is at their desk.
spec fn is_possible(week: Week, progress: Progress) -> Bool {
  (ticket, worked) = (progress.ticket, progress.worked)
  progress.deadline == ticket.clock.deadline_in(week.number)
    and progress.handover == attended(week, ticket.owner, ticket.handover)
    and worked.size <= ticket.effort
    and (every i in 1..worked.size { worked[i - 1] < worked[i] })
    and every slot in worked {
      0 <= slot < progress.deadline and could_work(week, progress, slot)
    }
}

spec fn are_apart(first: Progress, second: Progress) -> Bool {
  every slot in second.worked { not takes_holder(first, second, slot) }
}

// Whoever holds the ticket in this slot is working on the other one.
spec fn takes_holder(other: Progress, progress: Progress, slot: Int) -> Bool {
  other.worked.has(slot) and other.holder_at(slot) == progress.holder_at(slot)
}

// A ticket gets each half hour that it could use, unless it's done by then or a more urgent one
// has that half hour.
spec fn wastes_no_time(week: Week, progress: Progress, more_urgent: [Progress]) -> Bool {
  (ticket, worked) = (progress.ticket, progress.worked)
  every slot: Int {
    if could_work(week, progress, slot) and not worked.has(slot) {
      (worked.size == ticket.effort and worked.all(it => it < slot))
        or any other in more_urgent { takes_holder(other, progress, slot) }
    }
  }
}

// A tie goes to the older ticket.
spec fn is_more_urgent(first: Progress, second: Progress) -> Bool {
  if first.deadline == second.deadline { return first.id < second.id }
  first.deadline < second.deadline
}

// Every ticket's progress, the most urgent first. Letting each ticket in turn take the earliest
// time that's left comes to the same as giving each half hour to the most urgent ticket.
pub fn forecast(week: Week) -> List<Progress> {
  claim every id, ticket in week.tickets { result.any(it => it.id == id and it.ticket == ticket) }
  claim every progress in result { week.tickets.get(progress.id) == progress.ticket }
  claim every progress in result { is_possible(week, progress) }
  claim every i in 0..result.size { wastes_no_time(week, result[i], result[..i]) }
  claim every j in 0..result.size {
    every i in 0..j { is_more_urgent(result[i], result[j]) }
  }

  // Nobody works on two tickets at once.
  claim every j in 0..result.size {
    every i in 0..j { are_apart(result[i], result[j]) }
  }

  // If a handover is missed, all the work that's counted is the owner's, in their own desk time.
  claim every progress in result {
    owner = progress.ticket.owner
    if is_missed(week, owner, progress.ticket.handover) {
      every slot in progress.worked {
        progress.occupies(owner, slot) and has_desk_time(week, owner, slot)
      }
    }
  }

  // No work is counted from before the board, and an overdue ticket takes nobody's time.
  claim every progress in result {
    every slot in progress.worked { slot >= 0 and not progress.is_overdue() }
  }

  var queue = week.tickets.map((id, ticket) => (ticket.clock.deadline_in(week.number), id))
  queue.sort()
  diaries = Agent.all.map(agent => diary(week, agent))
  var done = List<Progress>()
  for at, (deadline, id) in queue {
    invariant done.size == at and every it in done { is_possible(week, it) }
    invariant every i in 0..at { wastes_no_time(week, done[i], done[..i]) }
    invariant every i in 0..at {
      done[i].id == queue[i].1 and week.tickets.get(done[i].id) == done[i].ticket
    }

    done.push(work_on(week, id, week.tickets[id], deadline, diaries, done))
  }

  done
}

fn work_on(
  week: Week,
  id: Int,
  ticket: Ticket,
  deadline: Int,
  diaries: [Diary],
  more_urgent: [Progress],
) -> Progress {
  proved require deadline == ticket.clock.deadline_in(week.number)
    and diaries.size == Agent.all.size
  proved require every agent: Agent {
    every slot: Int {
      diaries[Int(agent)].is_at_desk(slot) == is_free(week, agent, slot)
    }
  }

  claim result.id == id and result.ticket == ticket and is_possible(week, result)
  claim every other in more_urgent { are_apart(other, result) }
  claim wastes_no_time(week, result, more_urgent)

  handover = attended(week, ticket.owner, ticket.handover)
  var progress = Progress { id, ticket, handover, deadline }
  taken = taken_slots(progress, more_urgent)
  first = max(ticket.clock.start_in(week.number), 0)
  for slot in first..deadline {
    invariant is_possible(week, progress) and every seen in progress.worked { seen < slot }
    invariant every seen in first..slot {
      if could_work(week, progress, seen) { progress.worked.has(seen) or taken.has(seen) }
    }

    if progress.left() == 0 { break }
    holder = progress.holder_at(slot)
    is_at_desk = if slot < week_end {
      diaries[Int(holder)].is_at_desk(slot)
    } else {
      is_assumed_free(week.number, holder, slot)
    }

    if is_at_desk and not taken.has(slot) { progress.worked.push(slot) }
  }

  progress
}

fn taken_slots(progress: Progress, more_urgent: [Progress]) -> Set<Int> {
  claim every slot: Int {
    result.has(slot) == any other in more_urgent { takes_holder(other, progress, slot) }
  }

  var taken = Set<Int>()
  for other in more_urgent {
    for slot in other.worked {
      if other.holder_at(slot) == progress.holder_at(slot) { taken.add(slot) }
    }
  }

  taken
}
