// Ends one week's board and starts the next, with the clocks still running.
import ./clash_finder { find_clashes }
import ./clashes { Clash }
import ./diaries { is_missed }
import ./rota { usual_week }
import ./slots { last_week, slots_per_week, week_end }
import ./team { Agent }
import ./week { Ticket, Week }
import ./workload { Progress, forecast }

spec fn last_holder(week: Week, ticket: Ticket) -> Agent {
  if is_missed(week, ticket.owner, ticket.handover) { return ticket.owner }
  ticket.handover?.to else ticket.owner
}

pub fn next_week(week: Week) -> Week {
  require week.number < last_week
  claim result.number == week.number + 1
  claim result.blocks == usual_week(week.number + 1).blocks and result.leave.is_empty()
  claim result.shift_of == usual_week(week.number + 1).shift_of

  // No work is lost or made up. So a ticket closes just if the board finishes it.
  claim every progress in forecast(week) {
    carried = result.tickets.get(progress.id)?.effort else 0
    progress.worked.count(slot => slot < week_end) + carried == progress.ticket.effort
  }

  // What's carried is the same ticket, with whoever held it as the board ended.
  claim every id, now in result.tickets {
    week.tickets.get(id) is some(was)
      and now == Ticket { ..was, effort: now.effort, owner: last_holder(week, was), handover: none }
  }

  // No deadline moves, so each is just a week nearer.
  claim every id, now in result.tickets {
    week.tickets.get(id) is some(was)
      and now.clock.deadline_in(result.number)
        == was.clock.deadline_in(week.number) - slots_per_week
  }

  var tickets = Map<Int, Ticket>()
  work = forecast(week)
  prove every it in work { it.holder_at(week_end) == last_holder(week, it.ticket) }
  for at, progress in work {
    invariant every seen in work[..at] { tickets.get(seen.id) == carried_over(seen) }
    invariant every id, _ in tickets { work[..at].any(it => it.id == id) }

    if carried_over(progress) is some(ticket) { tickets[progress.id] = ticket }
  }

  number = week.number + 1
  usual = usual_week(number)
  Week { number, blocks: usual.blocks, shift_of: usual.shift_of, tickets }
}

fn carried_over(progress: Progress) -> Ticket? {
  claim progress.worked.count(slot => slot < week_end) + (result?.effort else 0)
    == progress.ticket.effort

  // Work that was only counted on assumed shifts hasn't been done.
  effort = progress.left() + progress.assumed()
  if effort == 0 { return none }
  Ticket { ..progress.ticket, effort, owner: progress.holder_at(week_end), handover: none }
}

// What moving on would do. `carried` and `clashes` are as the next week would open with them.
pub data Preview {
  next: Week,
  closed: Map<Int, Ticket>,
  carried: List<Progress>,
  clashes: List<Clash>,
}

pub fn preview(week: Week) -> Preview {
  require week.number < last_week
  claim identical(result.next, next_week(week))
  claim result.carried == forecast(result.next) and result.clashes == find_clashes(result.next)
  claim every id: Int {
    result.closed.get(id) == if result.next.tickets.has(id) { none } else { week.tickets.get(id) }
  }

  next = next_week(week)
  closed = week.tickets.filter((id, _) => not next.tickets.has(id))
  Preview { closed, carried: forecast(next), clashes: find_clashes(next), next }
}
