// Answers the lead's question for everybody at once: what would this day off cost?
import ./changes { changed }
import ./clashes { Clash, find_clashes, is_no_worse }
import ./diaries { Booking, diary, is_at_work, is_booked }
import ./slots { whole_week, workdays }
import ./team { Agent }
import ./week { Leave, Week }
import ./workload { forecast }

// The agent would have been there, on that day, for some of a callback or a handover.
spec fn loses_a_meeting(week: Week, leave: Leave) -> Bool {
  any promise: Booking {
    promise.purpose is :callback(_) | :handover(_)
      and is_booked(week, leave.agent, promise)
      and any slot in promise.span.from..promise.span.to {
        leave.span().has(slot) and is_at_work(week, leave.agent, slot)
      }
  }
}

// The clashes that each day of leave would add or worsen. Leave that's already given is left out.
pub fn leave_costs(week: Week) -> Map<Leave, List<Clash>> {
  // A day that's shown as clear breaks nothing.
  claim every leave: Leave {
    if risk(result.get(leave)) == :clear { is_no_worse(changed(week, :toggle_leave(leave)), week) }
  }

  // A day that leaves a customer or a colleague waiting is red, whatever was wrong already.
  claim every leave: Leave {
    if loses_a_meeting(week, leave) { risk(result.get(leave)) == :promises }
  }

  before = find_clashes(week)
  var costs = Map<Leave, List<Clash>>()
  for agent in Agent.all {
    for day in 0..workdays {
      leave = Leave { agent, day }
      if week.leave.has(leave) { continue }
      after = find_clashes(changed(week, :toggle_leave(leave)))
      costs[leave] = after.filter(clash => clash.is_new(before))
    }
  }

  costs
}

pub type Risk = given | clear | phones | promises

pub fn risk(cost: read List<Clash>?) -> Risk {
  clashes = cost else return :given
  if clashes.is_empty() { return :clear }
  if clashes.all(clash => clash.trouble == :uncovered) { :phones } else { :promises }
}

// The slots at the desk that no ticket can use.
pub fn spare_time(week: Week, agent: Agent) -> Int {
  (own, work) = (diary(week, agent), forecast(week))
  idle = whole_week.parts_where(slot => {
    own.is_at_desk(slot) and not work.any(it => it.occupies(agent, slot))
  })

  idle.sum(stretch => stretch.length())
}
