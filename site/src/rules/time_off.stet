// Answers the lead's question for everybody at once: what would this day off cost?
import ./changes { changed }
import ./clash_finder { find_clashes }
import ./clashes { Clash }
import ./diaries { Booking, Purpose, diary, is_at_work, is_booked, is_missed }
import ./slots { whole_week, workdays }
import ./team { Agent }
import ./troubles { Trouble, goes_wrong, is_no_worse }
import ./week { Leave, Week }
import ./workload { forecast }

// The agent would have been there, on that day, for some of a callback or a handover.
spec fn loses_a_meeting(week: Week, leave: Leave) -> Bool {
  any promise: Booking {
    promise.purpose is :callback(_) | :handover(_)
      and is_booked(week, leave.agent, promise)
      and any slot in promise.span.from..promise.span.to {
        leave.span(week.number).has(slot) and is_at_work(week, leave.agent, slot)
      }
  }
}

// The clashes that each day of leave would add or worsen. Leave that's already given is left out.
pub fn leave_costs(week: Week) -> Map<Leave, List<Clash>> {
  // A day that's shown as clear breaks nothing.
  claim every leave: Leave {
    if risk(result.get(leave)) == :clear { is_no_worse(changed(week, :toggle_leave(leave)), week) }
  }

  // A day that leaves a customer or a colleague waiting is red, whatever was wrong already.
  claim every leave: Leave {
    if loses_a_meeting(week, leave) { risk(result.get(leave)) == :promises }
  }

  before = find_clashes(week)
  var costs = Map<Leave, List<Clash>>()
  for at, agent in Agent.all {
    invariant every seen: Leave {
      if Int(seen.agent) < at and loses_a_meeting(week, seen) { risk(costs.get(seen)) == :promises }
    }

    for day in 0..workdays {
      invariant every seen: Leave {
        is_done = Int(seen.agent) < at or (seen.agent == agent and seen.day < day)
        if is_done and loses_a_meeting(week, seen) { risk(costs.get(seen)) == :promises }
      }

      leave = Leave { agent, day }
      if week.leave.has(leave) { continue }
      costs[leave] = added_clashes(week, leave, before)
    }
  }

  costs
}

fn added_clashes(week: Week, leave: Leave, before: [Clash]) -> List<Clash> {
  proved require before == find_clashes(week) and not week.leave.has(leave)
  claim if result.is_empty() { is_no_worse(changed(week, :toggle_leave(leave)), week) }
  claim if loses_a_meeting(week, leave) { result.any(it => it.trouble is :absent(_, _)) }

  away = changed(week, :toggle_leave(leave))
  proof misses_more(week, away, leave)
  after = find_clashes(away)

  // Without this step, only the longer search finds the clash that tells of a missed meeting.
  prove every clash in after {
    every trouble: Trouble {
      every slot: Int {
        if clash.tells_of(trouble, slot) and not goes_wrong(week, trouble, slot) {
          clash.is_new(before)
        }
      }
    }
  }

  after.filter(clash => clash.is_new(before))
}

spec fn is_newly_absent(week: Week, away: Week, agent: Agent) -> Bool {
  any purpose: Purpose {
    any slot: Int {
      goes_wrong(away, :absent(agent, purpose), slot)
        and not goes_wrong(week, :absent(agent, purpose), slot)
    }
  }
}

// Either the agent misses a handover that they'd have attended, or they have the same bookings as
// before and are away for one.
proof fn misses_more(week: Week, away: Week, leave: Leave) {
  require away.blocks == week.blocks and away.tickets == week.tickets
  require every agent: Agent {
    every slot: Int {
      is_off = agent == leave.agent and leave.span(week.number).has(slot)
      is_at_work(away, agent, slot) == (is_at_work(week, agent, slot) and not is_off)
    }
  }

  claim if loses_a_meeting(week, leave) { is_newly_absent(week, away, leave.agent) }

  prove every id, block in week.blocks {
    if is_missed(away, block.owner, block.handover)
        != is_missed(week, block.owner, block.handover) {
      is_newly_absent(week, away, leave.agent)
    }
  } by {
    if block.handover is some(handover) {
      meeting = Booking {
        source: :block(id),
        purpose: :handover(:block(id)),
        span: handover.span(),
      }

      prove is_at_work(week, leave.agent, handover.at)
        and not is_at_work(away, leave.agent, handover.at)
      prove is_booked(away, leave.agent, meeting)
      prove goes_wrong(away, :absent(leave.agent, meeting.purpose), handover.at)
    }
  }

  if not is_newly_absent(week, away, leave.agent) {
    prove every promise: Booking {
      is_booked(away, leave.agent, promise) == is_booked(week, leave.agent, promise)
    }
  }
}

pub type Risk = given | clear | phones | promises

pub fn risk(cost: read List<Clash>?) -> Risk {
  clashes = cost else return :given
  if clashes.is_empty() { return :clear }
  if clashes.all(clash => clash.trouble == :uncovered) { :phones } else { :promises }
}

// The slots at the desk that no ticket can use.
pub fn spare_time(week: Week, agent: Agent) -> Int {
  (own, work) = (diary(week, agent), forecast(week))
  idle = whole_week.parts_where(slot => {
    own.is_at_desk(slot) and not work.any(it => it.occupies(agent, slot))
  })

  idle.sum(stretch => stretch.length())
}
