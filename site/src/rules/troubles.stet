// What it means for something to go wrong in a week.
import ./diaries { Booking, Purpose, answers_phones, is_at_work, is_booked, is_missed }
import ./slots { week_end }
import ./team { Agent, is_line_open }
import ./week { Week }
import ./workload { forecast }

pub type Trouble =
  // The clock runs out with `short` slots of work left to do.
  | late(ticket_id: Int, short: Int)
  | double_booked(agent: Agent, first: Purpose, second: Purpose)
  // This much of a callback or a handover falls outside the agent's working time.
  | absent(agent: Agent, purpose: Purpose)
  // A callback has been moved to before its own handover, and that isn't missed.
  | unbriefed(agent: Agent, block_id: Int)
  | uncovered

// Whether a week really has this trouble in this half hour. The list of clashes and the offers are
// both judged by this. A ticket that's three slots short also counts as two short, and as one.
pub spec fn goes_wrong(week: Week, trouble: Trouble, slot: Int) -> Bool {
  opaque

  match trouble {
    // A ticket whose last half hour was before the board is overdue, which isn't a clash.
    :late(id, short) => slot >= 0 and any progress in forecast(week) {
      missing = progress.ticket.effort - progress.worked.size
      progress.id == id and slot == progress.deadline - 1 and max(short, 1) <= missing
    }
    :double_booked(agent, first, second) => is_at_work(week, agent, slot) and any one: Booking {
      is_booked(week, agent, one) and is_booking_of(one, first, slot) and any other: Booking {
        other != one and is_booked(week, agent, other) and is_booking_of(other, second, slot)
      }
    }
    :absent(agent, purpose) => purpose is :callback(_) | :handover(_)
      and not is_at_work(week, agent, slot)
      and any promise: Booking {
        is_booked(week, agent, promise) and is_booking_of(promise, purpose, slot)
      }
    :unbriefed(agent, id) => week.blocks.get(id) is some(block)
      and block.span.has(slot)
      and block.handover is some(handover)
      and not is_missed(week, block.owner, handover)
      and handover.to == agent
      and handover.at + 1 > block.span.from
    :uncovered => 0 <= slot < week_end
      and is_line_open(slot)
      and every agent: Agent { not answers_phones(week, agent, slot) }
  }
}

pub spec fn is_booking_of(booking: Booking, purpose: Purpose, slot: Int) -> Bool {
  booking.purpose == purpose and booking.span.has(slot)
}

pub spec fn is_no_worse(after: Week, before: Week) -> Bool {
  opaque

  every trouble: Trouble {
    every slot: Int {
      if goes_wrong(after, trouble, slot) { goes_wrong(before, trouble, slot) }
    }
  }
}

// What that means to a customer: no ticket is left with more undone, however long from now it's
// due.
pub proof fn puts_no_ticket_behind(after: Week, before: Week) {
  require is_no_worse(after, before)
  claim every now in forecast(after) {
    if now.left() > 0 and now.deadline > 0 {
      any was in forecast(before) { was.id == now.id and now.left() <= was.left() }
    }
  }

  prove every now in forecast(after) {
    if now.left() > 0 and now.deadline > 0 {
      goes_wrong(after, :late(now.id, now.left()), now.deadline - 1)
    }
  }
}
