// The usual shifts, which stand in for the weeks that the planner has no board for.
import ./slots { Span, slots_per_day, slots_per_hour, week_end, workdays }
import ./team { Agent }

// Times are written as on a local clock, so that 1030 is half past ten.
pub table usual_hours(agent: Agent) -> (Int, Int) {
  :asha  => (900, 1700)
  :ravi  => (1030, 1830)
  :ines  => (800, 1600)
  :tomas => (830, 1630)
  :marta => (1000, 1800)
  :noor  => (800, 1600)
  :leo   => (1000, 1800)
}

const monday_shifts = Agent.all.map(agent => {
  (from, to) = usual_hours(agent)
  Span { from: agent.office.slot_at(0, from), to: agent.office.slot_at(0, to) }
})

// From next Monday on, an agent is taken to work their usual shift on weekdays, with nothing booked
// but an hour's break four hours into it. This takes no Week, so no edit can alter it.
pub fn is_assumed_free(agent: Agent, slot: Int) -> Bool {
  // The guess never stands in for the board, so it can't make up for a day off.
  claim if result { slot >= week_end }

  shift = monday_shifts[Int(agent)]
  elapsed = slot - shift.from
  (day, into) = (elapsed / slots_per_day, elapsed % slots_per_day)
  day >= 7 and day % 7 < workdays and into < shift.length() and into / slots_per_hour != 4
}
