// The usual shifts, which stand in for the weeks that the planner has no board for.
import ./slots { WeekNumber, slots_per_hour, week_end, workdays }
import ./team { Agent }
import ./zones { utc_slot_at }

// Times are written as on a local clock, so that 1030 is half past ten.
pub table usual_hours(agent: Agent) -> (Int, Int) {
  :asha  => (900, 1700)
  :ravi  => (1030, 1830)
  :ines  => (800, 1600)
  :tomas => (830, 1630)
  :marta => (1000, 1800)
  :noor  => (800, 1600)
  :leo   => (1000, 1800)
}

// The same hours, in slots past the office's midnight.
const local_shifts = Agent.all.map(agent => {
  (from, to) = usual_hours(agent)
  (utc_slot_at(0, from), utc_slot_at(0, to))
})

const hours_before_break = 4

// From next Monday on, an agent is taken to work their usual shift on weekdays, with nothing booked
// but an hour's break four hours into it. This takes only a week's number, so no edit can alter it.
pub fn is_assumed_free(week: WeekNumber, agent: Agent, slot: Int) -> Bool {
  // The guess never stands in for the board, so it can't make up for a day off.
  claim if result { slot >= week_end }

  (day, time) = agent.office.in_week(week).day_and_time(slot)
  (from, to) = local_shifts[Int(agent)]
  is_break = (time - from) / slots_per_hour == hours_before_break
  day >= 7 and day % 7 < workdays and from <= time < to and not is_break
}
