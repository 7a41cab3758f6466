// The usual shifts, which each new board starts with, and which stand in for the weeks after it.
import ./changes { apply }
import ./slots { Span, WeekNumber, slots_per_day, slots_per_hour, week_end, workdays }
import ./team { Agent }
import ./week { Block, Week }
import ./zones { utc_slot_at }

// Times are written as on a local clock, so that 1030 is half past ten.
pub table usual_hours(agent: Agent) -> (Int, Int) {
  :asha  => (900, 1700)
  :ravi  => (1030, 1830)
  :ines  => (800, 1600)
  :tomas => (830, 1630)
  :marta => (1000, 1800)
  :noor  => (800, 1600)
  :leo   => (1000, 1800)
}

// Each agent's Monday shift outside summer time.
const winter_shifts = Agent.all.map(agent => {
  (from, to) = usual_hours(agent)
  office = agent.office.in_week(0)
  Span { from: office.slot_at(0, from), to: office.slot_at(0, to) }
})

const hours_before_break = 4

// Who has the phones on each day, and from when to when in UTC.
const phone_rota: List<(List<Agent>, Int, Int)> = [
  ([:asha, :ravi, :asha, :ravi, :ravi], 500, 830),
  ([:ines, :tomas, :ines, :ines, :tomas], 830, 1200),
  ([:marta, :marta, :tomas, :tomas, :marta], 1200, 1530),
  ([:leo, :noor, :leo, :noor, :leo], 1530, 1900),
]

// A week with nothing in it but the usual shifts, the phone rota and the breaks.
pub fn usual_week(number: WeekNumber) -> Week {
  var week = Week { number }
  for day in 0..workdays {
    for agent in Agent.all {
      for block in usual_day(number, agent, day) { apply(edit week, :add_block(block)) }
    }
  }

  week
}

fn usual_day(week: WeekNumber, owner: Agent, day: Int) -> List<Block> {
  office = owner.office.in_week(week)
  (from, to) = usual_hours(owner)
  hours = Span { from: office.slot_at(day, from), to: office.slot_at(day, to) }
  var blocks: List<Block> = [Block { owner, kind: :shift, span: hours }]
  var lunch = hours.from + hours_before_break * slots_per_hour
  if phone_rota.first_where(turn => turn.0[day] == owner) is some((_, starts, ends)) {
    duty = Span { from: utc_slot_at(day, starts), to: utc_slot_at(day, ends) }
    blocks.push(Block { owner, kind: :phones, span: duty })
    lunch = if duty.to + slots_per_hour <= hours.to { duty.to } else { duty.from - slots_per_hour }
  }

  blocks + [Block { owner, kind: :rest, span: Span { from: lunch, to: lunch + slots_per_hour } }]
}

// From next Monday on, an agent is taken to work their usual shift on weekdays, with nothing booked
// but an hour's break four hours into it. This takes only a week's number, so no edit can alter it.
pub fn is_assumed_free(week: WeekNumber, agent: Agent, slot: Int) -> Bool {
  // The guess never stands in for the board, so it can't make up for a day off.
  claim if result { slot >= week_end }

  // The forecast asks about every night and weekend, so those are ruled out before the season is
  // looked up. Time is counted from when the shift would start in summer time.
  shift = winter_shifts[Int(agent)]
  elapsed = slot - (shift.from - slots_per_hour)
  (day, time) = (elapsed / slots_per_day, elapsed % slots_per_day)
  if day < 7 or day % 7 >= workdays or time >= slots_per_hour + shift.length() { return false }

  into = if agent.office.is_summer_in(week + day / 7) { time } else { time - slots_per_hour }
  0 <= into < shift.length() and into / slots_per_hour != hours_before_break
}
