// The usual week, which each new board starts with, and which stands in for the weeks after it.
import ./changes { apply }
import ./diaries { diary }
import ./slots { Span, WeekNumber, slots_per_hour, slots_per_week, week_end, workdays }
import ./team { Agent }
import ./week { Block, Week }
import ./zones { utc_slot_at }

// Times are written as on a local clock, so that 1030 is half past ten.
pub table usual_hours(agent: Agent) -> (Int, Int) {
  :asha  => (900, 1700)
  :ravi  => (1030, 1830)
  :ines  => (800, 1600)
  :tomas => (830, 1630)
  :marta => (1000, 1800)
  :noor  => (800, 1600)
  :leo   => (1000, 1800)
}

const hours_before_break = 4

// Who has the phones on each day, and from when to when in UTC.
const phone_rota: List<(List<Agent>, Int, Int)> = [
  ([:asha, :ravi, :asha, :ravi, :ravi], 500, 830),
  ([:ines, :tomas, :ines, :ines, :tomas], 830, 1200),
  ([:marta, :marta, :tomas, :tomas, :marta], 1200, 1530),
  ([:leo, :noor, :leo, :noor, :leo], 1530, 1900),
]

// A week with nothing in it but the usual shifts, the phone rota and the breaks.
pub fn usual_week(number: WeekNumber) -> Week {
  var week = Week { number }
  for day in 0..workdays {
    for agent in Agent.all {
      for block in usual_day(number, agent, day) { apply(edit week, :add_block(block)) }
    }
  }

  week
}

fn usual_day(week: WeekNumber, owner: Agent, day: Int) -> List<Block> {
  office = owner.office.in_week(week)
  (from, to) = usual_hours(owner)
  hours = Span { from: office.slot_at(day, from), to: office.slot_at(day, to) }
  var blocks: List<Block> = [Block { owner, kind: :shift, span: hours }]
  var lunch = hours.from + hours_before_break * slots_per_hour
  if phone_rota.first_where(turn => turn.0[day] == owner) is some((_, starts, ends)) {
    duty = Span { from: utc_slot_at(day, starts), to: utc_slot_at(day, ends) }
    blocks.push(Block { owner, kind: :phones, span: duty })
    lunch = if duty.to + slots_per_hour <= hours.to { duty.to } else { duty.from - slots_per_hour }
  }

  blocks + [Block { owner, kind: :rest, span: Span { from: lunch, to: lunch + slots_per_hour } }]
}

// For each agent, whether they're at their desk in each slot of a usual week.
fn usual_desk_time(number: WeekNumber) -> List<List<Bool>> {
  week = usual_week(number)
  Agent.all.map(agent => {
    own = diary(week, agent)
    List.filled_by(slots_per_week, slot => own.is_at_desk(slot))
  })
}

// An agent's usual week depends only on whether their office is on summer time, so one in January
// and one in July stand for them all. Working out each later week afresh would slow a drag.
const winter_desk_time = usual_desk_time(0)
const summer_desk_time = usual_desk_time(25)

// Each later week is taken to be as moving on would start it, even after the last board. This takes
// only a week's number, so no edit can alter it.
pub fn is_assumed_free(week: WeekNumber, agent: Agent, slot: Int) -> Bool {
  // The guess never stands in for the board, so it can't make up for a day off.
  claim if result { slot >= week_end }

  if slot < slots_per_week { return false }
  (row, into) = (Int(agent), slot % slots_per_week)
  (in_winter, in_summer) = (winter_desk_time[row][into], summer_desk_time[row][into])

  // The forecast asks about every night and weekend, so the season is only looked up if it matters.
  if in_winter == in_summer { return in_winter }
  if agent.office.is_summer_in(week + slot / slots_per_week) { in_summer } else { in_winter }
}
