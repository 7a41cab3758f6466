import ./examples {
  already_open, block, busy_friday, crowded_week, moved_to, ticket, week_near_a_change, week_of,
}
import ./model
import ./sample { sample_week }
import ./week { Handover }

test "week after week, the model's tickets are carried, and no deadline moves" (seed: u64) {
  set_time_limit(120s)
  drawn = [crowded_week(seed), busy_friday(seed), already_open(seed)][Int(seed / 3 % 3)]
  first = moved_to(drawn, week_near_a_change(seed))
  var week = copy first
  for _ in 0..4 {
    next = next_week(week)
    expect next.tickets == model.carried(week)
    for it in forecast(next) {
      expect next.number * 336 + it.deadline == model.deadline(first.tickets[it.id].clock)
    }

    week = next
  }
}

// The work that each ticket has no time for, whether it's late or overdue.
fn shortfalls(week: Week) -> Map<Int, Int> {
  Map.of(forecast(week).filter(it => it.left() > 0), it => (it.id, it.left()))
}

test "moving on brings no surprise: every ticket is just as short as was forecast" (seed: u64) {
  set_time_limit(120s)
  for drawn in [crowded_week(seed), busy_friday(seed), already_open(seed)] {
    var week = moved_to(drawn, week_near_a_change(seed))
    foreseen = shortfalls(week)
    for _ in 0..4 {
      week = next_week(week)
      expect shortfalls(week) == foreseen
    }
  }
}

test "an overdue ticket is carried as it is, all the way to the last week" {
  var week = sample_week()
  router = Ticket { ..week.tickets[411], effort: 3 }
  for _ in 0..last_week {
    week = next_week(week)
    expect week.tickets.keys() == [411] and week.tickets[411] == router and find_clashes(week) == []
  }
}

test "the board's last half hour counts, for work and for a handover" {
  handed = Ticket { ..ticket(:ines, 119, 200, 1), handover: Handover { to: :marta, at: 239 } }
  shifts = [Agent.ines, :marta, :noor].map(agent => block(agent, :shift, 119, 120))
  next = next_week(week_of(shifts, [handed, ticket(:noor, 119, 200, 1)]))
  expect next.tickets.map((id, it) => (id, it.owner, it.effort)) == [(1, :marta, 1)]
}
