import ./clocks { TicketClock }
import ./examples { block, busy_friday, ticket, week_of }
import ./model
import ./week { Block, Handover, Ticket }

fn risk_of_monday_off(bookings: List<Block>, tickets: [Ticket]) -> Risk {
  shifts: List<Block> = [block(:ines, :shift, 8, 16), block(:marta, :shift, 8, 16)]
  risk(leave_costs(week_of(shifts + bookings, tickets)).get(Leave { agent: :ines, day: 0 }))
}

test "a day off is amber for the phones alone, and red for any promise" {
  phones = block(:ines, :phones, 9, 12)
  handed = Ticket { ..ticket(:ines, 0, 20, 1), handover: Handover { to: :marta, at: 16 } }
  expect risk_of_monday_off([block(:ines, :rest, 12, 13)], []) == :clear
  expect risk_of_monday_off([phones], []) == :phones
  expect risk_of_monday_off([phones], [ticket(:ines, 0, 20, 1)]) == :promises
  expect risk_of_monday_off([phones], [handed]) == :promises
  expect risk_of_monday_off([phones, block(:ines, :callback(:maple, :network), 14, 15)], [])
    == :promises
}

test "a ticket that was open before the board colors a day, unless it's overdue" {
  expect risk_of_monday_off([], [ticket(:ines, -30, 20, 1)]) == :promises
  expect risk_of_monday_off([], [ticket(:ines, -30, 0, 1)]) == :clear
}

test "a day off that only shortens a clash is clear" {
  night = block(:ines, :rest, 23, 25)
  expect risk_of_monday_off([block(:ines, :shift, 20, 28), night, night], []) == :clear
}

test "a day off isn't clear just because its callback already runs over" {
  overrun = block(:ines, :callback(:maple, :network), 13, 17)
  expect risk_of_monday_off([overrun], []) == :promises
}

test "a Friday off is red if a clock would run out before anybody is back on Monday" {
  // Orchid Freight has 2 hours left on Friday, and opens again at 01:00 UTC.
  urgent = Ticket {
    ..ticket(:ines, 0, 1, 2),
    clock: TicketClock { customer: :orchid, starts: 208, allowance: 8 },
  }

  week = week_of([block(:ines, :shift, 104, 112)], [urgent])
  expect risk(leave_costs(week).get(Leave { agent: :ines, day: 4 })) == :promises
}

test "a day that puts a ticket behind is red, whenever that's due" (seed: u64) {
  set_time_limit(120s)
  week = busy_friday(seed)
  (costs, before) = (leave_costs(week), model.late_tickets(week))
  for agent in Agent.all {
    leave = Leave { agent, day: 4 }
    if risk(costs.get(leave)) == :promises { continue }
    after = model.late_tickets(Week { ..week, leave: Set.of([leave]) })
    expect after.filter(it => it.is_new(before)) == []
  }
}
