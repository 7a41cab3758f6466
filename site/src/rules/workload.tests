import ./changes { changed }
import ./examples { block, hours, ticket, week_of }
import ./slots { Span, stretches }
import ./week { Handover, Leave }

fn work(week: Week) -> List<(Int, List<Span>)> {
  forecast(week).map(it => (it.id, stretches(it.worked)))
}

test "the most urgent ticket goes first, around the bookings" {
  week = week_of(
    [block(:ines, :shift, 8, 16), block(:ines, :phones, 9, 11), block(:ines, :rest, 13, 14)],
    [ticket(:ines, 0, 30, 2), ticket(:ines, 0, 20, 2)],
  )
  expect work(week) == [(2, [hours(8, 9), hours(11, 12)]), (1, [hours(12, 13), hours(14, 15)])]
}

test "work that ends on the deadline is in time, and a tie goes to the older ticket" {
  week = week_of([block(:ines, :shift, 8, 16)], [ticket(:ines, 0, 10, 2), ticket(:ines, 0, 10, 1)])
  expect forecast(week).map(it => (it.id, it.is_late(), it.left())) == [(1, false, 0), (2, true, 2)]
}

test "leave runs from midnight to midnight in the agent's own office" {
  // Toronto's Tuesday begins at hour 29.
  week = week_of([block(:noor, :shift, 26, 34)], [ticket(:noor, 0, 40, 8)])
  expect work(changed(week, :toggle_leave(Leave { agent: :noor, day: 1 })))
    == [(1, [hours(26, 29)])]
}

test "a handover costs both people half an hour, and the colleague does what's left" {
  week = week_of(
    [block(:ines, :shift, 8, 16), block(:marta, :shift, 10, 18)],
    [ticket(:ines, 0, 20, 3), ticket(:ines, 0, 30, 1), ticket(:marta, 0, 30, 1)],
  )
  handed = changed(week, :hand_over(:ticket(1), Handover { to: :marta, at: 20 }))
  expect forecast(handed).map(it => it.worked) == [[16, 17, 18, 19, 21, 22], [21, 22], [23, 24]]
}

type Hour = Int where 0 <= it <= 14
type Hours = Int where 1 <= it <= 4

// The tickets can all be done in some order unless there's a stretch of the day whose tickets
// need more desk time than it has.
test "a ticket is late only if no order of work would do" (drawn: List<(Hour, Hour, Hours)>) {
  jobs = drawn[..min(drawn.size, 3)].map(
    ((starts, slack, effort)) => (starts, starts + slack + effort, effort)
  )
  desk_hours = [2, 3, 4, 5, 8, 9, 10, 11, 12, 13, 14, 15]
  is_overloaded = jobs.any(((from, _, _)) => jobs.any(((_, to, _)) => {
    needed = jobs.filter(job => from <= job.0 and job.1 <= to).sum(job => job.2)
    needed > desk_hours.count(hour => from <= hour < to)
  }))

  week = week_of(
    [block(:ines, :shift, 2, 16), block(:ines, :phones, 6, 8)],
    jobs.map(job => ticket(:ines, job.0, job.1, job.2)),
  )
  expect forecast(week).any(it => it.is_late()) == is_overloaded
}

test "next week has the usual shifts and phones, whatever is done to this one" {
  week = week_of(
    [block(:ines, :shift, 2, 6), block(:ines, :phones, 9, 11)],
    [ticket(:ines, 110, 204, 8)],
  )
  away = changed(week, :toggle_leave(Leave { agent: :ines, day: 0 }))

  // Slot 336 begins next Monday. Inês usually works from 08:00 to 16:00, and on Mondays has the
  // phones from 08:30 to 12:00, and then lunch.
  expect stretches(forecast(away)[0].worked)
      .map(it => Span { from: it.from - 336, to: it.to - 336 })
    == [Span { from: 16, to: 17 }, hours(13, 16), hours(32, 36)]
}

test "a ticket that's due at the board's start is overdue, and one that's due later is only late" {
  week = week_of([block(:ines, :shift, 0, 8)], [ticket(:ines, -5, 0, 2), ticket(:ines, -5, 1, 2)])
  expect forecast(week).map(it => (it.is_overdue(), it.is_late(), it.left()))
    == [(true, false, 4), (false, true, 2)]
}
