import ./changes { changed }
import ./clocks { Customer, TicketClock, max_allowance }
import ./diaries { Purpose }
import ./examples { block, crowded_week, hours, ticket, week_of }
import ./sample { sample_week }
import ./week { Handover, Job, Kind, Leave, Ticket }

fn apart_from_phones(week: Week) -> List<Clash> {
  find_clashes(week).filter(it => it.trouble != :uncovered)
}

const call = Kind.callback(:maple, :network)

test "an empty week has no one on the phones, on each of five days" {
  expect find_clashes(Week {}).map(it => it.span)
    == [hours(5, 19), hours(29, 43), hours(53, 67), hours(77, 91), hours(101, 115)]
}

test "bookings clash where they overlap, and not where they touch" {
  week = week_of(
    [
      block(:ines, :shift, 8, 16),
      block(:ines, :phones, 9, 12),
      block(:ines, call, 11, 13),
      block(:ines, :rest, 13, 14),
    ],
    [],
  )
  expect apart_from_phones(week)
    == [Clash { trouble: :double_booked(:ines, :phones, :callback(3)), span: hours(11, 12) }]

  away = changed(week, :toggle_leave(Leave { agent: :ines, day: 0 }))
  expect apart_from_phones(away)
    == [Clash { trouble: :absent(:ines, :callback(3)), span: hours(11, 13) }]
}

test "no clash of any kind is listed twice, or in pieces" (seed: u64) {
  listed = find_clashes(crowded_week(seed))
  for clash in listed {
    wider = Clash { ..clash, span: Span { from: clash.span.from - 1, to: clash.span.to + 1 } }
    expect listed.filter(it => it.overlaps(wider)) == [clash]
  }
}

test "a callback that runs past the shift is missed, and such a phone duty leaves a gap" {
  week = week_of(
    [block(:ines, :shift, 8, 16), block(:ines, :phones, 5, 15), block(:ines, call, 15, 17)],
    [],
  )
  expect find_clashes(week)[..3] == [
    Clash { trouble: :uncovered, span: hours(5, 8) },
    Clash { trouble: :uncovered, span: hours(15, 19) },
    Clash { trouble: :absent(:ines, :callback(3)), span: hours(16, 17) },
  ]
}

// Inês has a ticket and a callback at 14:00, which is block 1. Marta has the phones until noon.
fn handed_to_marta(meetings: [(Job, Int)]) -> List<Clash> {
  var week = week_of(
    [
      block(:ines, call, 14, 15),
      block(:ines, :shift, 8, 16),
      block(:marta, :shift, 10, 18),
      block(:marta, :phones, 10, 12),
    ],
    [ticket(:ines, 0, 20, 1)],
  )
  for (job, at) in meetings {
    week = changed(week, :hand_over(job, Handover { to: :marta, at }))
  }

  apart_from_phones(week)
}

test "a handover can be double-booked, with phone duty or with another handover" {
  (of_call, of_ticket) = (Purpose.handover(:block(1)), Purpose.handover(:ticket(1)))
  span = Span { from: 23, to: 24 }
  expect handed_to_marta([(:ticket(1), 23)])
    == [Clash { trouble: :double_booked(:marta, :phones, of_ticket), span }]
  expect handed_to_marta([(:block(1), 23)])
    == [Clash { trouble: :double_booked(:marta, of_call, :phones), span }]
  expect handed_to_marta([(:block(1), 24), (:ticket(1), 24)]).map(it => it.trouble)
    == [:double_booked(:ines, of_call, of_ticket), :double_booked(:marta, of_call, of_ticket)]
  expect handed_to_marta([(:block(1), 24), (:ticket(1), 25)]) == []
}

test "a handover may end as its callback begins, but not begin with it" {
  expect handed_to_marta([(:block(1), 27)]) == []
  expect handed_to_marta([(:block(1), 28)]).map(it => it.trouble)
    == [:unbriefed(:marta, 1), :double_booked(:marta, :handover(:block(1)), :callback(1))]
}

test "a callback isn't listed as coming before a handover that's missed" {
  // Inês goes home at 16:00.
  expect handed_to_marta([(:block(1), 31)]).map(it => it.trouble) == [:unbriefed(:marta, 1)]
  expect handed_to_marta([(:block(1), 32)]).map(it => it.trouble)
    == [:absent(:ines, :handover(:block(1)))]
}

test "a Wednesday off for Inês breaks a callback, the phones and a clock" {
  before = find_clashes(sample_week())
  after = find_clashes(changed(sample_week(), :toggle_leave(Leave { agent: :ines, day: 2 })))

  // Ticket 406 takes 6 hours by Thursday noon. She has 3 on Tuesday and half of one on Thursday.
  expect after.filter(it => it.is_new(before)).map(it => it.trouble)
    is [:uncovered, :absent(:ines, :callback(_)), :late(406, 5)]
}

test "an hour's work that's left on Friday is late just if it's due before that's done on Monday" {
  // Inês has half an hour at 08:00, and after the phones and lunch, another at 13:00.
  (customer, friday, done) = (Customer.all[each(0..7)], 4 * 48, 7 * 48 + 27)
  var allowance = 0
  for slot in friday..friday + max_allowance {
    if not customer.is_supported(slot) { continue }
    allowance += 1
    undone = Ticket {
      ..ticket(:ines, 0, 1, 1),
      clock: TicketClock { customer, starts: friday, allowance },
    }

    expected: List<Int> = if slot + 1 < done { [slot + 1] } else { [] }
    expect apart_from_phones(week_of([], [undone])).map(it => it.span.to) == expected
  }
}
