import ./accepting { is_on_offer }
import ./answers { Offer }
import ./changes { Change }
import ./examples { block, hours, ticket, week_of }
import ./week { Block, Ticket }

// Inês works from 8 to 12, and has 5 hours to do by 20.
fn answer_for_late_ticket(colleague: Agent, from: Int, to: Int, others: List<Ticket>) -> Answer {
  week = week_of(
    [block(:ines, :shift, 8, 12), block(colleague, :shift, from, to)],
    [ticket(:ines, 0, 20, 5)] + others,
  )
  clash =
    find_clashes(week).first_where(it => it.trouble is :late(1, _)) else panic("it should be late")
  ask_to_take(week, clash, :ticket(1), colleague)
}

test "a colleague with the skill is offered, at the start of the shared time" {
  change = Change.hand_over(:ticket(1), Handover { to: :marta, at: 20 })
  expect answer_for_late_ticket(:marta, 10, 18, [])
    == :offer(Offer { change, stretch: hours(10, 12), remains: none })
}

test "a ticket that was open before the board is handed over as early as it can be" {
  week = week_of(
    [block(:ines, :shift, 8, 12), block(:marta, :shift, 10, 18)],
    [ticket(:ines, -30, 20, 5)],
  )
  clash = Clash { trouble: :late(1, 2), span: Span { from: 39, to: 40 } }
  change = Change.hand_over(:ticket(1), Handover { to: :marta, at: 20 })
  expect is_on_offer(week, clash, Offer { change, stretch: hours(10, 12), remains: none })
}

test "a colleague who can't help says why" {
  expect answer_for_late_ticket(:tomas, 10, 18, []) == :lacks_skill(:network)
  expect answer_for_late_ticket(:marta, 12, 18, []) == :no_shared_time
  expect answer_for_late_ticket(:marta, 10, 12, []) == :too_little_time
  expect answer_for_late_ticket(:marta, 10, 18, [ticket(:marta, 0, 22, 7)])
    is :would_cause(Clash { trouble: :late(2, _), .. })
}

test "an offer that only eases the clash says what would be left" {
  // Between them they have 5 hours, of which the handover takes half of one.
  expect answer_for_late_ticket(:marta, 10, 13, []) is :offer(offer) and offer.remains?.size() == 1
}

test "shared time is early enough if it ends on the deadline, but not if it starts then" {
  for (from, expected) in [(11, Answer.too_little_time), (12, Answer.no_shared_time)] {
    week = week_of(
      [block(:ines, :shift, 8, 16), block(:marta, :shift, from, 16)],
      [ticket(:ines, 0, 12, 5)],
    )
    clash = Clash { trouble: :late(1, 2), span: Span { from: 23, to: 24 } }
    expect find_clashes(week).has(clash)
      and ask_to_take(week, clash, :ticket(1), :marta) == expected
  }
}

test "a missed handover is planned again for when it saves the most of its ticket" {
  // Noon is nearest to the clock's start, but a meeting then would use up time for the work.
  missed = Ticket { ..ticket(:ines, 12, 20, 5), handover: Handover { to: :marta, at: 0 } }
  shifts: List<Block> = [
    block(:ines, :shift, 8, 13), block(:marta, :shift, 8, 9), block(:marta, :shift, 12, 16),
  ]
  clash = Clash { trouble: :absent(:ines, :handover(:ticket(1))), span: Span { from: 0, to: 1 } }
  expect ask_to_take(week_of(shifts, [missed]), clash, :ticket(1), :marta) is :offer(offer)
    and offer.change == :hand_over(:ticket(1), Handover { to: :marta, at: 17 })
}

test "a double-booked handover is planned again near the clock's start, though earlier saves more" {
  booked = Ticket { ..ticket(:ines, 12, 20, 5), handover: Handover { to: :marta, at: 25 } }
  span = Span { from: 25, to: 26 }
  blocks: List<Block> = [
    block(:ines, :shift, 8, 13),
    block(:marta, :shift, 8, 9),
    block(:marta, :shift, 12, 16),
    Block { owner: :ines, kind: :rest, span },
  ]
  clash = Clash { trouble: :double_booked(:ines, :rest, :handover(:ticket(1))), span }

  // A meeting at 08:30 would leave the ticket two slots short, and not three.
  expect ask_to_take(week_of(blocks, [booked]), clash, :ticket(1), :marta) is :offer(offer)
    and offer.change == :hand_over(:ticket(1), Handover { to: :marta, at: 24 })
    and offer.late?.size() == 3
}
