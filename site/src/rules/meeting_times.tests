import ./examples { block, hours, ticket, week_of }
import ./handovers { ask_to_take }
import ./slots { Span }
import ./week { Block, Ticket }

// Inês and Marta both start at 10. Inês leaves at 13, an hour short on a clock that starts at 11.
// Gives each slot in which they could meet, and how many slots short that would leave the ticket.
fn choices_if_marta_stays(until: Int, others: List<Ticket>) -> List<(Int, Int)> {
  martas = Block { owner: :marta, kind: :shift, span: Span { from: 20, to: until } }
  week = week_of([block(:ines, :shift, 10, 13), martas], [ticket(:ines, 11, 20, 3)] + others)
  clash = Clash { trouble: :late(1, 2), span: Span { from: 39, to: 40 } }
  :offer(offer) = ask_to_take(week, clash, :ticket(1), :marta) else panic("she should be offered")
  expect offer.stretch == hours(10, 13)
  meeting_choices(week, clash, offer).map(((at, it)) => (Int(at), it.remains?.size() else 0))
}

test "each meeting time in the stretch has its own outcome" {
  // From 11, the meeting takes half an hour from the work.
  expect choices_if_marta_stays(28, []) == [(20, 0), (21, 0), (22, 1), (23, 1), (24, 1), (25, 1)]
}

test "a meeting time that wouldn't help is left out" {
  expect choices_if_marta_stays(27, []) == [(20, 1), (21, 1)]
}

test "a meeting time that would make another ticket late is left out, even in mid-stretch" {
  expect choices_if_marta_stays(32, [ticket(:marta, 11, 12, 1)])
    == [(20, 0), (21, 0), (24, 0), (25, 0)]
}
