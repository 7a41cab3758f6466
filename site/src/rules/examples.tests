// Builds small weeks for the rules' tests. Times are whole hours from Monday 00:00 UTC.
import ./changes { apply }
import ./clocks { TicketClock }
import ./slots { Period, Span }
import ./team { Agent }
import ./week { Block, Kind, Ticket, Week }

pub fn hours(from: Int, to: Int) -> Period { Span { from: from * 2, to: to * 2 } }

pub fn block(owner: Agent, kind: Kind, from: Int, to: Int) -> Block {
  Block { owner, kind, span: hours(from, to) }
}

// A network ticket whose clock never pauses.
pub fn ticket(owner: Agent, starts: Int, due: Int, effort: Int) -> Ticket {
  clock = TicketClock { customer: :harbor, starts: starts * 2, allowance: (due - starts) * 2 }
  Ticket { title: "No signal", skill: :network, clock, effort: effort * 2, owner }
}

// The blocks and the tickets are each numbered from 1.
pub fn week_of(blocks: [Block], tickets: [Ticket]) -> Week {
  var week = Week {}
  for added in blocks { apply(edit week, :add_block(added)) }
  for opened in tickets { apply(edit week, :open_ticket(opened)) }

  week
}
