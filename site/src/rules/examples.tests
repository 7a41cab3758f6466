// Builds small weeks for the rules' tests. Times are whole hours from Monday 00:00 UTC.
import random
import ./changes { apply }
import ./clocks { Customer, TicketClock, max_allowance }
import ./sample { sample_week }
import ./slots { Period, Span, WeekNumber }
import ./team { Agent, Skill }
import ./week { Block, Handover, Kind, Leave, Ticket, Week, max_effort }

pub fn hours(from: Int, to: Int) -> Period { Span { from: from * 2, to: to * 2 } }

pub fn block(owner: Agent, kind: Kind, from: Int, to: Int) -> Block {
  Block { owner, kind, span: hours(from, to) }
}

// A network ticket whose clock never pauses.
pub fn ticket(owner: Agent, starts: Int, due: Int, effort: Int) -> Ticket {
  clock = TicketClock { customer: :harbor, starts: starts * 2, allowance: (due - starts) * 2 }
  Ticket { title: "No signal", skill: :network, clock, effort: effort * 2, owner }
}

// The blocks and the tickets are each numbered from 1.
pub fn week_of(blocks: [Block], tickets: [Ticket]) -> Week {
  var week = Week {}
  for added in blocks { apply(edit week, :add_block(added)) }
  for opened in tickets { apply(edit week, :open_ticket(opened)) }

  week
}

// Four agents with their work crammed into Tuesday's first hours, so that it often ties, touches
// and overlaps. At 05:00 UTC the phones open, and Toronto's day changes.
pub fn crowded_week(seed: u64) -> Week {
  var dice = random.new(seed)
  var blocks = List<Block>()
  var tickets = List<Ticket>()
  var leave = Set<Leave>()
  team: List<Agent> = [:ines, :tomas, :marta, :noor]
  for index, owner in team {
    if dice.below(5) == 0 { leave.add(Leave { agent: owner, day: dice.below(2) }) }
    for turn in 0..2 + dice.below(7) {
      from = 52 + dice.below(16)
      span = Span { from, to: from + 1 + dice.below(5) }
      skill = Skill.all[dice.below(2)]
      handover: Handover? = if dice.below(3) == 0 {
        Handover { to: team[(index + 1 + dice.below(3)) % 4], at: from - 4 + dice.below(7) }
      } else {
        none
      }

      match if turn == 0 { 0 } else { dice.below(9) } {
        0 => blocks.push(Block {
          owner,
          kind: :shift,
          span: Span { from: from - 8, to: span.to + 6 },
        })
        1 | 2 => blocks.push(Block { owner, kind: :phones, span })
        3 => blocks.push(Block { owner, kind: :rest, span })
        4 | 5 => blocks.push(Block { owner, kind: :callback(:maple, skill), span, handover })
        else => {
          customer = Customer.all[dice.below(7)]
          clock = TicketClock { customer, starts: from - 4, allowance: 1 + dice.below(8) }
          effort = 1 + dice.below(8)
          tickets.push(Ticket { title: "No signal", skill, clock, effort, owner, handover })
        }
      }
    }
  }

  Week { ..week_of(blocks, tickets), leave }
}

// The sample week's Friday alone, with tickets that fall due at any time up to three weeks later.
// They fall to three agents, who often have no room for them all.
pub fn busy_friday(seed: u64) -> Week {
  busy_day(seed, 4, starts: Span { from: 4 * 48, to: 5 * 48 })
}

// The same for a Monday, whose tickets may have started, and even run out, before the board.
pub fn already_open(seed: u64) -> Week {
  days_before = [1, 4, 28][Int(seed % 3)]
  monday = busy_day(seed, 0, starts: Span { from: -days_before * 48, to: 24 })
  moved_to(monday, week_near_a_change(seed))
}

fn busy_day(seed: u64, day: Int, starts: Span) -> Week {
  var dice = random.new(seed)
  first = dice.below(7)
  tickets = List.filled_by(2 + dice.below(6), _ => {
    allowance = 1 + dice.below([12, 48, max_allowance][dice.below(3)])
    customer = Customer.all[dice.below(7)]
    Ticket {
      title: "No signal",
      skill: Skill.all[dice.below(3)],
      clock: TicketClock { customer, starts: starts.from + dice.below(starts.length()), allowance },
      effort: 1 + dice.below(min(allowance + 8, max_effort)),
      owner: Agent.all[(first + dice.below(3)) % 7],
    }
  })

  week_of(sample_week().blocks.values().filter(it => it.span.from / 48 == day), tickets)
}

// A week from late February to early April, or from October to mid-November, in any year.
pub fn week_near_a_change(seed: u64) -> WeekNumber {
  var dice = random.new(seed)
  52 * dice.below(6) + [7, 39][dice.below(2)] + dice.below(6)
}

// The same board in another week, with each clock starting in the same slot of it.
pub fn moved_to(week: Week, number: WeekNumber) -> Week {
  var moved = Week { ..week, number }
  for id, _ in week.tickets {
    moved.tickets[id].clock.starts += (number - week.number) * 336
  }

  moved
}

// Inês has a shift, which is block 1, with a break, phone duty and a ticket. Marta has only a
// break.
pub fn monday() -> Week {
  week_of(
    [
      block(:ines, :shift, 8, 16), block(:ines, :rest, 12, 13), block(:ines, :phones, 9, 12),
      block(:marta, :rest, 12, 13),
    ],
    [ticket(:ines, 0, 20, 2)],
  )
}
