import ./diaries { Diary, Purpose, diary }
import ./slots { Span, week_end, whole_week }
import ./team { Agent, is_line_open }
import ./week { Week }
import ./workload { forecast }

pub type Trouble =
  // The clock runs out with `short` slots of work left to do.
  | late(ticket_id: Int, short: Int)
  | double_booked(agent: Agent, first: Purpose, second: Purpose)
  // A callback or a handover falls outside the agent's working time.
  | absent(agent: Agent, purpose: Purpose)
  // A callback has been moved to before its own handover.
  | unbriefed(agent: Agent, block_id: Int)
  | uncovered

// A late ticket's span is the last half hour on its clock.
pub data Clash { trouble: Trouble, span: Span }

// How many slots of work or of cover are missing.
pub fn Clash.size(self) -> Int {
  if @trouble is :late(_, short) { short } else { @span.length() }
}

// Whether this is the other clash, or what's left of it. One that has grown or moved isn't.
pub fn Clash.is_part_of(self, other: Clash) -> Bool {
  other.span.covers(@span) and match (@trouble, other.trouble) {
    (:late(id, short), :late(other_id, other_short)) => id == other_id and short <= other_short
    (:double_booked(agent, first, second), trouble) => {
      trouble == @trouble or trouble == :double_booked(agent, second, first)
    }
    else => @trouble == other.trouble
  }
}

pub fn Clash.is_new(self, earlier: [Clash]) -> Bool { not earlier.any(other => @is_part_of(other)) }

pub fn Clash.is_settled(self, later: [Clash]) -> Bool {
  not later.any(other => other.is_part_of(self) or @is_part_of(other))
}

pub spec fn reports_late(clashes: [Clash], ticket_id: Int) -> Bool {
  any clash in clashes { clash.trouble is :late(id, _) and id == ticket_id }
}

pub spec fn reports_gap(clashes: [Clash], slot: Int) -> Bool {
  any clash in clashes { clash.trouble == :uncovered and clash.span.has(slot) }
}

// All that's wrong with a week, the earliest first.
pub fn find_clashes(week: Week) -> List<Clash> {
  var found = late_tickets(week) + phone_gaps(week) + unbriefed_callbacks(week)
  for agent in Agent.all {
    own = diary(week, agent)
    found += double_bookings(agent, own) + absences(agent, own)
  }

  found.sorted_by(clash => clash.span.from)
}

fn late_tickets(week: Week) -> List<Clash> {
  claim every progress in forecast(week) {
    if progress.is_late() { reports_late(result, progress.id) }
  }

  forecast(week).filter(it => it.is_late()).map(it => {
    due = it.ticket.clock.window().to
    Clash { trouble: :late(it.id, it.left()), span: Span { from: due - 1, to: due } }
  })
}

fn phone_gaps(week: Week) -> List<Clash> {
  claim every slot in 0..week_end {
    is_answered = Agent.all.any(agent => diary(week, agent).is_on_phones(slot))
    reports_gap(result, slot) == (is_line_open(slot) and not is_answered)
  }

  diaries = Agent.all.map(agent => diary(week, agent))
  gaps = whole_week.parts_where(
    slot => is_line_open(slot) and not diaries.any(it => it.is_on_phones(slot))
  )
  gaps.map(span => Clash { trouble: :uncovered, span })
}

// Bookings that overlap while the agent is away aren't counted, since neither of them happens.
fn double_bookings(agent: Agent, own: Diary) -> List<Clash> {
  var found = List<Clash>()
  for i, second in own.bookings {
    for first in own.bookings[..i] {
      span = first.span.overlap(second.span) else continue
      for part in span.parts_where(slot => own.is_working(slot)) {
        found.push(Clash {
          trouble: :double_booked(agent, first.purpose, second.purpose),
          span: part,
        })
      }
    }
  }

  found
}

// Nobody misses a break, and a missed phone duty is only a clash if it leaves a gap.
fn absences(agent: Agent, own: Diary) -> List<Clash> {
  promises = own.bookings.filter(it => it.purpose is :callback(_) | :handover(_))
  missed = promises.filter(it => not own.works_through(it.span))
  missed.map(it => Clash { trouble: :absent(agent, it.purpose), span: it.span })
}

fn unbriefed_callbacks(week: Week) -> List<Clash> {
  var found = List<Clash>()
  for id, block in week.blocks {
    if block.handover is some(handover) and handover.at >= block.span.from {
      found.push(Clash { trouble: :unbriefed(handover.to, id), span: block.span })
    }
  }

  found
}
