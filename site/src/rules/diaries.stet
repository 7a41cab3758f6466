// A diary is one agent's side of the week: when they're at work, and what they're booked for.
import ./slots { Span }
import ./team { Agent }
import ./week { Handover, Job, Week }

pub type Purpose = phones | rest | callback(block_id: Int) | handover(Job)

pub data Booking { purpose: Purpose, span: Span }

pub data Diary { shifts: List<Span> = [], days_off: List<Span> = [], bookings: List<Booking> = [] }

pub fn diary(week: Week, agent: Agent) -> Diary {
  var found = Diary {}
  for leave in week.leave {
    if leave.agent == agent { found.days_off.push(leave.span()) }
  }

  for id, block in week.blocks {
    found.note_handover(agent, :block(id), block.owner, block.handover)
    if block.holder() != agent { continue }
    match block.kind {
      :shift => found.shifts.push(block.span)
      :phones => found.book(:phones, block.span)
      :rest => found.book(:rest, block.span)
      :callback(_, _) => found.book(:callback(id), block.span)
    }
  }

  for id, ticket in week.tickets {
    found.note_handover(agent, :ticket(id), ticket.owner, ticket.handover)
  }

  found
}

fn Diary.book(edit self, purpose: Purpose, span: Span) { @bookings.push(Booking { purpose, span }) }

// A handover takes up the time of both people.
fn Diary.note_handover(edit self, agent: Agent, job: Job, owner: Agent, planned: Handover?) {
  handover = planned else return
  if agent == owner or agent == handover.to { @book(:handover(job), handover.span()) }
}

pub fn Diary.is_working(self, slot: Int) -> Bool {
  @shifts.any(shift => shift.has(slot)) and not @days_off.any(day => day.has(slot))
}

pub fn Diary.works_through(self, span: Span) -> Bool {
  claim result == (every slot in span.from..span.to { @is_working(slot) })

  for slot in span.from..span.to {
    if not @is_working(slot) { return false }
  }

  true
}

// Desk time is when tickets get worked on.
pub fn Diary.is_at_desk(self, slot: Int) -> Bool {
  @is_working(slot) and not @bookings.any(booking => booking.span.has(slot))
}

pub fn Diary.is_on_phones(self, slot: Int) -> Bool {
  @is_working(slot) and @bookings.any(it => it.purpose == :phones and it.span.has(slot))
}
