// A diary is one agent's side of the week: when they're at work, and what they're booked for.
import ./slots { Span }
import ./team { Agent }
import ./week { Block, Handover, Job, Week }

pub type Purpose = phones | rest | callback(block_id: Int) | handover(Job)

// `source` is the block or ticket that it's for, which tells two breaks at one time apart.
pub data Booking { source: Job, purpose: Purpose, span: Span }

pub data Diary { shifts: List<Span> = [], days_off: List<Span> = [], bookings: List<Booking> = [] }

// These say what a week asks of an agent. They read the week itself, so that no claim has to take a
// diary's word for it.
pub spec fn is_at_work(week: Week, agent: Agent, slot: Int) -> Bool {
  not is_on_leave(week, agent, slot)
    and any _, block in week.blocks { is_shift_of(block, agent) and block.span.has(slot) }
}

spec fn is_on_leave(week: Week, agent: Agent, slot: Int) -> Bool {
  any leave in week.leave { leave.agent == agent and leave.span(week.number).has(slot) }
}

spec fn is_shift_of(block: Block, agent: Agent) -> Bool {
  block.kind == :shift and agent == block.owner
}

// A handover that's only double-booked isn't missed.
pub spec fn is_missed(week: Week, owner: Agent, planned: Handover?) -> Bool {
  planned is some(handover)
    and not (is_at_work(week, owner, handover.at) and is_at_work(week, handover.to, handover.at))
}

spec fn holds(week: Week, agent: Agent, block: Block) -> Bool {
  if is_missed(week, block.owner, block.handover) { return agent == block.owner }
  agent == (block.handover?.to else block.owner)
}

pub spec fn is_booked(week: Week, agent: Agent, booking: Booking) -> Bool {
  match booking.source {
    :ticket(id) => week.tickets.get(id) is some(ticket)
      and is_meeting(booking, agent, ticket.owner, ticket.handover)
    :block(id) => week.blocks.get(id) is some(block)
      and ((holds(week, agent, block) and is_duty(booking, id, block))
        or is_meeting(booking, agent, block.owner, block.handover))
  }
}

spec fn is_duty(booking: Booking, id: Int, block: Block) -> Bool {
  booking.span == block.span and match block.kind {
    :shift => false
    :phones => booking.purpose == :phones
    :rest => booking.purpose == :rest
    :callback(_, _) => booking.purpose == :callback(id)
  }
}

spec fn is_meeting(booking: Booking, agent: Agent, owner: Agent, planned: Handover?) -> Bool {
  planned is some(handover)
    and (agent == owner or agent == handover.to)
    and booking.purpose == :handover(booking.source)
    and booking.span == Span { from: handover.at, to: handover.at + 1 }
}

pub spec fn is_free(week: Week, agent: Agent, slot: Int) -> Bool {
  is_at_work(week, agent, slot) and every booking: Booking {
    not (is_booked(week, agent, booking) and booking.span.has(slot))
  }
}

pub spec fn answers_phones(week: Week, agent: Agent, slot: Int) -> Bool {
  is_at_work(week, agent, slot) and any booking: Booking {
    is_booked(week, agent, booking) and booking.purpose == :phones and booking.span.has(slot)
  }
}

pub spec fn has_no_repeats(bookings: [Booking]) -> Bool {
  every j in 0..bookings.size {
    every i in 0..j { bookings[i] != bookings[j] }
  }
}

// The handover that a job really gets, which is none if either person isn't at work for it.
pub fn attended(week: Week, owner: Agent, planned: Handover?) -> Handover? {
  claim if is_missed(week, owner, planned) { result is none } else { result == planned }

  Handover { to, at } = try planned
  if is_present(week, owner, at) and is_present(week, to, at) { planned } else { none }
}

// This reads the week itself, since a diary depends on which handovers are attended.
fn is_present(week: Week, agent: Agent, slot: Int) -> Bool {
  claim result == is_at_work(week, agent, slot)

  week.blocks.any((_, it) => it.kind == :shift and it.owner == agent and it.span.has(slot))
    and not days_off(week, agent).any(day => day.has(slot))
}

// Whose lane the block is in.
pub fn holder_of(week: Week, block: Block) -> Agent {
  claim every agent: Agent { (result == agent) == holds(week, agent, block) }

  attended(week, block.owner, block.handover)?.to else block.owner
}

pub fn diary(week: Week, agent: Agent) -> Diary {
  claim every slot: Int { result.is_working(slot) == is_at_work(week, agent, slot) }
  claim every booking: Booking {
    result.bookings.has(booking) == is_booked(week, agent, booking)
  }

  claim has_no_repeats(result.bookings)
  claim every slot: Int { result.is_at_desk(slot) == is_free(week, agent, slot) }
  claim every slot: Int {
    result.is_on_phones(slot) == answers_phones(week, agent, slot)
  }

  // A callback whose handover is missed is in its owner's diary, and in nobody else's.
  claim every id, block in week.blocks {
    if block.kind is :callback(_, _) and is_missed(week, block.owner, block.handover) {
      call = Booking { source: :block(id), purpose: :callback(id), span: block.span }
      result.bookings.has(call) == (agent == block.owner)
    }
  }

  var found = Diary { days_off: days_off(week, agent) }
  for id, block in week.blocks {
    invariant found.days_off == days_off(week, agent) and has_no_repeats(found.bookings)
    invariant every span in found.shifts {
      any _, seen in week.blocks { is_shift_of(seen, agent) and seen.span == span }
    }

    invariant every seen_id, seen in week.blocks {
      if is_shift_of(seen, agent) and not _rest.has(seen_id) { found.shifts.has(seen.span) }
    }

    invariant every booking: Booking {
      is_seen = booking.source is :block(seen_id) and not _rest.has(seen_id)
      found.bookings.has(booking) == (is_seen and is_booked(week, agent, booking))
    }

    found.note_block(agent, id, block, holder_of(week, block))
  }

  spec from_blocks = found
  for id, ticket in week.tickets {
    invariant found.days_off == from_blocks.days_off and found.shifts == from_blocks.shifts
    invariant has_no_repeats(found.bookings)
    invariant every booking: Booking {
      is_unseen = booking.source is :ticket(unseen_id) and _rest.has(unseen_id)
      found.bookings.has(booking) == (not is_unseen and is_booked(week, agent, booking))
    }

    found.note_handover(agent, :ticket(id), ticket.owner, ticket.handover)
  }

  found
}

fn days_off(week: Week, agent: Agent) -> List<Span> {
  claim every slot: Int {
    result.any(day => day.has(slot)) == is_on_leave(week, agent, slot)
  }

  var found = List<Span>()
  for leave in week.leave {
    if leave.agent == agent { found.push(leave.span(week.number)) }
  }

  found
}

fn Diary.note_block(edit self, agent: Agent, id: Int, block: Block, holder: Agent) {
  claim @days_off == old @days_off
  claim @shifts == if is_shift_of(block, agent) { old @shifts + [block.span] } else { old @shifts }
  claim every booking: Booking {
    is_added = booking.source == :block(id)
      and ((agent == holder and is_duty(booking, id, block))
        or is_meeting(booking, agent, block.owner, block.handover))
    @bookings.has(booking) == (is_added or (old @bookings).has(booking))
  }

  claim if has_no_repeats(old @bookings) and (old @bookings).all(it => it.source != :block(id)) {
    has_no_repeats(@bookings)
  }

  @note_handover(agent, :block(id), block.owner, block.handover)
  match block.kind {
    :shift => if agent == block.owner { @shifts.push(block.span) }
    _ if agent != holder => return
    :phones => @book(:block(id), :phones, block.span)
    :rest => @book(:block(id), :rest, block.span)
    :callback(_, _) => @book(:block(id), :callback(id), block.span)
  }
}

fn Diary.book(edit self, source: Job, purpose: Purpose, span: Span) {
  @bookings.push(Booking { source, purpose, span })
}

// A handover takes up the time of both people.
fn Diary.note_handover(edit self, agent: Agent, job: Job, owner: Agent, planned: Handover?) {
  handover = planned else return
  if agent == owner or agent == handover.to { @book(job, :handover(job), handover.span()) }
}

pub fn Diary.is_working(self, slot: Int) -> Bool {
  @shifts.any(shift => shift.has(slot)) and not @days_off.any(day => day.has(slot))
}

pub fn Diary.works_through(self, span: Span) -> Bool {
  claim result == (every slot in span.from..span.to { @is_working(slot) })

  for slot in span.from..span.to {
    if not @is_working(slot) { return false }
  }

  true
}

// Desk time is when tickets get worked on.
pub fn Diary.is_at_desk(self, slot: Int) -> Bool {
  @is_working(slot) and not @bookings.any(booking => booking.span.has(slot))
}

pub fn Diary.is_at_desk_through(self, span: Span) -> Bool {
  claim result == (every slot in span.from..span.to { @is_at_desk(slot) })

  for slot in span.from..span.to {
    if not @is_at_desk(slot) { return false }
  }

  true
}

pub fn Diary.is_on_phones(self, slot: Int) -> Bool {
  @is_working(slot) and @bookings.any(it => it.purpose == :phones and it.span.has(slot))
}
