// Every edit that the planner can make is one of these changes, and goes through `apply`.
import ./slots { Period, Span }
import ./team { Agent }
import ./week { Block, Effort, Handover, Job, Leave, Ticket, Week }

pub type Change =
  | toggle_leave(Leave)
  | add_block(Block)
  | place_block(id: Int, span: Period)
  | cover_phones(agent: Agent, span: Period, relieved: List<Agent>)
  | open_ticket(Ticket)
  | estimate(id: Int, effort: Effort)
  | reassign(job: Job, owner: Agent)
  | hand_over(job: Job, handover: Handover?)
  | remove(Job)

// All that a change may do to a ticket that's already open.
pub spec fn ticket_after(change: Change, id: Int, ticket: Ticket) -> Ticket? {
  match change {
    :estimate(named, effort) if named == id => Ticket { ..ticket, effort }
    :reassign(job, owner) if job == :ticket(id) => Ticket { ..ticket, owner, handover: none }
    :hand_over(job, handover) if job == :ticket(id) => Ticket { ..ticket, handover }
    :remove(job) if job == :ticket(id) => none
    else => ticket
  }
}

spec fn is_relieved(block: Block, cover: Span, relieved: [Agent]) -> Bool {
  block.kind == :phones and relieved.has(block.owner) and block.span.meets(cover)
}

spec fn is_break_in(rest: Block, shift: Block) -> Bool {
  rest.kind == :rest
    and shift.kind == :shift
    and rest.owner == shift.owner
    and shift.span.covers(rest.span)
}

// All that a change may do to a block, unless that's a phone duty and is relieved.
spec fn block_after(blocks: Map<Int, Block>, change: Change, id: Int, block: Block) -> Block? {
  match change {
    :place_block(named, span) if named == id => Block { ..block, span }
    :place_block(named, span) => {
      shift = blocks.get(named) else return block
      slides = span.to - span.from == shift.span.to - shift.span.from
      is_its_break = is_break_in(block, shift) and every other_id, other in blocks {
        if is_break_in(block, other) { named <= other_id }
      }

      if not (slides and is_its_break) { return block }
      distance = span.from - shift.span.from
      Block {
        ..block,
        span: Span { from: block.span.from + distance, to: block.span.to + distance },
      }
    }
    :reassign(job, owner) if job == :block(id) => Block { ..block, owner, handover: none }
    :hand_over(job, handover) if job == :block(id) => Block { ..block, handover }
    :remove(job) if job == :block(id) => none
    else => block
  }
}

// A change to a job that's gone does nothing.
pub fn apply(edit week: Week, change: Change) {
  // No change resets or extends a clock, or loses a ticket other than by closing it.
  claim every id, ticket in old week.tickets {
    change == :remove(:ticket(id)) or week.tickets.get(id)?.clock == ticket.clock
  }

  // A job that changes hands is the same job, and no change touches what it isn't about.
  claim every id, ticket in old week.tickets {
    week.tickets.get(id) == ticket_after(change, id, ticket)
  }

  claim every id, block in old week.blocks {
    (change is :cover_phones(_, span, relieved) and is_relieved(block, span, relieved))
      or week.blocks.get(id) == block_after(old week.blocks, change, id, block)
  }

  claim every day_off: Leave {
    (week.leave.has(day_off) != (old week.leave).has(day_off)) == (change == :toggle_leave(day_off))
  }

  claim week.number == old week.number

  // What's asked for is added, and nothing else is.
  claim match change {
    :open_ticket(ticket) => week.tickets.get(unused_id(old week.tickets)) == ticket
    :add_block(block) => week.blocks.get(unused_id(old week.blocks)) == block
    :cover_phones(owner, span, _) => any _, block in week.blocks {
      block == Block { owner, kind: :phones, span }
    }
    else => true
  }

  claim every id, ticket in week.tickets {
    (old week.tickets).has(id) or change == :open_ticket(ticket)
  }

  claim every id, block in week.blocks {
    (old week.blocks).has(id)
      or change == :add_block(block)
      or (change is :cover_phones(_, _, _) and block.kind == :phones)
  }

  match change {
    :toggle_leave(leave) => {
      if week.leave.has(leave) { week.leave.swap_remove(leave) } else { week.leave.add(leave) }
    }
    :add_block(block) => week.blocks[unused_id(week.blocks)] = block
    :place_block(id, span) => place(edit week.blocks, id, span)
    :cover_phones(agent, span, relieved) => cover_phones(edit week.blocks, agent, span, relieved)
    :open_ticket(ticket) => week.tickets[unused_id(week.tickets)] = ticket
    :estimate(id, effort) => if edit week.tickets.get(id) is some(ticket) { ticket.effort = effort }
    :reassign(job, owner) => assign(edit week, job, owner, none)
    :hand_over(job, handover) => assign(edit week, job, week.owner_of(job) else return, handover)
    :remove(:ticket(id)) => _ = week.tickets.swap_remove(id)
    :remove(:block(id)) => _ = week.blocks.swap_remove(id)
  }
}

pub fn changed(week: Week, change: Change) -> Week {
  var tried = week
  apply(edit tried, change)
  tried
}

// Sliding a shift anywhere and back leaves the week exactly as it was.
pub proof fn slides_back(week: Week, id: Int, shift: Block, away: Period) {
  require week.blocks.get(id) == shift and shift.kind == :shift
  require away.length() == shift.span.length()
  claim changed(changed(week, :place_block(id, away)), :place_block(id, shift.span)) == week
}

// The id that the next ticket or block will get. Of any two, the one added first has the lower.
pub fn unused_id<T>(items: Map<Int, T>) -> Int {
  claim not items.has(result)
  claim every id, _ in items { id < result }

  var highest = 0
  for id, _ in items { highest = max(highest, id) }

  highest + 1
}

fn assign(edit week: Week, job: Job, owner: Agent, handover: Handover?) {
  match job {
    :ticket(id) => if edit week.tickets.get(id) is some(ticket) {
      ticket.owner = owner
      ticket.handover = handover
    }
    :block(id) => if edit week.blocks.get(id) is some(block) {
      block.owner = owner
      block.handover = handover
    }
  }
}

// A shift that slides takes its breaks along, apart from any that an older shift covers too. Phone
// duty and callbacks are promises to other people, so they stay where they are.
fn place(edit blocks: Map<Int, Block>, id: Int, span: Period) {
  claim every other, block in old blocks {
    blocks.get(other) == block_after(old blocks, :place_block(id, span), other, block)
  }

  before = copy blocks
  placed = before.get(id) else return
  blocks[id] = Block { ..placed, span }
  if placed.kind != :shift or span.length() != placed.span.length() { return }

  distance = span.from - placed.span.from
  for rest_id, block in before {
    invariant every other: Int { blocks.has(other) == before.has(other) }
    invariant every other, was in before {
      if _rest.has(other) and other != id {
        blocks.get(other) == was
      } else {
        blocks.get(other) == block_after(before, :place_block(id, span), other, was)
      }
    }

    if block.kind == :rest and oldest_shift_around(before, block) == id {
      blocks[rest_id].span = Span { from: block.span.from + distance, to: block.span.to + distance }
    }
  }
}

fn oldest_shift_around(blocks: Map<Int, Block>, rest: Block) -> Int? {
  proved require rest.kind == :rest
  claim if result is some(id) { blocks.get(id) is some(shift) and is_break_in(rest, shift) }
  claim every id, shift in blocks {
    if is_break_in(rest, shift) { result is some(oldest) and oldest <= id }
  }

  var found: Int? = none
  for id, it in blocks {
    if it.kind == :shift and it.owner == rest.owner and it.span.covers(rest.span) {
      found = min(id, found else id)
    }
  }

  found
}

// Those who are relieved lose this span of their phone duty, and keep the rest.
fn cover_phones(edit blocks: Map<Int, Block>, agent: Agent, span: Period, relieved: [Agent]) {
  claim every id, block in old blocks {
    is_relieved(block, span, relieved) or blocks.get(id) == block
  }

  claim every id, block in blocks { block.kind == :phones or (old blocks).get(id) == block }
  claim any _, block in blocks { block == Block { owner: agent, kind: :phones, span } }

  before = copy blocks
  for id, duty in before {
    invariant every kept, block in old blocks {
      (is_relieved(block, span, relieved) and not _rest.has(kept)) or blocks.get(kept) == block
    }

    if duty.kind != :phones or not relieved.has(duty.owner) or not duty.span.meets(span) {
      continue
    }

    _ = blocks.swap_remove(id)
    for left in [Span { ..duty.span, to: span.from }, Span { ..duty.span, from: span.to }] {
      blocks[unused_id(blocks)] = Block { ..duty, span: Period.of(left) else continue }
    }
  }

  blocks[unused_id(blocks)] = Block { owner: agent, kind: :phones, span }
}
