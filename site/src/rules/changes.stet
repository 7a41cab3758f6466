// Every edit that the planner can make is one of these changes, and goes through `apply`.
import ./breaks { follow_edit, has_breaks_in_place }
import ./slots { Period, Span }
import ./team { Agent }
import ./week { Block, Effort, Handover, Job, Leave, Ticket, Week }

pub type Change =
  | toggle_leave(Leave)
  | add_block(Block)
  | place_block(id: Int, span: Period)
  | cover_phones(agent: Agent, span: Period, relieved: List<Agent>)
  | open_ticket(Ticket)
  | estimate(id: Int, effort: Effort)
  | reassign(job: Job, owner: Agent)
  | hand_over(job: Job, handover: Handover?)
  | remove(Job)

// All that a change may do to a ticket that's already open.
pub spec fn ticket_after(change: Change, id: Int, ticket: Ticket) -> Ticket? {
  match change {
    :estimate(named, effort) if named == id => Ticket { ..ticket, effort }
    :reassign(job, owner) if job == :ticket(id) => Ticket { ..ticket, owner, handover: none }
    :hand_over(job, handover) if job == :ticket(id) => Ticket { ..ticket, handover }
    :remove(job) if job == :ticket(id) => none
    else => ticket
  }
}

spec fn is_relieved(block: Block, cover: Span, relieved: [Agent]) -> Bool {
  block.kind == :phones and relieved.has(block.owner) and block.span.meets(cover)
}

// All that a change may do to a block, unless that's a phone duty and is relieved.
spec fn block_after(week: Week, change: Change, id: Int, block: Block) -> Block? {
  match change {
    :place_block(named, span) if named == id => Block { ..block, span }
    :place_block(named, span) => {
      shift = week.blocks.get(named) else return block
      slides = shift.kind == :shift and span.to - span.from == shift.span.to - shift.span.from
      if not (slides and week.shift_of.get(id) == named) { return block }
      distance = span.from - shift.span.from
      slid = Span { from: block.span.from + distance, to: block.span.to + distance }
      Block { ..block, span: try Period.of(slid) }
    }
    :reassign(job, owner) if job == :block(id) => Block { ..block, owner, handover: none }
    :hand_over(job, handover) if job == :block(id) => Block { ..block, handover }
    :remove(job) if job == :block(id) => none
    else => block
  }
}

// A change to a job that's gone does nothing.
pub fn apply(edit week: Week, change: Change) {
  // No change resets or extends a clock, or loses a ticket other than by closing it.
  claim every id, ticket in old week.tickets {
    change == :remove(:ticket(id)) or week.tickets.get(id)?.clock == ticket.clock
  }

  // A job that changes hands is the same job, and no change touches what it isn't about.
  claim every id, ticket in old week.tickets {
    week.tickets.get(id) == ticket_after(change, id, ticket)
  }

  claim every id, block in old week.blocks {
    (change is :cover_phones(_, span, relieved) and is_relieved(block, span, relieved))
      or week.blocks.get(id) == block_after(old week, change, id, block)
  }

  claim every day_off: Leave {
    (week.leave.has(day_off) != (old week.leave).has(day_off)) == (change == :toggle_leave(day_off))
  }

  claim week.number == old week.number

  // No break is left with a shift that's gone, is somebody else's or doesn't cover it.
  claim if has_breaks_in_place(old week) { has_breaks_in_place(week) }

  // What's asked for is added, and nothing else is.
  claim match change {
    :open_ticket(ticket) => week.tickets.get(unused_id(old week.tickets)) == ticket
    :add_block(block) => week.blocks.get(unused_id(old week.blocks)) == block
    :cover_phones(owner, span, _) => any _, block in week.blocks {
      block == Block { owner, kind: :phones, span }
    }
    else => true
  }

  claim every id, ticket in week.tickets {
    (old week.tickets).has(id) or change == :open_ticket(ticket)
  }

  claim every id, block in week.blocks {
    (old week.blocks).has(id)
      or change == :add_block(block)
      or (change is :cover_phones(_, _, _) and block.kind == :phones)
  }

  match change {
    :toggle_leave(leave) => {
      if week.leave.has(leave) { week.leave.swap_remove(leave) } else { week.leave.add(leave) }
    }
    :add_block(block) => set_block(edit week, unused_id(week.blocks), block)
    :place_block(id, span) => if week.blocks.get(id) is some(block) {
      set_block(edit week, id, Block { ..block, span })
    }
    :cover_phones(agent, span, relieved) => cover_phones(edit week.blocks, agent, span, relieved)
    :open_ticket(ticket) => week.tickets[unused_id(week.tickets)] = ticket
    :estimate(id, effort) => if edit week.tickets.get(id) is some(ticket) { ticket.effort = effort }
    :reassign(job, owner) => assign(edit week, job, owner, none)
    :hand_over(job, handover) => assign(edit week, job, week.owner_of(job) else return, handover)
    :remove(:ticket(id)) => _ = week.tickets.swap_remove(id)
    :remove(:block(id)) => set_block(edit week, id, none)
  }
}

pub fn changed(week: Week, change: Change) -> Week {
  var tried = week
  apply(edit tried, change)
  tried
}

// Sliding a shift anywhere and back leaves the week exactly as it was.
pub proof fn slides_back(week: Week, id: Int, shift: Block, away: Period) {
  require week.blocks.get(id) == shift and shift.kind == :shift
  require away.length() == shift.span.length()
  claim if changed(week, :place_block(id, away)) returns there {
    if changed(there, :place_block(id, shift.span)) returns back { back == week }
  }

  // Neither slide gives a break another shift, so the same breaks go there and come back.
  prove if changed(week, :place_block(id, away)) returns there {
    there.shift_of == week.shift_of and there.blocks.get(id) == Block { ..shift, span: away }
  }

  prove if changed(week, :place_block(id, away)) returns there {
    if changed(there, :place_block(id, shift.span)) returns back { back.shift_of == week.shift_of }
  }

  prove if changed(week, :place_block(id, away)) returns there {
    if changed(there, :place_block(id, shift.span)) returns back {
      every other: Int { back.blocks.get(other) == week.blocks.get(other) }
    }
  }
}

// The id that the next ticket or block will get. Of any two, the one added first has the lower.
pub fn unused_id<T>(items: Map<Int, T>) -> Int {
  claim not items.has(result)
  claim every id, _ in items { id < result }

  var highest = 0
  for id, _ in items { highest = max(highest, id) }

  highest + 1
}

fn assign(edit week: Week, job: Job, owner: Agent, handover: Handover?) {
  match job {
    :ticket(id) => if edit week.tickets.get(id) is some(ticket) {
      ticket.owner = owner
      ticket.handover = handover
    }
    :block(id) => if week.blocks.get(id) is some(block) {
      set_block(edit week, id, Block { ..block, owner, handover })
    }
  }
}

// Adds, replaces or removes a block, and lets the breaks follow.
fn set_block(edit week: Week, id: Int, now: Block?) {
  was = copy week.blocks.get(id)
  if now is some(block) { week.blocks[id] = block } else { _ = week.blocks.swap_remove(id) }
  follow_edit(edit week, id, was, now)
}

// Those who are relieved lose this span of their phone duty, and keep the rest.
fn cover_phones(edit blocks: Map<Int, Block>, agent: Agent, span: Period, relieved: [Agent]) {
  claim every id, block in old blocks {
    is_relieved(block, span, relieved) or blocks.get(id) == block
  }

  claim every id, block in blocks { block.kind == :phones or (old blocks).get(id) == block }
  claim any _, block in blocks { block == Block { owner: agent, kind: :phones, span } }

  before = copy blocks
  for id, duty in before {
    invariant every kept, block in old blocks {
      (is_relieved(block, span, relieved) and not _rest.has(kept)) or blocks.get(kept) == block
    }

    if duty.kind != :phones or not relieved.has(duty.owner) or not duty.span.meets(span) {
      continue
    }

    _ = blocks.swap_remove(id)
    for left in [Span { ..duty.span, to: span.from }, Span { ..duty.span, from: span.to }] {
      blocks[unused_id(blocks)] = Block { ..duty, span: Period.of(left) else continue }
    }
  }

  blocks[unused_id(blocks)] = Block { owner: agent, kind: :phones, span }
}
