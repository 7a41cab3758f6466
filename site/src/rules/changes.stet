// Every edit that the planner can make is one of these changes, and goes through `apply`.
import ./slots { Period, Span }
import ./team { Agent }
import ./week { Block, Effort, Handover, Job, Leave, Ticket, Week }

pub type Change =
  | toggle_leave(Leave)
  | add_block(Block)
  | place_block(id: Int, span: Period)
  | cover_phones(agent: Agent, span: Period)
  | open_ticket(Ticket)
  | estimate(id: Int, effort: Effort)
  | reassign(job: Job, owner: Agent)
  | hand_over(job: Job, handover: Handover?)
  | remove(Job)

// A change to a job that's gone does nothing.
pub fn apply(edit week: Week, change: Change) {
  // No change resets or extends a clock, or loses a ticket other than by closing it.
  claim every id, ticket in old week.tickets {
    change == :remove(:ticket(id)) or week.tickets.get(id)?.clock == ticket.clock
  }

  match change {
    :toggle_leave(leave) => {
      if week.leave.has(leave) { week.leave.swap_remove(leave) } else { week.leave.add(leave) }
    }
    :add_block(block) => week.blocks[unused_id(week.blocks)] = block
    :place_block(id, span) => place(edit week.blocks, id, span)
    :cover_phones(agent, span) => cover_phones(edit week.blocks, agent, span)
    :open_ticket(ticket) => week.tickets[unused_id(week.tickets)] = ticket
    :estimate(id, effort) => if edit week.tickets.get(id) is some(ticket) { ticket.effort = effort }
    :reassign(job, owner) => assign(edit week, job, owner, none)
    :hand_over(job, handover) => assign(edit week, job, week.owner_of(job) else return, handover)
    :remove(:ticket(id)) => _ = week.tickets.swap_remove(id)
    :remove(:block(id)) => _ = week.blocks.swap_remove(id)
  }
}

pub fn changed(week: Week, change: Change) -> Week {
  var tried = week
  apply(edit tried, change)
  tried
}

// The id that the next ticket or block will get.
pub fn unused_id<T>(items: Map<Int, T>) -> Int {
  claim not items.has(result)

  var highest = 0
  for id, _ in items {
    invariant every seen, _ in items { _rest.has(seen) or seen <= highest }

    highest = max(highest, id)
  }

  highest + 1
}

fn assign(edit week: Week, job: Job, owner: Agent, handover: Handover?) {
  match job {
    :ticket(id) => if edit week.tickets.get(id) is some(ticket) {
      ticket.owner = owner
      ticket.handover = handover
    }
    :block(id) => if edit week.blocks.get(id) is some(block) {
      block.owner = owner
      block.handover = handover
    }
  }
}

// A shift that slides takes its breaks along. Phone duty and callbacks are promises to other
// people, so they stay where they are.
fn place(edit blocks: Map<Int, Block>, id: Int, span: Period) {
  placed = copy blocks.get(id) else return
  blocks[id] = Block { ..placed, span }
  if placed.kind != :shift or span.length() != placed.span.length() { return }

  distance = span.from - placed.span.from
  for _, edit block in blocks {
    if block.kind == :rest and block.owner == placed.owner and placed.span.covers(block.span) {
      block.span = Span { from: block.span.from + distance, to: block.span.to + distance }
    }
  }
}

// Whoever had the phones in this span is relieved, and keeps the rest of their duty.
fn cover_phones(edit blocks: Map<Int, Block>, agent: Agent, span: Period) {
  for id, duty in copy blocks {
    if duty.kind != :phones or not duty.span.meets(span) { continue }
    _ = blocks.swap_remove(id)
    for left in [Span { ..duty.span, to: span.from }, Span { ..duty.span, from: span.to }] {
      blocks[unused_id(blocks)] = Block { ..duty, span: Period.of(left) else continue }
    }
  }

  blocks[unused_id(blocks)] = Block { owner: agent, kind: :phones, span }
}
