import json { Json }
import ./breaks { shifts_of_breaks }
import ./clocks { Customer, TicketClock }
import ./slots {
  Day, Period, Slot, Span, WeekNumber, slots_per_day, slots_per_hour, slots_per_week,
}
import ./team { Agent, Skill }

// A job's owner and a colleague meet for the half hour `at`, and then the job is the colleague's.
// That's only a booking, so ask `attended` in diaries.stet whether it happens. A job has at most
// one handover, so planning another replaces it.
pub data Handover { to: Agent, at: Slot }

pub fn Handover.span(self) -> Span { Span { from: @at, to: @at + 1 } }

pub type Kind = shift | phones | rest | callback(customer: Customer, skill: Skill)

// Something in an agent's lane. Of the kinds, only a callback is handed over.
pub data Block { owner: Agent, kind: Kind, span: Period, handover: Handover? = none }

pub const max_effort = 40 * slots_per_hour
pub type Effort = Int where 1 <= it <= max_effort

pub data Ticket {
  title: Text,
  skill: Skill,
  clock: TicketClock,
  effort: Effort,
  owner: Agent,
  handover: Handover? = none,
}

// A day off, by the calendar of the agent's own office.
pub data Leave { agent: Agent, day: Day }

pub fn Leave.span(self, week: WeekNumber) -> Span {
  claim never panics
  claim -slots_per_day <= result.from and result.to <= slots_per_week
  claim every slot in -slots_per_day..slots_per_week {
    result.has(slot) == (@agent.office.in_week(week).day_of(slot) == @day)
  }

  @agent.office.in_week(week).day(@day)
}

pub type Job = ticket(id: Int) | block(id: Int)

// `shift_of` has the id of the shift that each break belongs to, if it has one.
pub data Week {
  number: WeekNumber = 0,
  blocks: Map<Int, Block> = Map(),
  shift_of: Map<Int, Int> = Map(),
  tickets: Map<Int, Ticket> = Map(),
  leave: Set<Leave> = Set(),
}

pub fn Week.owner_of(self, job: Job) -> Agent? {
  claim every id, ticket in @tickets {
    if job == :ticket(id) { result == ticket.owner }
  }

  claim every id, block in @blocks {
    if job == :block(id) { result == block.owner }
  }

  match job {
    :ticket(id) => @tickets.get(id)?.owner
    :block(id) => @blocks.get(id)?.owner
  }
}

pub fn Week.handover_of(self, job: Job) -> Handover? {
  match job {
    :ticket(id) => (try @tickets.get(id)).handover
    :block(id) => (try @blocks.get(id)).handover
  }
}

// The skill that a job needs, if it needs one.
pub fn Week.skill_for(self, job: Job) -> Skill? {
  claim every id, ticket in @tickets {
    if job == :ticket(id) { result == ticket.skill }
  }

  claim every id, block in @blocks {
    if job == :block(id) and block.kind is :callback(_, skill) { result == skill }
  }

  match job {
    :ticket(id) => @tickets.get(id)?.skill
    :block(id) => if (try @blocks.get(id)).kind is :callback(_, skill) { skill } else { none }
  }
}

pub Handover is Json
pub Kind is Json
pub Block is Json
pub Ticket is Json
pub Leave is Json

pub Week is Json {
  version = 2
  fn upgrade(take old: WeekV1) -> Week {
    WeekV1 { number, blocks, tickets, leave } = take old
    week = Week { number, blocks, tickets, leave }
    Week { ..week, shift_of: shifts_of_breaks(week, Agent.all) }
  }
}

// A week as it was saved before breaks belonged to shifts.
data WeekV1 {
  number: WeekNumber = 0,
  blocks: Map<Int, Block> = Map(),
  tickets: Map<Int, Ticket> = Map(),
  leave: Set<Leave> = Set(),
}

pub WeekV1 is Json
