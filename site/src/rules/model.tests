// A slow, plain reading of the rules, which goes through a week half an hour at a time. Of the code
// that it checks, it uses only the types, the tables and the sample week.
import time { Date }
import ./clash_finder { find_clashes }
import ./clashes { Clash }
import ./clocks { Customer, TicketClock }
import ./diaries { Purpose }
import ./examples { already_open, busy_friday, crowded_week, moved_to, week_near_a_change }
import ./sample { sample_week }
import ./slots { Span, last_week }
import ./team { Agent }
import ./troubles { Trouble }
import ./week { Handover, Job, Kind, Leave, Ticket, Week }
import ./workload { forecast }
import ./zones { Zone }

// The slots at which a month's Sundays begin in UTC, counted from 11 January 2027.
fn sundays(year: Int, month: Int) -> List<Int> {
  dates = List.filled_by(31, day => day + 1).filter_map(day => Date.of(year, month, day))
  dates
    .filter(it => it.weekday() == 7)
    .map(it => time.days_between(Date { year: 2027, month: 1, day: 11 }, it) * 48)
}

const marches_and_autumns = List.filled_by(8, index => {
  year = 2026 + index
  (sundays(year, 3), sundays(year, 10), sundays(year, 11))
})

pub fn offset(zone: Zone, slot: Int) -> Int {
  winter = zone.winter_offset
  is_summer = marches_and_autumns.any(((march, october, november)) => match zone {
    :toronto | :chicago => march[1] + 4 <= slot + winter and slot + winter + 2 < november[0] + 4
    :lisbon | :berlin => march[march.size - 1] + 2 <= slot < october[october.size - 1] + 2
    :bengaluru | :singapore => false
  })

  if is_summer { winter + 2 } else { winter }
}

pub fn deadline(clock: TicketClock) -> Int {
  var left: Int = clock.allowance, slot: Int = clock.starts
  customer = clock.customer
  while left > 0 {
    local_hour = (35 * 48 + slot + offset(customer.zone, slot)) / 2
    is_open = customer.opens <= local_hour % 24 < customer.closes
    if is_open and local_hour / 24 % 7 < customer.days { left -= 1 }
    slot += 1
  }

  slot
}

const sample_blocks = sample_week().blocks.values()

// A later week has the sample Monday's shifts by the local clock, and the sample's phones in UTC.
fn is_assumed_in(week: Week, agent: Agent, on_board: Int) -> Bool {
  (day, time) = (on_board / 48 % 7, on_board % 48)
  if on_board < 7 * 48 or day >= 5 { return false }

  january = usual(agent, :shift, 0) else panic("everybody works on the sample's Monday")
  ahead = offset(agent.office, week.number * 336 + on_board) - offset(agent.office, 0)
  (starts, ends) = (january.from - ahead, january.to - ahead)
  var lunch = starts + 8
  if usual(agent, :phones, day) is some(duty) {
    if duty.from <= time < duty.to { return false }
    lunch = if ends - duty.to < 2 { duty.from - 2 } else { duty.to }
  }

  starts <= time < ends and time != lunch and time != lunch + 1
}

// An agent's shift or phone duty on a day of the sample week, in slots from that day's start.
fn usual(agent: Agent, kind: Kind, day: Int) -> Span? {
  found = try sample_blocks.first_where(
    it => it.owner == agent and it.span.from / 48 == day and it.kind == kind
  )
  Span { from: found.span.from - day * 48, to: found.span.to - day * 48 }
}

fn local_day(week: Week, agent: Agent, slot: Int) -> Int {
  (slot + offset(agent.office, week.number * 336 + slot)).floor_div(48)
}

pub fn is_in(week: Week, agent: Agent, slot: Int) -> Bool {
  week.blocks.any(
    (_, it) => it.kind == :shift and it.owner == agent and it.span.from <= slot < it.span.to
  ) and not week.leave.any(it => it.agent == agent and it.day == local_day(week, agent, slot))
}

// The handover, if both people turn up for it.
fn attended(week: Week, owner: Agent, planned: Handover?) -> Handover? {
  Handover { to, at } = try planned
  if is_in(week, owner, at) and is_in(week, to, at) { planned } else { none }
}

pub data Duty { agent: Agent, purpose: Purpose, from: Int, to: Int }

// Who is expected to do what, and when.
pub fn duties(week: Week) -> List<Duty> {
  var found = List<Duty>()
  for id, it in week.blocks {
    found += meeting(:block(id), it.owner, it.handover)
    purpose: Purpose = match it.kind {
      :shift => continue
      :phones => :phones
      :rest => :rest
      :callback(_, _) => :callback(id)
    }

    agent = attended(week, it.owner, it.handover)?.to else it.owner
    found.push(Duty { agent, purpose, from: it.span.from, to: it.span.to })
  }

  for id, it in week.tickets { found += meeting(:ticket(id), it.owner, it.handover) }

  found
}

fn meeting(job: Job, owner: Agent, planned: Handover?) -> List<Duty> {
  Handover { to, at } = planned else return []
  [owner, to].map(agent => Duty { agent, purpose: :handover(job), from: at, to: at + 1 })
}

// The slots that are spent on each ticket.
fn work(week: Week) -> Map<Int, List<Int>> {
  booked = duties(week)
  queue = week.tickets.map((id, it) => (deadline(it.clock) - week.number * 336, id)).sorted()
  var worked = Map.of(queue, it => (it.1, List<Int>()))
  for slot in 0..(queue.last()?.0 else 0) {
    for agent in Agent.all {
      if not is_in(week, agent, slot) and not is_assumed_in(week, agent, slot) { continue }
      if booked.any(it => it.agent == agent and it.from <= slot < it.to) { continue }
      for (due, id) in queue {
        ticket = week.tickets[id]
        handover = attended(week, ticket.owner, ticket.handover)
        holder = if handover is some(it) and slot > it.at { it.to } else { ticket.owner }
        if holder == agent
            and ticket.clock.starts - week.number * 336 <= slot < due
            and worked[id].size < ticket.effort {
          worked[id].push(slot)
          break
        }
      }
    }
  }

  worked
}

// The tickets that the next week opens with.
pub fn carried(week: Week) -> Map<Int, Ticket> {
  var found = Map<Int, Ticket>()
  for id, worked in work(week) {
    was = week.tickets[id]
    effort = was.effort - worked.count(slot => slot < 5 * 48)
    owner = attended(week, was.owner, was.handover)?.to else was.owner
    if effort > 0 {
      found[id] = Ticket { title: was.title, skill: was.skill, clock: was.clock, effort, owner }
    }
  }

  found
}

pub fn late_tickets(week: Week) -> List<Clash> {
  var found = List<Clash>()
  for id, worked in work(week) {
    due = deadline(week.tickets[id].clock) - week.number * 336
    short = week.tickets[id].effort - worked.size
    span = Span { from: due - 1, to: due }
    if short > 0 and due > 0 { found.push(Clash { trouble: :late(id, short), span }) }
  }

  found
}

fn clashes(week: Week) -> List<Clash> {
  booked = duties(week)
  var found = late_tickets(week) + runs(:uncovered, slot => {
    slot < 5 * 48 and 10 <= slot % 48 < 38 and not booked.any(it => {
      it.purpose == :phones and it.from <= slot < it.to and is_in(week, it.agent, slot)
    })
  })

  for id, it in week.blocks {
    handover = attended(week, it.owner, it.handover) else continue
    if handover.at + 1 <= it.span.from { continue }
    found.push(Clash { trouble: :unbriefed(handover.to, id), span: it.span })
  }

  for duty in booked {
    Duty { agent, purpose, from, to } = duty
    if purpose is :callback(_) | :handover(_) {
      found += runs(
        :absent(agent, purpose),
        slot => from <= slot < to and not is_in(week, agent, slot),
      )
    }
  }

  found + Agent.all.flat_map(agent => double_bookings(week, agent))
}

// All of an agent's phone duty is one thing, and so are all their breaks.
fn double_bookings(week: Week, agent: Agent) -> List<Clash> {
  own = duties(week).filter(it => it.agent == agent)
  var things = List<Purpose>(), found = List<Clash>()
  for it in own {
    if not things.has(it.purpose) { things.push(it.purpose) }
  }

  for index, one in things {
    for other in things[index..] {
      stretches = runs(:double_booked(agent, one, other), slot => {
        now = own.filter(it => it.from <= slot < it.to).map(it => it.purpose)
        now.has(one)
          and now.count(it => it == other) >= (if one == other { 2 } else { 1 })
          and is_in(week, agent, slot)
      })

      for stretch in stretches {
        is_swapped = named_first(own, one, other, stretch.span) == other
        found.push(
          if is_swapped {
            Clash { ..stretch, trouble: :double_booked(agent, other, one) }
          } else {
            stretch
          }
        )
      }
    }
  }

  found
}

// Of the first two duties in the diary that make this stretch clash, the earlier is named first.
fn named_first(own: [Duty], one: Purpose, other: Purpose, span: Span) -> Purpose {
  for index, later in own {
    for earlier in own[..index] {
      pair = (earlier.purpose, later.purpose)
      meet = max(max(earlier.from, later.from), span.from) < min(min(earlier.to, later.to), span.to)
      if meet and (pair == (one, other) or pair == (other, one)) { return earlier.purpose }
    }
  }

  panic("a double booking needs two duties")
}

// A clash for each unbroken run of slots that has the trouble.
fn runs(trouble: Trouble, has_it: fn(Int) -> Bool) -> List<Clash> {
  var found = List<Clash>(), from = 0
  for to in 0..=7 * 48 {
    if has_it(to) { continue }
    if from < to { found.push(Clash { trouble, span: Span { from, to } }) }
    from = to + 1
  }

  found
}

fn expect_agreement(week: Week) {
  expect Map.of(forecast(week), it => (it.id, it.worked)) == work(week)
  (found, expected) = (find_clashes(week), clashes(week))
  expect expected.filter(it => not found.has(it)) == []
  expect found.filter(it => not expected.has(it)) == []
  expect found.map(it => it.span.from) == expected.map(it => it.span.from).sorted()
}

test "any clock runs out when the model's does" (clock: TicketClock) {
  expect clock.deadline() == deadline(clock)
}

test "a clock that starts just as summer time begins or ends runs out when the model's does" {
  (customer, week) = (Customer.all[each(0..7)], each(8, 10, 41, 42))
  for starts in week * 336 + 4 * 48..(week + 1) * 336 {
    for allowance in [1, 17, 48, 192] {
      clock = TicketClock { customer, starts, allowance }
      expect clock.deadline() == deadline(clock)
    }
  }
}

test "a crowded week has the model's forecast and clashes" (seed: u32) {
  for variation in 0..5 {
    expect_agreement(crowded_week(u64(seed) * 5 + u64(variation)))
  }
}

test "a Friday with tickets due in later weeks has the model's forecast and clashes" (seed: u64) {
  expect_agreement(busy_friday(seed))
}

test "the sample week has the model's forecast and clashes, whoever takes whichever day off" {
  leave = Leave { agent: Agent.all[each(0..7)], day: each(0..5) }
  expect_agreement(Week { ..sample_week(), leave: Set.of([leave]) })
}

test "a week near a change of the clocks has the model's forecast and clashes" (seed: u64) {
  number = week_near_a_change(seed)
  expect_agreement(moved_to(crowded_week(seed), number))
  expect_agreement(moved_to(busy_friday(seed), number))
}

test "the last Friday of 2032 has the model's forecast and clashes" (seed: u64) {
  expect_agreement(moved_to(busy_friday(seed), last_week))
}

test "a week with tickets under way or overdue has the model's forecast and clashes" (seed: u64) {
  expect_agreement(already_open(seed))
}
