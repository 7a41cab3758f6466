// A ticket's clock knows its customer and nothing about the team. So no change of owner, shift or
// leave can reach a deadline. It counts from the sample's Monday, so nor can moving on a week.
import json { Json }
import ./slots {
  Span, WeekNumber, board_start, last_week, slots_per_day, slots_per_hour, slots_per_week, week_end,
}
import ./zones { Zone }

// Support runs from the hour `opens` to the hour `closes` in the customer's own zone, on the first
// `days` days of the week.
pub table Customer | label: Str       | zone: Zone | opens: Int | closes: Int | days: Int {
  orchid           | "Orchid Freight" | :singapore | 9          | 18          | 5
  monsoon          | "Monsoon Tea"    | :bengaluru | 10         | 18          | 5
  kranich          | "Kranich Bikes"  | :berlin    | 9          | 17          | 5
  azulejo          | "Azulejo Hotels" | :lisbon    | 8          | 20          | 7
  harbor           | "Harbor Clinic"  | :toronto   | 0          | 24          | 7
  maple            | "Maple Books"    | :toronto   | 9          | 17          | 5
  prairie          | "Prairie Seeds"  | :chicago   | 8          | 16          | 5
}

pub fn Customer.is_supported(self, slot: Int) -> Bool {
  local = @zone.time_of_week(slot)
  (day, time) = (local / slots_per_day, local % slots_per_day)
  @opens * slots_per_hour <= time < @closes * slots_per_hour and day < @days
}

// Support neither opens nor closes between `slot` and this.
fn Customer.steady_until(self, slot: Int) -> Int {
  claim slot < result
  claim every later in slot..result { @is_supported(later) == @is_supported(slot) }

  time = @zone.time_of_week(slot) % slots_per_day
  (opens, closes) = (@opens * slots_per_hour, @closes * slots_per_hour)
  next = if time < opens { opens } else if time < closes { closes } else { slots_per_day }
  until = slot + next - time
  if @zone.offset(until) == @zone.offset(slot) { until } else { slot + 1 }
}

pub const max_allowance = 96 * slots_per_hour
pub type Allowance = Int where 1 <= it <= max_allowance

// How long before its board a new ticket's clock may start.
pub const max_weeks_before = 4

pub type Start = Int
  where -max_weeks_before * slots_per_week <= it < last_week * slots_per_week + week_end

// The promise is to finish within `allowance` slots of support time, counted from `starts`.
pub data TicketClock { customer: Customer, starts: Start, allowance: Allowance }

spec fn ticks_before(clock: TicketClock, end: Int) -> Int {
  range_list(clock.starts, end).count(slot => clock.customer.is_supported(slot))
}

// The moment at which the clock runs out, however far off that is.
pub fn TicketClock.deadline(self) -> Int {
  claim ticks_before(self, result) == @allowance and @customer.is_supported(result - 1)
  claim @starts < result

  var slot: Int = @starts, used = 0, is_ticking = false, until: Int = @starts
  while used < @allowance {
    invariant @starts <= slot <= until and used <= @allowance
    invariant every later in slot..until { @customer.is_supported(later) == is_ticking }
    invariant used == ticks_before(self, slot)
    invariant if used == @allowance { @customer.is_supported(slot - 1) }

    // Reading the local clock in every slot would slow a drag.
    if slot == until {
      is_ticking = @customer.is_supported(slot)
      until = @customer.steady_until(slot)
    }

    prove is_ticking == @customer.is_supported(slot)
    if is_ticking { used += 1 }
    slot += 1
  }

  slot
}

// The rest of these count from the start of one week's board.
pub fn TicketClock.start_in(self, week: WeekNumber) -> Int { @starts - board_start(week) }

pub fn TicketClock.deadline_in(self, week: WeekNumber) -> Int { @deadline() - board_start(week) }

// The promised time that had been used up when the board began.
pub fn TicketClock.used_before(self, week: WeekNumber) -> Int {
  claim result == ticks_before(self, min(board_start(week), @deadline()))

  var used = 0
  for slot in @starts..min(board_start(week), @deadline()) {
    invariant used == ticks_before(self, slot)

    if @customer.is_supported(slot) { used += 1 }
  }

  used
}

// The clock has started and hasn't run out, though it may be paused.
pub spec fn is_running(clock: TicketClock, week: WeekNumber, slot: Int) -> Bool {
  clock.starts <= board_start(week) + slot < clock.deadline()
}

// The time in which work on the ticket keeps the promise. It includes the clock's pauses.
pub fn TicketClock.window(self, week: WeekNumber) -> Span {
  claim every slot: Int { result.has(slot) == is_running(self, week, slot) }

  Span { from: @start_in(week), to: @deadline_in(week) }
}

// The stretches in which the clock ticks. It's paused between them.
pub fn TicketClock.ticking(self, week: WeekNumber) -> List<Span> {
  claim every slot: Int {
    result.any(run => run.has(slot))
      == (is_running(self, week, slot) and @customer.is_supported(board_start(week) + slot))
  }

  @window(week).parts_where(slot => @customer.is_supported(board_start(week) + slot))
}

pub Customer is Json
pub TicketClock is Json
