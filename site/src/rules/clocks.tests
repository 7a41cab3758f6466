test "a clock pauses overnight, in its customer's zone" {
  // Berlin's 09:00 to 17:00 is 08:00 to 16:00 UTC. Ten hours from Monday noon are 4 and then 6.
  clock = TicketClock { customer: :kranich, starts: 24, allowance: 20 }
  expect clock.ticking(0) == [Span { from: 24, to: 32 }, Span { from: 64, to: 76 }]
  expect clock.deadline() == 76
}

test "a clock that's used up at closing time doesn't last until the morning" {
  expect TicketClock { customer: :kranich, starts: 0, allowance: 16 }.deadline() == 32
}

test "a zone can be half an hour off" {
  // 10:00 in Bengaluru is 04:30 UTC.
  expect TicketClock { customer: :monsoon, starts: 0, allowance: 1 }.deadline() == 10
}

test "a weekday clock sleeps through the weekend, and a clinic's doesn't" {
  friday_evening: Start = 232
  expect TicketClock { customer: :maple, starts: friday_evening, allowance: 16 }.deadline() == 376
  expect TicketClock { customer: :harbor, starts: friday_evening, allowance: 16 }.deadline() == 248
}

// No claim can know a customer's hours, so they're worked out here by hand, in half hours from
// Monday 00:00 UTC: when Monday's support opens and closes, and on how many days it's given.
table monday_in_utc(customer: Customer) -> (Int, Int, Int) {
  :orchid  => (2, 20, 5)
  :monsoon => (9, 25, 5)
  :kranich => (16, 32, 5)
  :azulejo => (16, 40, 7)
  :harbor  => (0, 48, 7)
  :maple   => (28, 44, 5)
  :prairie => (28, 44, 5)
}

test "each customer has support in just its own hours, week after week" {
  four_weeks = Span { from: 0, to: 28 * 48 }
  for customer in Customer.all {
    (opens, closes, days) = monday_in_utc(customer)
    expect four_weeks.parts_where(slot => customer.is_supported(slot))
      == four_weeks.parts_where(slot => slot / 48 % 7 < days and opens <= slot % 48 < closes)
  }
}

test "a hotel's clock runs out on Saturday or Sunday, and then lasts into the next week" {
  // From Friday 19:00 there's an hour that day, and 12 on each day of the weekend.
  allowances: List<Allowance> = [2, 3, 50, 51]
  expect allowances.map(
    it => TicketClock { customer: :azulejo, starts: 230, allowance: it }.deadline()
  ) == [232, 257, 328, 353]
}

test "support hours follow the local clock, and a promise counts the hours that really pass" {
  // Toronto's clocks go forward after the Friday of week 8, and back after that of week 42.
  (friday, monday) = (4 * 48, 7 * 48)
  expect due_after(:maple, 8, friday + 40, 8) == monday + 30
  expect due_after(:harbor, 8, friday + 34, 144) == monday + 34
  expect due_after(:maple, 42, friday + 40, 8) == monday + 34
  expect due_after(:harbor, 42, friday + 34, 144) == monday + 34

  // Lisbon's go forward on the Sunday of week 10, when the hotels open at 07:00 UTC.
  expect due_after(:azulejo, 10, friday + 40, 25) == 6 * 48 + 15
}

fn due_after(customer: Customer, week: WeekNumber, slot: Int, allowance: Allowance) -> Int {
  TicketClock { customer, starts: week * 336 + slot, allowance }.deadline_in(week)
}
