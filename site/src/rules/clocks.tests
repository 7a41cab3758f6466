test "a clock pauses overnight, in its customer's zone" {
  // Berlin's 09:00 to 17:00 is 08:00 to 16:00 UTC. Ten hours from Monday noon are 4 and then 6.
  clock = TicketClock { customer: :kranich, starts: 24, allowance: 20 }
  expect clock.ticking() == [Span { from: 24, to: 32 }, Span { from: 64, to: 76 }]
  expect clock.deadline() == 76
}

test "a clock that's used up at closing time doesn't last until the morning" {
  expect TicketClock { customer: :kranich, starts: 0, allowance: 16 }.deadline() == 32
}

test "a zone can be half an hour off" {
  // 10:00 in Bengaluru is 04:30 UTC.
  expect TicketClock { customer: :monsoon, starts: 0, allowance: 1 }.deadline() == 10
}

test "a weekday clock sleeps through the weekend, and a clinic's doesn't" {
  friday_evening: Slot = 232
  expect TicketClock { customer: :maple, starts: friday_evening, allowance: 16 }.deadline() is none
  expect TicketClock { customer: :harbor, starts: friday_evening, allowance: 16 }.deadline() == 248
}
