import ./diaries { holder_of }
import ./examples { block, crowded_week, hours, monday, ticket, week_of }
import ./workload { forecast }

test "cover in the middle of a phone duty splits it" {
  week = changed(monday(), :cover_phones(:tomas, hours(10, 11), [:ines]))
  expect week.blocks.values().filter(it => it.kind == :phones).sorted_by(it => it.span.from)
    == [block(:ines, :phones, 9, 10), block(:tomas, :phones, 10, 11), block(:ines, :phones, 11, 12)]
}

fn on_phone_duty(week: Week, slot: Int) -> List<Int> {
  duties = week.blocks.values().filter(it => it.kind == :phones and it.span.has(slot))
  duties.map(it => Int(it.owner)).sorted()
}

test "cover changes who has the phones in its own span, and at no other time" (
  seed: u64,
  start: u8,
  length: u8,
) {
  (week, from) = (crowded_week(seed), 52 + Int(start) % 16)
  span = Span { from, to: from + 1 + Int(length) % 4 }
  covered = changed(week, :cover_phones(:leo, span, Agent.all))
  for slot in 48..80 {
    expected: List<Int> = if span.has(slot) { [Int(Agent.leo)] } else { on_phone_duty(week, slot) }
    expect on_phone_duty(covered, slot) == expected
  }
}

test "leave that's toggled twice is no leave" {
  toggle = Change.toggle_leave(Leave { agent: :ines, day: 0 })
  expect changed(monday(), toggle).leave.size == 1
  expect changed(changed(monday(), toggle), toggle) == monday()
}

test "a ticket changes hands when the handover ends, and reassigning it cancels that" {
  var week = changed(monday(), :add_block(block(:marta, :shift, 10, 18)))
  apply(edit week, :hand_over(:ticket(1), Handover { to: :marta, at: 20 }))
  expect (forecast(week)[0].holder_at(20), forecast(week)[0].holder_at(21)) == (:ines, :marta)
  apply(edit week, :reassign(:ticket(1), :noor))
  expect week.tickets[1] == ticket(:noor, 0, 20, 2)
}

test "a callback's handover goes when it's canceled, and when the callback is reassigned" {
  call = block(:ines, :callback(:maple, :network), 14, 15)
  week = week_of([call, block(:ines, :shift, 8, 16), block(:marta, :shift, 10, 18)], [])
  handed = changed(week, :hand_over(:block(1), Handover { to: :marta, at: 20 }))
  expect holder_of(handed, handed.blocks[1]) == :marta
  expect changed(handed, :hand_over(:block(1), none)) == week
  expect changed(handed, :reassign(:block(1), :noor)).blocks[1] == Block { ..call, owner: :noor }
}
