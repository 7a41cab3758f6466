import ./diaries { holder_of }
import ./examples { block, crowded_week, hours, ticket, week_of }
import ./workload { forecast }

fn monday() -> Week {
  week_of(
    [
      block(:ines, :shift, 8, 16), block(:ines, :rest, 12, 13), block(:ines, :phones, 9, 12),
      block(:marta, :rest, 12, 13),
    ],
    [ticket(:ines, 0, 20, 2)],
  )
}

fn spans(week: Week) -> List<Span> { week.blocks.map((_, it) => it.span) }

test "a shift that slides takes its own break along, and nothing else" {
  week = changed(monday(), :place_block(1, hours(10, 18)))
  expect spans(week) == [hours(10, 18), hours(14, 15), hours(9, 12), hours(12, 13)]
}

type Hour = Int where 8 <= it <= 14
type Step = add(is_marta: Bool, from: Hour) | remove(index: u8)

// Removing a shift reorders the blocks and can free an id, so the test keeps its own order.
test "a break moves with the first shift added of its owner's that cover it" (steps: [Step; 8]) {
  var week = week_of([block(:ines, :rest, 12, 13)], []), added = List<Int>()
  for step in steps {
    match step {
      :add(is_marta, from) => {
        added.push(unused_id(week.blocks))
        owner: Agent = if is_marta { :marta } else { :ines }
        apply(edit week, :add_block(block(owner, :shift, from, from + 4)))
      }
      :remove(index) => if not added.is_empty() {
        apply(edit week, :remove(:block(added.remove(Int(index) % added.size))))
      }
    }
  }

  first = added.first_where(
    id => week.blocks[id].owner == :ines and week.blocks[id].span.covers(hours(12, 13))
  )
  for id in added {
    span = week.blocks[id].span
    slid = changed(week, :place_block(id, Span { from: span.from + 2, to: span.to + 2 }))
    expect slid.blocks[1].span == if id == first { hours(13, 14) } else { hours(12, 13) }
  }
}

test "a shift that's resized leaves its break" {
  week = changed(monday(), :place_block(1, hours(10, 16)))
  expect spans(week) == [hours(10, 16), hours(12, 13), hours(9, 12), hours(12, 13)]
}

test "cover in the middle of a phone duty splits it" {
  week = changed(monday(), :cover_phones(:tomas, hours(10, 11), [:ines]))
  expect week.blocks.values().filter(it => it.kind == :phones).sorted_by(it => it.span.from)
    == [block(:ines, :phones, 9, 10), block(:tomas, :phones, 10, 11), block(:ines, :phones, 11, 12)]
}

fn on_phone_duty(week: Week, slot: Int) -> List<Int> {
  duties = week.blocks.values().filter(it => it.kind == :phones and it.span.has(slot))
  duties.map(it => Int(it.owner)).sorted()
}

test "cover changes who has the phones in its own span, and at no other time" (
  seed: u64,
  start: u8,
  length: u8,
) {
  (week, from) = (crowded_week(seed), 52 + Int(start) % 16)
  span = Span { from, to: from + 1 + Int(length) % 4 }
  covered = changed(week, :cover_phones(:leo, span, Agent.all))
  for slot in 48..80 {
    expected: List<Int> = if span.has(slot) { [Int(Agent.leo)] } else { on_phone_duty(week, slot) }
    expect on_phone_duty(covered, slot) == expected
  }
}

test "leave that's toggled twice is no leave" {
  toggle = Change.toggle_leave(Leave { agent: :ines, day: 0 })
  expect changed(monday(), toggle).leave.size == 1
  expect changed(changed(monday(), toggle), toggle) == monday()
}

test "a ticket changes hands when the handover ends, and reassigning it cancels that" {
  var week = changed(monday(), :add_block(block(:marta, :shift, 10, 18)))
  apply(edit week, :hand_over(:ticket(1), Handover { to: :marta, at: 20 }))
  expect (forecast(week)[0].holder_at(20), forecast(week)[0].holder_at(21)) == (:ines, :marta)
  apply(edit week, :reassign(:ticket(1), :noor))
  expect week.tickets[1] == ticket(:noor, 0, 20, 2)
}

test "a callback's handover goes when it's canceled, and when the callback is reassigned" {
  call = block(:ines, :callback(:maple, :network), 14, 15)
  week = week_of([call, block(:ines, :shift, 8, 16), block(:marta, :shift, 10, 18)], [])
  handed = changed(week, :hand_over(:block(1), Handover { to: :marta, at: 20 }))
  expect holder_of(handed, handed.blocks[1]) == :marta
  expect changed(handed, :hand_over(:block(1), none)) == week
  expect changed(handed, :reassign(:block(1), :noor)).blocks[1] == Block { ..call, owner: :noor }
}
