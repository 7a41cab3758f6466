expect stretches([]) == []
expect stretches([1, 2, 3, 7]) == [Span { from: 1, to: 4 }, Span { from: 7, to: 8 }]

test "spans that only touch don't overlap" {
  morning = Span { from: 18, to: 24 }
  expect not morning.meets(Span { from: 24, to: 30 })
  expect morning.overlap(Span { from: 23, to: 30 }) == Span { from: 23, to: 24 }
}

test "the parts hold just the chosen slots, and never touch" (chosen: List<Bool>) {
  parts = Span { from: 0, to: chosen.size }.parts_where(slot => chosen[slot])
  for slot, is_chosen in chosen { expect parts.any(part => part.has(slot)) == is_chosen }
  for i in 1..parts.size { expect parts[i - 1].to < parts[i].from }
}
