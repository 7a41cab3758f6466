import ./examples { hours }

fn late(id: Int, short: Int, due: Int) -> Clash {
  Clash { trouble: :late(id, short), span: Span { from: due * 2 - 1, to: due * 2 } }
}

test "a clash that has grown is new, and one that has shrunk isn't" {
  expect late(1, 3, 10).is_new([late(1, 2, 10), late(2, 3, 10)])
  expect not late(1, 1, 10).is_new([late(1, 2, 10)])
  gap = Clash { trouble: :uncovered, span: hours(5, 8) }
  expect Clash { ..gap, span: hours(6, 9) }.is_new([gap])
  expect not Clash { ..gap, span: hours(6, 8) }.is_new([gap])
}

test "a clash isn't settled by shrinking or by growing" {
  expect [late(1, 1, 10), late(1, 3, 10), late(2, 2, 10)].map(it => late(1, 2, 10).is_settled([it]))
    == [false, false, true]
}
