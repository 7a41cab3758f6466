import ./slots { Period, Span, week_end }

// The part of a block that's held.
pub type Handle = whole | start | end

// Where a block lands when it's pulled by `distance` slots. It stops before it would leave the
// week, shrink to nothing, or go out of view, where it couldn't be let go of.
pub fn pulled(span: Period, handle: Handle, distance: Int, in_view: Period) -> Period {
  require span.meets(in_view)
  claim result.meets(in_view)
  claim match handle {
    :whole => result.length() == span.length()
    :start => result.to == span.to
    :end => result.from == span.from
  }

  match handle {
    :whole => {
      earliest = max(0, in_view.from + 1 - span.length())
      latest = min(week_end - span.length(), in_view.to - 1)
      from = (span.from + distance).clamp(earliest, latest)
      Span { from, to: from + span.length() }
    }
    :start => Span { ..span, from: (span.from + distance).clamp(0, min(span.to, in_view.to) - 1) }
    :end => Span {
      ..span,
      to: (span.to + distance).clamp(max(span.from, in_view.from) + 1, week_end),
    }
  }
}

test "a block stops at the limits" {
  (shift, monday) = (Span { from: 16, to: 32 }, Span { from: 0, to: 48 })
  expect pulled(shift, :whole, 3, monday) == Span { from: 19, to: 35 }
  expect pulled(shift, :whole, -99, monday) == Span { from: 0, to: 16 }
  expect pulled(shift, :whole, 99, monday) == Span { from: 47, to: 63 }
  expect pulled(shift, :start, 99, monday) == Span { from: 31, to: 32 }
  expect pulled(shift, :end, -99, monday) == Span { from: 16, to: 17 }
}
