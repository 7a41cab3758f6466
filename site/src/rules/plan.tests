import ./sample { sample_week }
import ./slots { Slot, Span }
import ./week { Handover, Leave }

test "a trial of any changes can be abandoned" (changes: List<Change>) {
  var plan = Plan(sample_week())
  for change in changes { plan.try_out(change) }

  plan.abandon()
  expect plan.week() == sample_week()
}

test "abandoning goes back to what was last kept" {
  (monday, friday) = (Leave { agent: :leo, day: 0 }, Leave { agent: :leo, day: 4 })
  var plan = Plan(sample_week())
  plan.try_out(:toggle_leave(monday))
  plan.keep()
  plan.try_out(:toggle_leave(friday))
  expect plan.week().leave == Set.of([monday, friday])
  plan.abandon()
  expect plan.week().leave == Set.of([monday])
}

test "a trial ends when it's changed back" {
  var plan = Plan(sample_week())
  plan.try_out(:reassign(:ticket(401), :leo))
  expect plan.is_on_trial()
  plan.try_out(:reassign(:ticket(401), :asha))
  expect not plan.is_on_trial()
}

test "a handover is taken at any time in its stretch, unless that would cause a clash" {
  var plan = Plan(sample_week())
  plan.try_out(:toggle_leave(Leave { agent: :ravi, day: 3 }))
  before = plan.week()
  clash = find_clashes(before).first_where(it => it.trouble is :absent(:ravi, _)) else panic("none")
  :absent(_, :callback(id)) = clash.trouble else panic("he should miss a callback")

  // He and Marta are free on Wednesday from 10:00 to 13:00, but from noon he's needed on #404.
  at: Slot = each(115..123)
  change = Change.hand_over(:block(id), Handover { to: :marta, at })
  is_taken =
    plan.accept(clash, Offer { change, stretch: Span { from: 116, to: 122 }, remains: none })
  expect is_taken == (116 <= at < 120)
  expect plan.week() == if is_taken { changed(before, change) } else { before }
}

test "moving on is refused during a trial, and once the preview is out of date" {
  var plan = Plan(sample_week())
  shown = preview(plan.agreed)

  // The next week would be the same, but this ticket is no longer among those that close.
  plan.try_out(:remove(:ticket(401)))
  expect not plan.move_on(shown)
  plan.keep()
  expect not plan.move_on(shown) and plan.agreed.number == 0

  fresh = preview(plan.agreed)
  expect plan.move_on(fresh) and plan.week() == fresh.next
  expect not plan.move_on(fresh) and plan.agreed.number == 1
}
