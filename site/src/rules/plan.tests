import ./sample { sample_week }
import ./week { Leave }

test "a trial of any changes can be abandoned" (changes: List<Change>) {
  var plan = Plan(sample_week())
  for change in changes { plan.try_out(change) }

  plan.abandon()
  expect plan.week() == sample_week()
}

test "abandoning goes back to what was last kept" {
  (monday, friday) = (Leave { agent: :leo, day: 0 }, Leave { agent: :leo, day: 4 })
  var plan = Plan(sample_week())
  plan.try_out(:toggle_leave(monday))
  plan.keep()
  plan.try_out(:toggle_leave(friday))
  expect plan.week().leave == Set.of([monday, friday])
  plan.abandon()
  expect plan.week().leave == Set.of([monday])
}

test "a trial ends when it's changed back" {
  var plan = Plan(sample_week())
  plan.try_out(:reassign(:ticket(401), :leo))
  expect plan.is_on_trial()
  plan.try_out(:reassign(:ticket(401), :asha))
  expect not plan.is_on_trial()
}
