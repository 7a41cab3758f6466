import ./model

// The slots at which a city's clocks change in 2027, and its offset from then on.
fn changes(zone: Zone) -> List<(Int, Int)> {
  var found = List<(Int, Int)>()
  for slot in 0..52 * slots_per_week {
    if zone.offset(slot) != zone.offset(slot - 1) { found.push((slot, zone.offset(slot))) }
  }

  found
}

test "the clocks change at these moments in 2027" {
  // 14 March is day 62, 28 March is day 76, 31 October is day 293, and 7 November is day 300.
  expect changes(:toronto) == [(62 * 48 + 14, -8), (300 * 48 + 12, -10)]
  expect changes(:chicago) == [(62 * 48 + 16, -10), (300 * 48 + 14, -12)]
  expect changes(:lisbon) == [(76 * 48 + 2, 2), (293 * 48 + 2, 0)]
  expect changes(:berlin) == [(76 * 48 + 2, 4), (293 * 48 + 2, 2)]
  expect changes(:bengaluru) == [] and changes(:singapore) == []
}

test "every half hour from December 2026 to January 2033 has the model's offset" {
  zone = Zone.all[each(0..6)]
  for slot in -5 * slots_per_week..316 * slots_per_week {
    expect zone.offset(slot) == model.offset(zone, slot)
  }
}

test "a day on which the clocks change has 23 or 25 hours, and its evening has the new time" {
  toronto = Zone.toronto.in_week(0)
  expect [61, 62, 63, 300].map(day => toronto.day(day).length()) == [48, 46, 48, 50]
  expect toronto.slot_at(62, 2000) == 63 * 48 and toronto.slot_at(300, 1900) == 301 * 48
}
