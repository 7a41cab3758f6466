import ./rules/slots { last_week }
import ./rules/zones { Zone }

const bengaluru = Zone.bengaluru.in_week(0)
const lisbon = Zone.lisbon.in_week(0)
const toronto = Zone.toronto.in_week(0)

expect period(bengaluru, Span { from: 0, to: 3 }) == "Mon 05:30–07:00"
expect period(toronto, Span { from: 7, to: 23 }) == "Sun 10 January at 22:30–Mon 06:30"
expect [0, 1, 2, 5].map(slots => length(slots)) == ["0 h", "30 min", "1 h", "2½ h"]
expect [335, 336].map(slot => moment(lisbon, slot)) == ["Sun 23:30", "Mon 18 January at 00:00"]
expect [-1, 0].map(slot => moment(lisbon, slot)) == ["Sun 10 January at 23:30", "Mon 00:00"]
expect moment(toronto, 21 * 48) == "Sun 31 January at 19:00"
expect moment(bengaluru, 21 * 48 - 11) == "Mon 1 February at 00:00"

test week_name {
  0         => "11–15 January 2027"
  11        => "29 March–2 April 2027"
  207       => "30 December 2030–3 January 2031"
  last_week => "27–31 December 2032"
}

test "a date has its year if that isn't the Monday's" {
  expect moment(lisbon, -10 * 48) == "Fri 1 January at 00:00"
  expect moment(toronto, -10 * 48) == "Thu 31 December 2026 at 19:00"
  new_year = Zone.lisbon.in_week(207)
  expect [-48, 4 * 48, 7 * 48].map(slot => moment(new_year, slot))
    == ["Sun 29 December at 00:00", "Fri 00:00", "Mon 6 January 2031 at 00:00"]
}

test "each time has the offset of its own moment, whichever week is on the board" {
  expect [289, 290].map(slot => moment(Zone.lisbon.in_week(10), slot)) == ["Sun 00:30", "Sun 02:00"]
  expect [-47, -46].map(slot => moment(Zone.lisbon.in_week(11), slot))
    == ["Sun 28 March at 00:30", "Sun 28 March at 02:00"]
}
