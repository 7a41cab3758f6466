// Which breaks go along when a shift slides.
import json
import test_tabs { BrowserTab, css, open_tab }
import ./rules/examples { block, week_of }
import ./support/reading { headlines }
import ./support/steps { move_block, open_saved, open_week }

with test_tabs

fn expect_breaks(tab: BrowserTab, periods: [Str]) {
  expect tab.count(css(".lane.noor .rest")) == 5
  for period in periods { expect tab.count("Noor’s break, {period}") == 1 }
}

test "a shift that slides onto another and back leaves both lunches, and hides no late ticket" {
  set_time_limit(120s)
  tab = open_tab("/")
  tab.click("#411 Ward router swap, in Noor’s lane")
  tab.type("Work needed", "4 h")
  tab.click("Keep changes")
  (own, other) = each(("Wed", "Thu"), ("Thu", "Wed"))
  move_block(tab, "Noor’s shift, {own} 13:00–21:00", ["{other} 13:00", "{own} 13:00"])
  expect_breaks(tab, ["Wed 17:00–18:00", "Thu 19:00–20:00"])
  expect headlines(tab).has("#411 runs out 30 min short") and tab.is_visible("What if?")
}

test "so it does if the first slide is kept, and the page is reloaded" {
  set_time_limit(120s)
  tab = open_tab("/")
  (own, other, place) = each(("Wed", "Thu", 3), ("Thu", "Wed", 4))
  move_block(tab, "Noor’s shift, {own} 13:00–21:00", ["{other} 13:00"])
  tab.click("Keep changes")
  tab.reload()
  tab.press_in(css(".lane.noor :nth-child({place} of .shift) button"), "enter")
  tab.type("Starts", "{own} 13:00")
  expect_breaks(tab, ["Wed 17:00–18:00", "Thu 19:00–20:00"])
}

test "a break that's moved into another shift slides with that one alone" {
  set_time_limit(120s)
  tab = open_tab("/")
  move_block(tab, "Noor’s break, Wed 17:00–18:00", ["Thu 14:00"])
  move_block(tab, "Noor’s shift, Thu 13:00–21:00", ["Thu 14:00"])
  expect_breaks(tab, ["Thu 15:00–16:00", "Thu 20:00–21:00"])
  move_block(tab, "Noor’s shift, Wed 13:00–21:00", ["Thu 13:00", "Wed 13:00"])
  expect_breaks(tab, ["Thu 15:00–16:00", "Thu 20:00–21:00"])
}

test "a break with no shift isn't taken by one that slides over it, even after a reload" {
  set_time_limit(120s)
  tab = open_week(week_of([block(:noor, :shift, 13, 16), block(:noor, :rest, 17, 18)], []))
  move_block(tab, "Noor’s shift, Mon 13:00–16:00", ["Mon 16:00"])
  tab.reload()
  move_block(tab, "Noor’s shift, Mon 16:00–19:00", ["Mon 13:00"])
  expect tab.is_visible("Noor’s break, Mon 17:00–18:00") and tab.is_visible("What if?")
}

// A week as it was saved before breaks belonged to shifts. The oldest shift is listed last.
fn old_week_text(break_from: Int) -> Text {
  blocks = [
    (3, block(:noor, :shift, 12, 20)),
    (4, block(:noor, :rest, break_from, break_from + 1)),
    (1, block(:leo, :shift, 10, 22)),
    (2, block(:noor, :shift, 14, 18)),
  ]
  "\{\"number\":1,\"blocks\":{json.encode(Map.of(blocks, it => it))}}"
}

test "in an older plan and its trial, each break gets its owner's oldest shift that covers it" {
  set_time_limit(120s)
  tab = open_saved("\{\"agreed\":{old_week_text(15)},\"trial\":{old_week_text(19)}}")
  expect tab.is_visible("18–22 January 2027")
  move_block(tab, "Noor’s shift, Mon 12:00–20:00", ["Mon 13:00"])
  expect tab.is_visible("Noor’s break, Mon 20:00–21:00")

  tab.click("Abandon trial")
  move_block(tab, "Noor’s shift, Mon 12:00–20:00", ["Mon 13:00"])
  expect tab.is_visible("Noor’s break, Mon 15:00–16:00")
  move_block(tab, "Noor’s shift, Mon 14:00–18:00", ["Mon 16:00"])
  expect tab.is_visible("Noor’s break, Mon 17:00–18:00")
}
