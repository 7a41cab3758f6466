// Which breaks go along when a shift slides.
import json
import test_tabs { BrowserTab, css, open_tab }
import ./rules/examples { block, week_of }
import ./views/reading { headlines, open_week }

with test_tabs

// Selects one of Noor's blocks, and sets its start to each of these in turn.
fn move(tab: BrowserTab, block: Str, starts: [Str]) {
  tab.press_in("Noor’s {block}", "enter")
  for start in starts { tab.type("Starts", start) }
}

fn expect_breaks(tab: BrowserTab, periods: [Str]) {
  expect tab.count(css(".lane.noor .rest")) == 5
  for period in periods { expect tab.count("Noor’s break, {period}") == 1 }
}

test "a shift that slides onto another and back leaves both lunches, and hides no late ticket" {
  set_time_limit(120s)
  tab = open_tab("/")
  tab.click("#411 Ward router swap, in Noor’s lane")
  tab.type("Work needed", "4 h")
  tab.click("Keep changes")
  (own, other) = each(("Wed", "Thu"), ("Thu", "Wed"))
  move(tab, "shift, {own} 13:00–21:00", ["{other} 13:00", "{own} 13:00"])
  expect_breaks(tab, ["Wed 17:00–18:00", "Thu 19:00–20:00"])
  expect headlines(tab).has("#411 runs out 30 min short") and tab.is_visible("What if?")
}

test "so it does if the first slide is kept, and the page is reloaded" {
  set_time_limit(120s)
  tab = open_tab("/")
  (own, other, place) = each(("Wed", "Thu", 3), ("Thu", "Wed", 4))
  move(tab, "shift, {own} 13:00–21:00", ["{other} 13:00"])
  tab.click("Keep changes")
  tab.reload()
  tab.press_in(css(".lane.noor :nth-child({place} of .shift) button"), "enter")
  tab.type("Starts", "{own} 13:00")
  expect_breaks(tab, ["Wed 17:00–18:00", "Thu 19:00–20:00"])
}

test "a break that's moved into another shift slides with that one alone" {
  set_time_limit(120s)
  tab = open_tab("/")
  move(tab, "break, Wed 17:00–18:00", ["Thu 14:00"])
  move(tab, "shift, Thu 13:00–21:00", ["Thu 14:00"])
  expect_breaks(tab, ["Thu 15:00–16:00", "Thu 20:00–21:00"])
  move(tab, "shift, Wed 13:00–21:00", ["Thu 13:00", "Wed 13:00"])
  expect_breaks(tab, ["Thu 15:00–16:00", "Thu 20:00–21:00"])
}

test "a break with no shift isn't taken by one that slides over it, even after a reload" {
  set_time_limit(120s)
  tab = open_week(week_of([block(:noor, :shift, 13, 16), block(:noor, :rest, 17, 18)], []))
  move(tab, "shift, Mon 13:00–16:00", ["Mon 16:00"])
  tab.reload()
  move(tab, "shift, Mon 16:00–19:00", ["Mon 13:00"])
  expect tab.is_visible("Noor’s break, Mon 17:00–18:00") and tab.is_visible("What if?")
}

// A week as it was saved before breaks belonged to shifts. The oldest shift is listed last.
fn saved_week(break_from: Int) -> Text {
  blocks = [
    (3, block(:noor, :shift, 12, 20)),
    (4, block(:noor, :rest, break_from, break_from + 1)),
    (1, block(:leo, :shift, 10, 22)),
    (2, block(:noor, :shift, 14, 18)),
  ]
  "\{\"number\":1,\"blocks\":{json.encode(Map.of(blocks, it => it))}}"
}

test "in an older plan and its trial, each break gets its owner's oldest shift that covers it" {
  set_time_limit(120s)
  tab = open_tab("/")
  tab.store(:local, "plan", "\{\"agreed\":{saved_week(15)},\"trial\":{saved_week(19)}}")
  tab.reload()
  expect tab.is_visible("18–22 January 2027")
  move(tab, "shift, Mon 12:00–20:00", ["Mon 13:00"])
  expect tab.is_visible("Noor’s break, Mon 20:00–21:00")

  tab.click("Abandon trial")
  move(tab, "shift, Mon 12:00–20:00", ["Mon 13:00"])
  expect tab.is_visible("Noor’s break, Mon 15:00–16:00")
  move(tab, "shift, Mon 14:00–18:00", ["Mon 16:00"])
  expect tab.is_visible("Noor’s break, Mon 17:00–18:00")
}
