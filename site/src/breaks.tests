// Which breaks go along when a shift slides.
import test_tabs { BrowserTab, css, open_tab }
import ./views/reading { headlines }

with test_tabs

// Selects one of Noor's blocks, and sets its start to each of these in turn.
fn move(tab: BrowserTab, block: Str, starts: [Str]) {
  tab.press_in("Noor’s {block}", "enter")
  for start in starts { tab.type("Starts", start) }
}

fn expect_breaks(tab: BrowserTab, periods: [Str]) {
  expect tab.count(css(".lane.noor .rest")) == 5
  for period in periods { expect tab.count("Noor’s break, {period}") == 1 }
}

test "a shift that slides onto another and back leaves both lunches, and hides no late ticket" {
  set_time_limit(120s)
  tab = open_tab("/")
  tab.click("#411 Ward router swap, in Noor’s lane")
  tab.type("Work needed", "4 h")
  tab.click("Keep changes")
  (own, other) = each(("Wed", "Thu"), ("Thu", "Wed"))
  move(tab, "shift, {own} 13:00–21:00", ["{other} 13:00", "{own} 13:00"])
  expect_breaks(tab, ["Wed 17:00–18:00", "Thu 19:00–20:00"])
  expect headlines(tab).has("#411 runs out 30 min short") and tab.is_visible("What if?")
}

test "so it does if the first slide is kept, and the page is reloaded" {
  set_time_limit(120s)
  tab = open_tab("/")
  (own, other, place) = each(("Wed", "Thu", 3), ("Thu", "Wed", 4))
  move(tab, "shift, {own} 13:00–21:00", ["{other} 13:00"])
  tab.click("Keep changes")
  tab.reload()
  tab.press_in(css(".lane.noor :nth-child({place} of .shift) button"), "enter")
  tab.type("Starts", "{own} 13:00")
  expect_breaks(tab, ["Wed 17:00–18:00", "Thu 19:00–20:00"])
}

test "a break that's moved into another shift slides with that one alone" {
  set_time_limit(120s)
  tab = open_tab("/")
  move(tab, "break, Wed 17:00–18:00", ["Thu 14:00"])
  move(tab, "shift, Thu 13:00–21:00", ["Thu 14:00"])
  expect_breaks(tab, ["Thu 15:00–16:00", "Thu 20:00–21:00"])
  move(tab, "shift, Wed 13:00–21:00", ["Thu 13:00", "Wed 13:00"])
  expect_breaks(tab, ["Thu 15:00–16:00", "Thu 20:00–21:00"])
}
