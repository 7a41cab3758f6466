import test_tabs { css, open_tab, role, wait }
import ../support/reading { drawn_hours, headlines }
import ../support/steps { select_clash }

with test_tabs

test "a day's leave shows what would break, and abandoning it puts everything back" {
  tab = open_tab("/")
  before = tab.texts(css("main"))
  tab.click("Inês off on Wednesday")
  expect tab.texts(css(".clash:has(.badge) .headline"))
    == ["Nobody is on the phones", "Inês misses a callback", "#406 runs out 2½ h short"]
  expect tab.texts(css(".trial .badge")) == ["3 new or worse", "0 settled"]
  expect tab.is_visible("6 clashes")
  tab.click("Abandon trial")
  expect tab.texts(css("main")) == before
}

test "leave that's kept outlasts the next trial" {
  tab = open_tab("/")
  tab.click("Inês off on Wednesday")
  tab.click("Keep changes")
  expect headlines(tab).size == 6 and tab.count(css(".badge")) == 0
  tab.click("Inês off on Wednesday")
  expect tab.texts(css(".trial .badge")) == ["0 new or worse", "3 settled"]
  tab.click("Abandon trial")
  expect headlines(tab).size == 6
}

test "a clash that gets worse isn't settled, and leave is drawn over the office's own day" {
  tab = open_tab("/")
  tab.click("Noor off on Thursday")
  expect headlines(tab).has("#411 runs out 5 h short")
  expect tab.texts(css(".trial .badge")) == ["2 new or worse", "0 settled"]
  expect tab.texts(css(".clash .badge")) == ["New", "Worse"]
  expect drawn_hours(tab, ".lane.noor .leave") == (77.0, 101.0)
}

test "the trial says what's in it" {
  tab = open_tab("/")
  tab.click("Asha off on Friday")
  tab.click("Keep changes")
  tab.click("Asha off on Friday")
  tab.click("Leo off on Monday")
  tab.press_in("Ravi’s shift, Mon 05:00–13:00", "left")
  select_clash(tab, "#411 runs out 1½ h short")
  tab.click("Hand to Marta")
  expect tab.texts(css(".changes"))
    == ["Leo off Mon · Asha back Fri · Changes for Ravi, Marta, Noor"]
}

test "a clash that only moves a little isn't settled, and stays selected" {
  tab = open_tab("/")
  select_clash(tab, "Marta is double-booked")
  tab.press_in("Marta’s callback to Kranich Bikes, Tue 14:00–15:00", "left")
  expect tab.texts(css(".trial .badge")) == ["1 new or worse", "0 settled"]
  expect tab.texts(css(".open :is(.headline, .badge)")) == ["Marta is double-booked", "Moved"]
}

test "a clash that gets worse stays selected" {
  tab = open_tab("/")
  select_clash(tab, "#411 runs out 1½ h short")
  tab.click("Noor off on Thursday")
  expect tab.texts(css(".open .headline")) == ["#411 runs out 5 h short"]
}

test "a summary that's cut short can be read with the keyboard" {
  tab = open_tab("/")
  for name in ["Asha", "Ravi", "Noor", "Leo"] { tab.click("{name} off on Monday") }
  tab.press_in("Keep changes", "shift+tab")
  wait(1s)
  expect tab.texts(role(:tooltip)) == ["Asha off Mon · Ravi off Mon · Noor off Mon · Leo off Mon"]
}
