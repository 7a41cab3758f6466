import test_tabs { css, open_tab }
import ../support/reading { headlines }
import ../support/steps { fill_in_booking }

with test_tabs

test "an extra shift gives a late ticket its time" {
  tab = open_tab("/")
  fill_in_booking(tab, "Shift", "Noor", "Thu 21:00", "1 h")
  expect tab.texts(css("dialog b")) == ["Thu 16:00–17:00."]
  tab.click("Add to trial")
  expect headlines(tab).has("#411 runs out 30 min short")
}

test "a booking stops at the end of the week" {
  tab = open_tab("/")
  tab.click("Add booking")
  tab.type("Starts", "Fri 23:30")
  tab.click("Add to trial")
  expect tab.is_visible("Asha misses a callback, Fri 23:30–00:00")
}
