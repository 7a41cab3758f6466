import test_tabs { css, open_tab }
import ../support/reading { headlines }
import ../support/steps { fill_in_booking }

with test_tabs

test "a new ticket needs a title, and goes to someone with the skill" {
  tab = open_tab("/")
  tab.click("Add ticket")
  tab.type("Title", "  ")
  expect tab.is_disabled("Add to trial")
  tab.type("Title", "Switch is down")
  tab.type("Skill", "Network")
  tab.type("Promised within", "2 h")
  expect tab.texts(css("dialog b")) == ["Due Mon 10:00."]
  tab.click("Add to trial")
  expect tab.is_visible("#415 Switch is down, in Ravi’s lane")
  expect tab.texts(css(".outlook")) == ["Due Mon 10:00. The work is done by Mon 07:00."]
  tab.click("Abandon trial")
  expect tab.count(css(".ribbon")) == 14 and tab.count(css(".inspector")) == 0
}

test "a form that's left half filled adds nothing, and starts afresh" {
  tab = open_tab("/")
  tab.click("Add ticket")
  tab.type("Title", "Half a thought")
  tab.click("Cancel")
  expect tab.is_visible("What if?")
  tab.click("Add ticket")
  expect tab.value("Title") == ""
}

test "an extra shift gives a late ticket its time" {
  tab = open_tab("/")
  fill_in_booking(tab, "Shift", "Noor", "Thu 21:00", "1 h")
  expect tab.texts(css("dialog b")) == ["Thu 16:00–17:00."]
  tab.click("Add to trial")
  expect headlines(tab).has("#411 runs out 30 min short")
}

test "a booking stops at the end of the week" {
  tab = open_tab("/")
  tab.click("Add booking")
  tab.type("Starts", "Fri 23:30")
  tab.click("Add to trial")
  expect tab.is_visible("Asha misses a callback, Fri 23:30–00:00")
}
