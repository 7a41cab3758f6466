import test_tabs { css, open_tab }
import ../support/reading { headlines, new_clashes }
import ../support/steps { add_ticket, move_on }

with test_tabs

test "a day under a name has its cost as a tooltip" {
  tab = open_tab("/")
  expect tab.attribute("Inês off on Tuesday", "data-tip") == "Inês off on Tuesday: 2 clocks"
  expect tab.texts(css(".lane.ines .risk-clear")) == ["F"]
}

test "a Friday off is red if it breaks a promise on Monday, in any zone" {
  tab = open_tab("/")
  add_ticket(tab, "Orchid Freight", "Asha", "Fri 03:30", "10 h", "5 h")
  tab.click("Keep changes")
  expect headlines(tab).size == 3
  expect tab.texts(css(".lane.asha .risk-promises")).has("F")
  tab.click("Who can be off?")
  tab.click("Asha off on Friday: 1 clock")
  expect new_clashes(tab)
    == ["#415 runs out 4 h short", "Due Mon 18 January at 04:30 · Asha · Wrong total"]
  tab.click("Toronto")
  expect new_clashes(tab) == ["#415 runs out 4 h short", "Due Sun 23:30 · Asha · Wrong total"]
}

test "a Friday off is red if Monday's phones leave no room, and next week opens with that clash" {
  set_time_limit(120s)
  tab = open_tab("/")
  add_ticket(tab, "Kranich Bikes", "Asha", "Thu 16:00", "16 h", "7 h")
  tab.click("Keep changes")
  expect headlines(tab).size == 3
  expect tab.texts(css(".lane.asha .risk-promises")).has("F")
  tab.click("Asha off on Friday")
  expect new_clashes(tab)
    == ["#415 runs out 3½ h short", "Due Mon 18 January at 16:00 · Asha · Wrong total"]
  tab.click("Keep changes")
  move_on(tab)
  expect headlines(tab) == ["#415 runs out 3½ h short"]
}

test "a Friday off is green if Monday has room for the work" {
  tab = open_tab("/")
  add_ticket(tab, "Orchid Freight", "Asha", "Fri 03:30", "10 h", "1 h")
  tab.click("Keep changes")
  expect tab.texts(css(".lane.asha .risk-clear")).has("F")
  tab.click("Asha off on Friday")
  expect headlines(tab).size == 3
}
