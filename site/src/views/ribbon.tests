import test_tabs { css, open_tab }
import ../support/reading { drawn_hours }
import ../support/steps { add_ticket }

with test_tabs

test "a ribbon pauses outside its customer's hours, and shows when the work is done" {
  tab = open_tab("/")

  // Ticket 406 has 16 hours of Berlin's time from Tuesday 12:00 UTC, which are 4, 8 and 4.
  ribbon = ".ines [data-ticket='406']"
  expect tab.count(css("{ribbon} .ticking")) == 3
  expect [1, 2, 3].map(n => drawn_hours(tab, "{ribbon} :nth-child({n} of .ticking)"))
    == [(36.0, 40.0), (56.0, 64.0), (80.0, 84.0)]
  expect drawn_hours(tab, "{ribbon} .deadline").1 == 84.0

  // Its 6 hours of work go around Wednesday's phones, lunch and callback.
  expect tab.count(css("{ribbon} .work")) == 5
  expect [1, 2, 3, 4, 5].map(n => drawn_hours(tab, "{ribbon} :nth-child({n} of .work)"))
    == [(37.0, 40.0), (56.0, 56.5), (61.0, 62.5), (63.5, 64.0), (80.0, 80.5)]
}

test "a clock that runs out says how much work is left" {
  tab = open_tab("/")

  // Noor has 3½ hours at her desk on Thursday for 5 hours of work.
  expect tab.texts(css(".ribbon.late .title")) == ["Ward router swap"]
  expect tab.texts(css(".ribbon.late .when")) == ["23:00 · 1½ h short"]
}

test "a ribbon that runs off the week shows its deadline and any shortfall at the edge" {
  tab = open_tab("/")
  expect tab.texts(css(".later")) == ["Due Mon 18 January at 22:00"]
  add_ticket(tab, "Orchid Freight", "Asha", "Fri 03:30", "10 h", "10 h")
  expect tab.texts(css(".asha .later")) == ["Due Mon 18 January at 04:30 · 2 h short"]
  expect drawn_hours(tab, ".asha .later").1 >= 119.5
}

test "a day's edge shows a later deadline, but not one at the edge or whose clock hasn't begun" {
  tab = open_tab("/")
  add_ticket(tab, "Harbor Clinic", "Leo", "Wed 20:00", "4 h", "1 h")
  tab.click("Wed")
  expect tab.texts(css(".noor .later")) == ["Due Thu 23:00 · 1½ h short"]
  expect tab.texts(css("[data-ticket='415'] :is(.when, .later)")) == ["00:00"]
  expect tab.count(css("[data-ticket='410'] .later")) == 0
}

test "a deadline on the board has its date if that's the Sunday before the week" {
  tab = open_tab("/")
  add_ticket(tab, "Harbor Clinic", "Leo", "Mon 00:00", "1 h", "1 h")
  tab.click("Toronto")
  expect tab.texts(css("[data-ticket='415'] :is(.when, .caption)"))
    == ["Due Sun 10 January at 20:00 · 1 h short"]
}
