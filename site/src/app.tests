import test_tabs { css, open_tab }

with test_tabs

test "every view fits a phone, with the trial's buttons in reach" {
  set_time_limit(120s)
  tab = open_tab("/")
  tab.resize(390, 800)
  tab.click("Asha off on Monday")
  for name in ["Week", "Tue", "Who can be off?"] {
    tab.click(name)
    expect not tab.overflows_horizontally(css("html"))
    button = tab.bounding_box("Abandon trial")
    expect button.x + button.width <= 390.0 and button.y + button.height <= 800.0
  }
}

test "random use doesn't break the page" {
  set_time_limit(240s)
  open_tab("/").run_random_steps(120)
}

test "the times on shifts, ribbons, offers and details all follow the zone" {
  tab = open_tab("/")
  tab.click("Bengaluru")
  tab.click("Thu")
  expect tab.texts(css(".lane.noor .hours")) == ["18:30–02:30"]
  expect tab.texts(css(".ribbon.late .when")) == ["04:30 · 1½ h short"]
  tab.click("#411 Ward router swap, in Noor’s lane")
  expect tab.is_visible("24 h from Thu 04:30") and tab.is_visible("Due Fri 04:30.")
  tab.click("Find help")
  expect tab.is_visible("Both are free Wed 20:30–22:30. They’d meet at 22:00 for 30 min.")
}

test "the keyboard reaches everything that has a tooltip" {
  set_time_limit(120s)
  tab = open_tab("/")
  tab.click("#411 Ward router swap, in Noor’s lane")
  for step in [
    "Find help",
    "Hand to Marta",
    "#411 Ward router swap, in Marta’s lane",
    "Wed",
    "Who can be off?",
    "Add ticket",
    "Cancel",
    "Add booking",
  ] {
    tab.click(step)
    expect tab.count(css("[data-tip]")) > 0
    expect tab.texts(css("[data-tip]:not(button, [tabindex='0'])")) == []
  }
}
