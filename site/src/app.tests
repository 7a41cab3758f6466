import test_tabs { css, open_tab }

with test_tabs

test "every view fits a phone, with the trial's buttons in reach" {
  set_time_limit(120s)
  tab = open_tab("/")
  tab.resize(390, 800)
  tab.click("Asha off on Monday")
  for name in ["Week", "Tue", "Who can be off?"] {
    tab.click(name)
    expect not tab.overflows_horizontally(css("html"))
    button = tab.bounding_box("Abandon trial")
    expect button.x + button.width <= 390.0 and button.y + button.height <= 800.0
  }
}

test "random use doesn't break the page" {
  set_time_limit(240s)
  open_tab("/").run_random_steps(120)
}

test "the keyboard reaches everything that has a tooltip" {
  set_time_limit(120s)
  tab = open_tab("/")
  tab.click("#411 Ward router swap, in Noor’s lane")
  for step in [
    "Find help",
    "Hand to Marta",
    "#411 Ward router swap, in Marta’s lane",
    "Wed",
    "Who can be off?",
    "Add ticket",
    "Cancel",
    "Add booking",
  ] {
    tab.click(step)
    expect tab.count(css("[data-tip]")) > 0
    expect tab.texts(css("[data-tip]:not(button, [tabindex='0'])")) == []
  }
}
