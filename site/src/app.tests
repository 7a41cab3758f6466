import test_tabs { css, open_tab }
import ./support/reading { clash_lines, headlines, outcomes }
import ./support/steps { select_clash }

with test_tabs

test "README.md's example gives Inês her Wednesday, and leaves only the sample's clashes" {
  set_time_limit(120s)
  tab = open_tab("/")
  sample = clash_lines(tab)
  expect headlines(tab).size == 3 and tab.texts(css(".lane.ines .risk-promises")).has("W")
  tab.click("Inês off on Wednesday")
  expect tab.is_visible("3 new or worse")

  tab.click(css(".detail", text: "Wed 08:30–12:00"))
  expect tab.texts(css(".open .headline")) == ["Nobody is on the phones"]
  expect outcomes(tab)[0] == "Tomás settles it"
  tab.click("Put Tomás on the phones")
  select_clash(tab, "Inês misses a callback")
  tab.click("Hand to Noor")
  select_clash(tab, "#406 runs out 2½ h short")
  tab.click("Hand to Ravi")
  expect tab.is_visible("0 new or worse")

  tab.click("Keep changes")
  expect clash_lines(tab) == sample and tab.is_visible("What if?")
  expect tab.texts(css(".lane.ines .risk-given")) == ["W"]
}

test "every view fits a phone, with the trial's buttons in reach" {
  set_time_limit(120s)
  tab = open_tab("/")
  tab.resize(390, 800)
  tab.click("Asha off on Monday")
  for name in ["Week", "Tue", "Who can be off?"] {
    tab.click(name)
    expect not tab.overflows_horizontally(css("html"))
    button = tab.bounding_box("Abandon trial")
    expect button.x + button.width <= 390.0 and button.y + button.height <= 800.0
  }
}

test "random use doesn't break the page" {
  set_time_limit(240s)
  open_tab("/").run_random_steps(120)
}

test "the keyboard reaches everything that has a tooltip" {
  set_time_limit(120s)
  tab = open_tab("/")
  tab.click("#411 Ward router swap, in Noor’s lane")
  for step in [
    "Find help",
    "Hand to Marta",
    "#411 Ward router swap, in Marta’s lane",
    "Wed",
    "Who can be off?",
    "Add ticket",
    "Cancel",
    "Add booking",
  ] {
    tab.click(step)
    expect tab.count(css("[data-tip]")) > 0
    expect tab.texts(css("[data-tip]:not(button, [tabindex='0'])")) == []
  }
}
