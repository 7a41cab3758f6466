import test_tabs { BrowserTab, css, open_tab }
import ../rules/examples { block, week_of }
import ../support/reading { headlines }
import ../support/steps { move_block, open_week }

with test_tabs

const router = "#411 Ward router swap, in Noor’s lane"

test "reassigning a ticket changes its outlook, but never its deadline" {
  tab = open_tab("/")
  tab.click(router)
  promise: List<Text> = ["Harbor Clinic · Network", "Around the clock", "24 h from Wed 23:00"]
  expect tab.texts(css(".outlook")) == ["Due Thu 23:00. There’s no time for 1½ h of the work."]

  // Marta works from 10:00, and has lunch at 14:00.
  tab.type("Owner", "Marta")
  expect tab.texts(css(".outlook")) == ["Due Thu 23:00. The work is done by Thu 16:00."]
  expect tab.texts(css(".inspector dd")) == promise
  expect tab.is_visible("#411 Ward router swap, in Marta’s lane") and not tab.is_visible(router)
  expect tab.count(css(".pair label:first-child option")) == 4
}

test "a ticket can be estimated again, and closed" {
  tab = open_tab("/")
  tab.click("#410 Change of plan, in Marta’s lane")
  expect tab.is_visible("Weekdays 08:00–16:00, Chicago")
  due = "Due Mon 18 January at 22:00."
  expect tab.texts(css(".outlook"))
    == ["{due} The work is done by Thu 18:00. None of the work rests on assumed shifts."]

  // From Thursday 14:00, Marta has 3 hours at her desk that day, 3½ on Friday and 3½ on Monday.
  tab.type("Work needed", "15 h")
  expect tab.texts(css(".outlook"))
    == ["{due} There’s no time for 5 h of the work. 3½ h of the work rests on assumed shifts."]
  tab.type("Work needed", "10 h")
  expect tab.texts(css(".outlook")) == [
    "{due} The work is done by Mon 18 January at 18:00. 3½ h of the work rests on assumed shifts.",
  ]
  tab.click(router)
  expect tab.texts(css(".inspector h2")) == ["#411 Ward router swap"]
  tab.click("Close ticket")
  expect tab.count(css(".ribbon")) == 13 and headlines(tab).size == 2
}

test "a handover can be found from the ticket, and canceled from the board" {
  tab = open_tab("/")
  tab.click(router)
  tab.click("Find help")
  tab.click("Hand to Marta")
  tab.click("Noor’s handover of #411, Wed 16:30–17:00")
  tab.click("Cancel handover")
  expect tab.is_visible("What if?")
}

test "a time that's picked in another zone lands on the same moment" {
  tab = open_tab("/")
  tab.click("Toronto")
  tab.click("Marta’s callback to Kranich Bikes, Tue 09:00–10:00")
  tab.type("Starts", "Wed 05:00")
  tab.type("Lasts", "30 min")
  expect tab.is_visible("Wed 10:00–10:30 in Lisbon") and headlines(tab).size == 2
  tab.click("Remove")
  expect tab.count(css(".lane.marta .callback")) == 0 and tab.count(css(".inspector")) == 0
}

fn expect_breaks(tab: BrowserTab, periods: [Str]) {
  expect tab.count(css(".lane.noor .rest")) == 5
  for period in periods { expect tab.count("Noor’s break, {period}") == 1 }
}

test "a shift that slides onto another and back leaves both lunches, and hides no late ticket" {
  set_time_limit(120s)
  tab = open_tab("/")
  tab.click("#411 Ward router swap, in Noor’s lane")
  tab.type("Work needed", "4 h")
  tab.click("Keep changes")
  (own, other) = each(("Wed", "Thu"), ("Thu", "Wed"))
  move_block(tab, "Noor’s shift, {own} 13:00–21:00", ["{other} 13:00", "{own} 13:00"])
  expect_breaks(tab, ["Wed 17:00–18:00", "Thu 19:00–20:00"])
  expect headlines(tab).has("#411 runs out 30 min short") and tab.is_visible("What if?")
}

test "a shift that's kept on top of another slides back with its own lunch after a reload" {
  set_time_limit(120s)
  tab = open_tab("/")
  (own, other, place) = each(("Wed", "Thu", 3), ("Thu", "Wed", 4))
  move_block(tab, "Noor’s shift, {own} 13:00–21:00", ["{other} 13:00"])
  tab.click("Keep changes")
  tab.reload()
  tab.press_in(css(".lane.noor :nth-child({place} of .shift) button"), "enter")
  tab.type("Starts", "{own} 13:00")
  expect_breaks(tab, ["Wed 17:00–18:00", "Thu 19:00–20:00"])
}

test "a break that's moved into another shift slides with that one alone" {
  set_time_limit(120s)
  tab = open_tab("/")
  move_block(tab, "Noor’s break, Wed 17:00–18:00", ["Thu 14:00"])
  move_block(tab, "Noor’s shift, Thu 13:00–21:00", ["Thu 14:00"])
  expect_breaks(tab, ["Thu 15:00–16:00", "Thu 20:00–21:00"])
  move_block(tab, "Noor’s shift, Wed 13:00–21:00", ["Thu 13:00", "Wed 13:00"])
  expect_breaks(tab, ["Thu 15:00–16:00", "Thu 20:00–21:00"])
}

test "a break with no shift isn't taken by one that slides over it, even after a reload" {
  set_time_limit(120s)
  tab = open_week(week_of([block(:noor, :shift, 13, 16), block(:noor, :rest, 17, 18)], []))
  move_block(tab, "Noor’s shift, Mon 13:00–16:00", ["Mon 16:00"])
  tab.reload()
  move_block(tab, "Noor’s shift, Mon 16:00–19:00", ["Mon 13:00"])
  expect tab.is_visible("Noor’s break, Mon 17:00–18:00") and tab.is_visible("What if?")
}

test "a break is left behind by a shift that's cut short, and goes along once it's covered again" {
  set_time_limit(120s)
  tab = open_tab("/")
  tab.press_in("Noor’s shift, Wed 13:00–21:00", "enter")
  tab.type("Lasts", "3 h")
  tab.type("Starts", "Wed 14:00")
  expect_breaks(tab, ["Wed 17:00–18:00"])
  tab.type("Lasts", "8 h")
  tab.type("Starts", "Wed 15:00")
  expect_breaks(tab, ["Wed 18:00–19:00"])
}
