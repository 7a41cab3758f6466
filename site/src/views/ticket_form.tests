import test_tabs { BrowserTab, css, open_tab }
import ../rules/week { Week }
import ../support/reading { drawn_hours, headlines, overdue }
import ../support/steps { add_ticket, open_week }

with test_tabs

test "a new ticket needs a title, and goes to someone with the skill" {
  tab = open_tab("/")
  tab.click("Add ticket")
  tab.type("Title", "  ")
  expect tab.is_disabled("Add to trial")
  tab.type("Title", "Switch is down")
  tab.type("Skill", "Network")
  tab.type("Promised within", "2 h")
  expect tab.texts(css("dialog b")) == ["Due Mon 10:00."]
  tab.click("Add to trial")
  expect tab.is_visible("#415 Switch is down, in Ravi’s lane")
  expect tab.texts(css(".outlook")) == ["Due Mon 10:00. The work is done by Mon 07:00."]
  tab.click("Abandon trial")
  expect tab.count(css(".ribbon")) == 14 and tab.count(css(".inspector")) == 0
}

test "a form that's left half filled adds nothing, and starts afresh" {
  tab = open_tab("/")
  tab.click("Add ticket")
  tab.type("Title", "Half a thought")
  tab.click("Cancel")
  expect tab.is_visible("What if?")
  tab.click("Add ticket")
  expect tab.value("Title") == ""
}

fn add_kranichs_ticket(tab: BrowserTab, within: Str) {
  starts = "Thu 7 January at 13:00"
  add_ticket(
    tab,
    "Kranich Bikes",
    "Tomás",
    starts,
    within,
    "5 h",
    opened: "Week of 4–8 January 2027",
  )
}

test "a ticket from last week comes in from the left, and says how much of its time is used" {
  tab = open_tab("/")
  add_kranichs_ticket(tab, "16 h")
  expect tab.texts(css(".inspector dd"))[2..]
    == ["16 h from Thu 7 January at 13:00", "11 h before the board"]
  expect tab.texts(css(".outlook b")) == ["Due Mon 13:00."]
  expect headlines(tab).has("#415 runs out 1 h short") and overdue(tab) == []
  expect drawn_hours(tab, "[data-ticket='415'] .thread") == (0.0, 13.0)
}

fn day_colors(tab: BrowserTab) -> List<List<Text>> {
  ["clear", "phones", "promises"].map(level => tab.texts(css(".chips .risk-{level}")))
}

test "a ticket from last week that's already overdue changes no clash or color" {
  tab = open_tab("/")
  sample = (headlines(tab), day_colors(tab))
  add_kranichs_ticket(tab, "11 h")
  for owner in ["Tomás", "Marta"] {
    tab.type("Owner", owner)
    expect overdue(tab)[1] == "Overdue since Fri 8 January at 16:00 · {owner} · Wrong total"
    expect (headlines(tab), day_colors(tab)) == sample and tab.is_visible("11 h before the board")
  }
}

test "a clock can start from 28 days before the board to the board's last half hour" {
  tab = open_tab("/")
  tab.click("Add ticket")
  tab.type("Customer", "Harbor Clinic")
  expect tab.texts(css(".whole-row option")).last() == "Week of 14–18 December 2026"
  tab.type("Opened", "Week of 14–18 December 2026")
  tab.type("Clock starts", "Mon 14 December 2026 at 00:00")
  expect tab.texts(css("dialog b")) == ["Overdue since Mon 14 December 2026 at 16:00."]
  tab.type("Clock starts", "Sun 20 December 2026 at 23:30")
  tab.type("Opened", "Week of 4–8 January 2027")
  expect tab.texts(css("dialog b")) == ["Due Mon 15:30."] and tab.value("Clock starts") == "-1"
  tab.type("Opened", "This week")
  expect tab.texts(css("dialog b")) == ["Due Sat 15:30."] and tab.value("Clock starts") == "239"
}

test "either of the two hours from 01:00 can be picked on the night that the clocks go back" {
  tab = open_week(Week { number: 42 })
  (starts, due) = each(("01:30", "Mon 00:30"), ("01:30 again", "Mon 01:30"))
  opened = "Week of 25–29 October 2027"
  add_ticket(
    tab,
    "Harbor Clinic",
    "Leo",
    "Sun 31 October at {starts}",
    "24 h",
    "1 h",
    opened: opened,
  )
  expect tab.texts(css(".outlook b")) == ["Due {due}."]
}

test "adding a ticket that ran out on Sunday leaves the whole week in view" {
  tab = open_week(Week {})
  add_ticket(
    tab,
    "Harbor Clinic",
    "Leo",
    "Sun 10 January at 12:00",
    "1 h",
    "1 h",
    opened: "Week of 4–8 January 2027",
  )
  expect tab.is_visible("1 overdue") and tab.texts(css("[aria-selected='true']")) == ["Week"]
}
