import test_tabs { css, open_tab }
import ../rules/week { Week }
import ../support/reading { drawn_hours }
import ../support/steps { open_week }

with test_tabs

test "a lane has its agent's day, in whichever zone is chosen" {
  tab = open_tab("/")
  expect tab.count(css(".shift")) == 35
  tab.click("Wed")
  expect tab.count(css(".lane.ines .piece")) == 4
  expect tab.is_visible("Inês’s shift, Wed 08:00–16:00")
  expect tab.is_visible("Inês’s phone duty, Wed 08:30–12:00")
  expect tab.is_visible("Inês’s break, Wed 12:00–13:00")
  expect tab.is_visible("Inês’s callback to Azulejo Hotels, Wed 14:30–15:30")

  tab.click("Bengaluru")
  expect tab.is_visible("Asha’s shift, Wed 09:00–17:00")
  tab.click("Toronto")
  expect tab.is_visible("Asha’s shift, Tue 22:30–Wed 06:30")
  expect tab.texts(css(".ruler .day")) == ["Tue", "Wed"]
}

test "a shift is drawn under its hours on the ruler" {
  tab = open_tab("/")
  tab.click("Wed")
  tab.click("Toronto")
  shift = tab.bounding_box(css(".lane.noor .shift"))
  expect (shift.x - tab.bounding_box(css(".hour", text: "08")).x).abs() < 1.0
  expect (shift.x + shift.width - tab.bounding_box(css(".hour", text: "16")).x).abs() < 1.0
}

test "the heading names the week, and the ruler and leave follow clocks that have just changed" {
  tab = open_week(Week { number: 9 })
  expect tab.texts(css("hgroup p")) == ["15–19 March 2027"]
  tab.click("Noor off on Monday")
  expect drawn_hours(tab, ".lane.noor .leave") == (4.0, 28.0)
  tab.click("Toronto")
  tab.click("Mon")
  expect tab.texts(css(".hour"))[..3] == ["20", "22", "00"]
  expect drawn_hours(tab, ".ruler :nth-child(1 of .hour)", hours_shown: 24.0) == (0.0, 2.0)
}
