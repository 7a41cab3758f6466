import json
import test_tabs { css, open_tab }
import ../rules/changes { changed }
import ../rules/plan { Plan }
import ../rules/rota { usual_week }
import ../rules/sample { sample_week }
import ../support/reading { heading, headlines, overdue, previewed, saved_text }
import ../support/steps { move_on, open_week, save_elsewhere }

with test_tabs

test "the preview closes 13 of the sample's tickets and carries one, and canceling changes nothing" {
  tab = open_tab("/")
  tab.click("Start next week")
  expect tab.texts(css("dialog :is(h2, h3)")) == [
    "Start 18–22 January 2027?",
    "1 ticket is carried",
    "It opens with 0 clashes",
    "13 tickets close",
  ]
  closed = tab.texts(css(".closed li"))
  expect closed.size == 13 and closed.has("#410 Change of plan")
  expect previewed(tab, "carried")
    == ["#411 Ward router swap", "Overdue since Thu 14 January at 23:00 · Noor · 1½ h left"]

  tab.click("Cancel")
  expect heading(tab) == "11–15 January 2027" and tab.count(css("dialog")) == 0
  expect tab.is_disabled("Undo") and saved_text(tab) is none
}

test "confirming is saved, and is one step of undo" {
  set_time_limit(120s)
  tab = open_tab("/")
  move_on(tab)
  expect heading(tab) == "18–22 January 2027" and headlines(tab) == []
  expect tab.is_visible("Leo’s shift, Fri 15:00–23:00") and tab.count(css(".callback")) == 0
  expect overdue(tab) == [
    "#411 has 1½ h of work left",
    "Overdue since Thu 14 January at 23:00 · Noor · Ward router swap",
  ]
  expect tab.has_text(css(".all-clear"), "Apart from what’s overdue")

  tab.click("Undo")
  expect heading(tab) == "11–15 January 2027"
    and headlines(tab).size == 3
    and tab.is_disabled("Undo")
  tab.click("Redo")
  tab.reload()
  expect heading(tab) == "18–22 January 2027" and not tab.is_disabled("Start next week")

  tab.click("Asha off on Friday")
  expect tab.is_disabled("Start next week") and tab.is_visible("Keep or abandon the trial first.")
  tab.click("Start over")
  tab.click("Replace my week")
  expect heading(tab) == "11–15 January 2027" and headlines(tab).size == 3
}

test "there's no week after that of 27 December 2032" {
  tab = open_week(usual_week(last_week - 1))
  move_on(tab)
  expect heading(tab) == "27–31 December 2032"
  expect tab.is_disabled("Start next week") and tab.is_visible("This is the planner’s last week.")
}

test "a selection doesn't pass to another week's block" {
  tab = open_tab("/")
  tab.press_in("Leo’s shift, Fri 16:30–23:00", "enter")
  expect tab.count(css(".inspector")) == 1
  move_on(tab)
  expect tab.count(css(".inspector")) == 0
}

test "two tabs that both have the preview open move on only once" {
  (first, second) = (open_tab("/"), open_tab("/"))
  second.click("Start next week")
  move_on(first)
  expect heading(second) == "18–22 January 2027" and second.count(css("dialog")) == 0
}

test "a preview isn't acted on if another tab has only just changed the plan" {
  tab = open_tab("/")
  tab.click("Start next week")
  theirs = Plan(changed(sample_week(), :estimate(411, 20)))
  save_elsewhere(tab, theirs)
  tab.click("Confirm")
  expect tab.is_visible("The plan has changed since that preview, so nothing was started.")
  expect saved_text(tab) == json.encode(theirs) and tab.is_disabled("Undo")
}

test "the preview fits a phone, and a trial says there why the button is unavailable" {
  tab = open_tab("/")
  tab.resize(390, 800)
  tab.click("Start next week")
  button = tab.bounding_box("Confirm")
  expect button.x + button.width <= 390.0 and not tab.overflows_horizontally(css("dialog"))
  tab.click("Confirm")
  tab.click("Mon")
  label = tab.bounding_box(css(".earlier"))
  expect label.x + label.width <= 390.0
  tab.click("Asha off on Monday")
  expect tab.is_visible("Keep or abandon the trial first.")
    and not tab.overflows_horizontally(css("html"))
}
