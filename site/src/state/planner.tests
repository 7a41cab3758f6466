import json
import test_tabs { BrowserTab, css, open_tab }
import ../rules/examples { block }
import ../rules/week { Leave }
import ../support/reading { saved_plan }
import ../support/steps { move_block, open_saved, save_elsewhere }

with test_tabs

test "a reload keeps the zone, and a trial is still only a trial" {
  tab = open_tab("/")
  tab.click("Toronto")
  before = tab.texts(css(".clash"))
  tab.click("Inês off on Wednesday")
  tab.reload()
  expect tab.is_visible("6 clashes")
  tab.click("Abandon trial")
  expect tab.texts(css(".clash")) == before
}

test "undo brings back an abandoned trial, and then steps out of it" {
  tab = open_tab("/")
  tab.click("Inês off on Wednesday")
  tab.click("Abandon trial")
  tab.click("Undo")
  expect tab.is_visible("6 clashes") and tab.is_visible("Keep changes")
  tab.press("ctrl+z")
  expect tab.is_visible("3 clashes") and tab.is_disabled("Undo")
  tab.click("Redo")
  expect tab.is_visible("6 clashes")
}

test "two tabs add to one trial, and neither can undo the other's work" {
  (first, second) = (open_tab("/"), open_tab("/"))
  first.click("Inês off on Wednesday")
  second.click("Asha off on Friday")
  expect first.count(css(".leave")) == 2 and first.is_disabled("Undo")
  second.click("Undo")
  expect first.count(css(".leave")) == 1 and second.is_disabled("Undo")
}

const noors_monday = Leave { agent: :noor, day: 0 }

// Another tab agrees to some leave, and this one hasn't heard of it yet.
fn agree_elsewhere(tab: BrowserTab) {
  var theirs = saved_plan(tab)
  theirs.try_out(:toggle_leave(noors_monday))
  theirs.keep()
  save_elsewhere(tab, theirs)
}

test "undo doesn't erase what another tab has only just saved" {
  tab = open_tab("/")
  tab.click("Asha off on Friday")
  agree_elsewhere(tab)
  tab.click("Undo")
  expect saved_plan(tab).agreed.leave.has(noors_monday)
}

test "no control that saves without asking erases what another tab has only just saved" {
  set_time_limit(120s)
  tab = open_tab("/")
  tab.click("Asha off on Friday")
  tab.click("Inês off on Friday")
  tab.click("Undo")
  tab.click("Nobody is on the phones, Fri 15:30–16:30")
  agree_elsewhere(tab)
  tab.click(
    each(
      "Undo",
      "Redo",
      "Keep changes",
      "Abandon trial",
      "Leo off on Monday",
      "Put Noor on the phones",
    )
  )
  expect saved_plan(tab).agreed.leave.has(noors_monday)
}

test "starting over asks first" {
  tab = open_tab("/")
  tab.click("Inês off on Wednesday")
  tab.click("Keep changes")
  tab.click("Start over")
  tab.press("escape")
  expect tab.is_visible("6 clashes")
  tab.click("Start over")
  tab.click("Replace my week")
  expect tab.is_visible("3 clashes") and tab.is_visible("What if?")
}

test "a saved week that can't be read is reported" {
  tab = open_saved(`{"agreed":{"leave":[{"agent":"ines","day":9}]}}`)
  expect tab.has_text(css(".alert"), "couldn’t be read") and tab.is_visible("3 clashes")
}

test "planning goes on when the browser's storage is full" {
  tab = open_tab("/")
  tab.set_storage_full(true)
  tab.click("Inês off on Wednesday")
  tab.click("Asha off on Friday")
  expect tab.count(css(".leave")) == 2
}

// The sample with a day off on trial, as the planner saved it when it knew only one week.
const plan_with_no_week: [u8] = embed "plan_with_no_week.json"

test "a plan that was saved with no week opens as that of 11 January, with its trial" {
  tab = open_saved(plan_with_no_week.utf8_lossy())
  expect tab.is_visible("11–15 January 2027") and tab.is_visible("6 clashes")
  expect tab.texts(css(".trial .changes")) == ["Inês off Wed"]
  expect saved_plan(tab).agreed == sample_week()
}

// A week as it was saved before breaks belonged to shifts. The oldest shift is listed last.
fn old_week_text(break_from: Int) -> Text {
  blocks = [
    (3, block(:noor, :shift, 12, 20)),
    (4, block(:noor, :rest, break_from, break_from + 1)),
    (1, block(:leo, :shift, 10, 22)),
    (2, block(:noor, :shift, 14, 18)),
  ]
  "\{\"number\":1,\"blocks\":{json.encode(Map.of(blocks, it => it))}}"
}

test "in an older plan and its trial, each break gets its owner's oldest shift that covers it" {
  set_time_limit(120s)
  tab = open_saved("\{\"agreed\":{old_week_text(15)},\"trial\":{old_week_text(19)}}")
  expect tab.is_visible("18–22 January 2027")
  move_block(tab, "Noor’s shift, Mon 12:00–20:00", ["Mon 13:00"])
  expect tab.is_visible("Noor’s break, Mon 20:00–21:00")

  tab.click("Abandon trial")
  move_block(tab, "Noor’s shift, Mon 12:00–20:00", ["Mon 13:00"])
  expect tab.is_visible("Noor’s break, Mon 15:00–16:00")
  move_block(tab, "Noor’s shift, Mon 14:00–18:00", ["Mon 16:00"])
  expect tab.is_visible("Noor’s break, Mon 17:00–18:00")
}
