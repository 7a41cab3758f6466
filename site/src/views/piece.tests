import test_tabs { BrowserTab, css, open_tab }
import ../support/reading { drawn_hours, headlines }
import ../support/steps { add_booking }

with test_tabs

const as_agreed = "Inês’s shift, Wed 08:00–16:00"

fn open_wide() -> BrowserTab {
  tab = open_tab("/")
  tab.resize(1440, 900)
  tab
}

const lane = ".lane.ines > div > .track"

// The distance along a lane to an hour, on a board that shows `hours_shown`.
fn x_of(tab: BrowserTab, hour: F64, hours_shown: F64 = 120.0) -> F64 {
  tab.bounding_box(css(lane)).width * hour / hours_shown
}

// Picks up Inês's Wednesday shift by its middle, where her break is, and holds it two hours later.
fn hold_shift_later(tab: BrowserTab) {
  tab.point_at(css(lane), x_of(tab, 60.5), 26.0)
  tab.pointer_down()
  tab.point_at(css(lane), x_of(tab, 62.5), 90.0)
}

test "the clashes follow a shift as it's dragged, and letting go begins a trial" {
  tab = open_wide()
  hold_shift_later(tab)
  expect tab.is_visible("Nobody is on the phones, Wed 08:30–10:00")
  tab.pointer_up()
  expect tab.is_visible("Inês’s shift, Wed 10:00–18:00")
  expect tab.is_visible("Inês’s break, Wed 14:00–15:00")
  expect tab.is_visible("Inês is double-booked, Wed 14:30–15:00")
  expect drawn_hours(tab, ".agreed-place") == (56.0, 64.0)
  tab.click("Abandon trial")
  expect tab.is_visible(as_agreed) and headlines(tab).size == 3
}

test "Escape drops a drag" {
  tab = open_wide()
  hold_shift_later(tab)
  tab.press("escape")
  tab.point_at(css(lane), x_of(tab, 65.0), 26.0)
  tab.pointer_up()
  expect tab.is_visible(as_agreed) and tab.is_visible("What if?")
}

test "a touch that's interrupted changes nothing" {
  tab = open_wide()
  tab.finger_down(css(lane), x_of(tab, 59.0), 12.0)
  tab.finger_move(css(lane), x_of(tab, 64.0), 12.0)
  expect tab.is_visible("Inês’s shift, Wed 13:00–21:00")
  tab.cancel_touch()
  expect tab.is_visible(as_agreed) and tab.is_visible("What if?")
}

test "a shift's edge resizes it, at the scale of a day" {
  tab = open_wide()
  tab.click("Wed")
  tab.point_at(css(lane), x_of(tab, 16.0, hours_shown: 24.0) - 2.0, 10.0)
  tab.pointer_down()
  tab.point_at(css(lane), x_of(tab, 15.0, hours_shown: 24.0), 10.0)
  tab.pointer_up()
  expect tab.is_visible("Inês’s shift, Wed 08:00–15:00")
  expect headlines(tab).has("Inês misses a callback")
}

test "the arrow keys move a shift, and moving it back ends the trial" {
  tab = open_tab("/")
  tab.press_in(as_agreed, "right")
  expect tab.is_focused("Inês’s shift, Wed 08:30–16:30") and tab.is_visible("Keep changes")
  tab.press("left")
  expect tab.is_visible("What if?")
  tab.press("shift+right")
  expect tab.is_focused("Inês’s shift, Wed 08:00–16:30")
}

test "an undo in the middle of a drag ends the drag" {
  tab = open_wide()
  tab.click("Asha off on Friday")
  hold_shift_later(tab)
  tab.press("ctrl+z")
  tab.pointer_up()
  expect tab.is_visible(as_agreed) and tab.is_visible("What if?")
}

// Presses a block, and lets go after the pointer has been at each of these distances, in pixels.
fn press_and_move(tab: BrowserTab, target: Str, path: [F64]) {
  (piece, board) = (tab.bounding_box(target), tab.bounding_box(css(".lanes")))
  (x, y) = (piece.x + piece.width / 2.0 - board.x, piece.y + 4.0 - board.y)
  tab.point_at(css(".lanes"), x, y)
  tab.pointer_down()
  for distance in path { tab.point_at(css(".lanes"), x + distance, y) }
  tab.pointer_up()
}

test "a click that slips by two pixels selects a shift, and doesn't move it" {
  tab = open_wide()
  press_and_move(tab, as_agreed, [2.0])
  expect tab.is_visible(as_agreed) and tab.texts(css(".inspector h2")) == ["Inês’s shift"]
}

test "an extra shift that slides leaves the lunch of the shift under it" {
  set_time_limit(120s)
  tab = open_wide()
  add_booking(tab, "Shift", "Asha", "Mon 08:00", "5 h")
  press_and_move(tab, "Asha’s shift, Mon 08:00–13:00", [x_of(tab, 3.5)])
  expect tab.is_visible("Asha’s shift, Mon 11:30–16:30")
  expect tab.is_visible("Asha’s break, Mon 08:30–09:30")

  tab.click("Undo")
  press_and_move(tab, "Asha’s shift, Mon 03:30–11:30", [x_of(tab, 1.0)])
  expect tab.is_visible("Asha’s shift, Mon 08:00–13:00")
  expect tab.is_visible("Asha’s break, Mon 09:30–10:30")
}

test "at any width, a slip changes nothing, and a drag can still be of half an hour" {
  set_time_limit(120s)
  tab = open_tab("/")
  tab.resize(each(900, 1120, 1440), 900)
  for target in [as_agreed, "Inês’s callback to Azulejo Hotels, Wed 14:30–15:30"] {
    for slip in [-3.0, 3.0] {
      press_and_move(tab, target, [slip])
      expect tab.is_visible("What if?") and tab.name_of(css(".piece.chosen button")) == target
    }
  }

  press_and_move(tab, as_agreed, [10.0, x_of(tab, 0.5)])
  expect tab.is_visible("Inês’s shift, Wed 08:30–16:30")
}
