import test_tabs { css, open_tab, role }

with test_tabs

test "a reload keeps the zone, and a trial is still only a trial" {
  tab = open_tab("/")
  tab.click("Toronto")
  before = tab.texts(css(".clash"))
  tab.click("Inês off on Wednesday")
  tab.reload()
  expect tab.is_visible("6 clashes")
  tab.click("Abandon trial")
  expect tab.texts(css(".clash")) == before
}

test "undo brings back an abandoned trial, and then steps out of it" {
  tab = open_tab("/")
  tab.click("Inês off on Wednesday")
  tab.click("Abandon trial")
  tab.click("Undo")
  expect tab.is_visible("6 clashes") and tab.is_visible("Keep changes")
  tab.press("ctrl+z")
  expect tab.is_visible("3 clashes") and tab.is_disabled("Undo")
  tab.click("Redo")
  expect tab.is_visible("6 clashes")
}

test "two tabs add to one trial, and neither can undo the other's work" {
  (first, second) = (open_tab("/"), open_tab("/"))
  first.click("Inês off on Wednesday")
  second.click("Asha off on Friday")
  expect first.count(css(".leave")) == 2 and first.is_disabled("Undo")
  second.click("Undo")
  expect first.count(css(".leave")) == 1 and second.is_disabled("Undo")
}

test "starting over asks first" {
  tab = open_tab("/")
  tab.click("Inês off on Wednesday")
  tab.click("Keep changes")
  tab.click("Start over")
  tab.press("escape")
  expect tab.is_visible("6 clashes")
  tab.click("Start over")
  tab.click("Replace my week")
  expect tab.is_visible("3 clashes") and tab.is_visible("What if?")
}

test "a saved week that can't be read is reported" {
  tab = open_tab("/")
  tab.store(:local, "plan", `{"agreed":{"leave":[{"agent":"ines","day":9}]}}`)
  tab.reload()
  expect tab.has_text(css(".alert"), "couldn’t be read") and tab.is_visible("3 clashes")
}

test "planning goes on when the browser's storage is full" {
  tab = open_tab("/")
  tab.set_storage_full(true)
  tab.click("Inês off on Wednesday")
  tab.click("Asha off on Friday")
  expect tab.count(css(".leave")) == 2
}
