import test_tabs { css, open_tab }
import ./support/reading { headlines, new_clashes }
import ./support/steps { add_booking, select_clash }

with test_tabs

test "a callback across two phone duties is one clash, and cover is for all of it" {
  set_time_limit(120s)
  tab = open_tab("/")
  tab.click("Inês off on Wednesday")
  tab.click("Nobody is on the phones, Wed 08:30–12:00")
  tab.click("Put Tomás on the phones")
  tab.click("Keep changes")
  before = headlines(tab)
  add_booking(tab, "Callback", "Tomás", "Wed 11:30", "1 h")
  expect new_clashes(tab)
    == ["Tomás is double-booked", "Wed 11:30–12:30 · phone duty and callback to Kranich Bikes"]
  expect tab.texts(css(".trial .badge")) == ["1 new or worse", "0 settled"]

  select_clash(tab, "Tomás is double-booked")
  for (lane, name) in [("ravi", "Ravi"), ("marta", "Marta")] {
    expect tab.texts(css(".offer.{lane} > :is(p, small, button)"))[..3]
      == ["{name} settles it", "Free Wed 11:30–12:30.", "Put {name} on the phones"]
  }

  tab.click("Put Marta on the phones")
  expect headlines(tab) == before
}

test "a callback during two phone duties at once is listed once, and so are they" {
  set_time_limit(120s)
  tab = open_tab("/")
  add_booking(tab, "Phone duty", "Tomás", "Wed 12:00", "1 h")
  add_booking(tab, "Callback", "Tomás", "Wed 12:00", "1 h")
  expect new_clashes(tab) == [
    "Tomás is double-booked",
    "Wed 12:00–13:00 · phone duty and phone duty",
    "Tomás is double-booked",
    "Wed 12:00–13:00 · phone duty and callback to Kranich Bikes",
  ]
  expect tab.texts(css(".trial .badge")) == ["2 new or worse", "0 settled"]
}
