import test_tabs { BrowserTab, css, open_tab }
import ./views/reading { headlines, select_clash }

with test_tabs

fn book_tomas(tab: BrowserTab, kind: Str, starts: Str) {
  tab.click("Add booking")
  tab.click(css("dialog button", text: kind))
  tab.type("Owner", "Tomás")
  tab.type("Starts", starts)
  tab.type("Lasts", "1 h")
  tab.click("Add to trial")
}

fn new_clashes(tab: BrowserTab) -> List<Text> { tab.texts(css(".clash:has(.badge) .detail")) }

test "a callback across two phone duties is one clash, and cover is for all of it" {
  set_time_limit(120s)
  tab = open_tab("/")
  tab.click("Inês off on Wednesday")
  tab.click("Nobody is on the phones, Wed 08:30–12:00")
  tab.click("Put Tomás on the phones")
  tab.click("Keep changes")
  before = headlines(tab)
  book_tomas(tab, "Callback", "Wed 11:30")
  expect new_clashes(tab) == ["Wed 11:30–12:30 · phone duty and callback to Kranich Bikes"]
  expect tab.texts(css(".trial .badge")) == ["1 new or worse", "0 settled"]

  select_clash(tab, "Tomás is double-booked")
  for (lane, name) in [("ravi", "Ravi"), ("marta", "Marta")] {
    expect tab.texts(css(".offer.{lane} > :is(p, small, button)"))[..3]
      == ["{name} settles it", "Free Wed 11:30–12:30.", "Put {name} on the phones"]
  }

  tab.click("Put Marta on the phones")
  expect headlines(tab) == before
}

test "a callback during two phone duties at once is listed once, and so are they" {
  set_time_limit(120s)
  tab = open_tab("/")
  book_tomas(tab, "Phone duty", "Wed 12:00")
  book_tomas(tab, "Callback", "Wed 12:00")
  expect new_clashes(tab) == [
    "Wed 12:00–13:00 · phone duty and phone duty",
    "Wed 12:00–13:00 · phone duty and callback to Kranich Bikes",
  ]
  expect tab.texts(css(".trial .badge")) == ["2 new or worse", "0 settled"]
}
