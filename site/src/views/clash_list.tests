import test_tabs { BrowserTab, css, open_tab }
import ../rules/changes { changed }
import ../rules/examples { ticket }
import ../rules/sample { sample_week }
import ../support/reading { drawn_hours, headlines, new_clashes, overdue }
import ../support/steps { add_booking, add_ticket, open_week, select_clash }

with test_tabs

test "each clash is listed, and marked where it happens" {
  tab = open_tab("/")
  expect tab.is_visible("3 clashes")
  expect headlines(tab)
    == ["Marta is double-booked", "#411 runs out 1½ h short", "Nobody is on the phones"]
  expect drawn_hours(tab, ".lane.marta .clash-mark") == (38.0, 39.0)
  expect drawn_hours(tab, ".phone-line .clash-mark") == (111.5, 112.5)

  tab.click("Fri")
  expect drawn_hours(tab, ".turn.leo", hours_shown: 24.0) == (16.5, 19.0)
}

test "a clash can be selected on the board, and the list turns the board to its day" {
  tab = open_tab("/")
  tab.click("Tue")
  tab.click("Marta is double-booked, Tue 14:00–15:00")
  expect tab.texts(css(".open .headline")) == ["Marta is double-booked"]
  tab.click(css(".headline", text: "Nobody is on the phones"))
  expect tab.texts(css(".ruler .day")) == ["Fri"]
}

fn deadline_places(tab: BrowserTab) -> List<Text?> {
  [401, 403, 406, 411, 414].map(id => tab.attribute(css("[data-ticket='{id}'] .deadline"), "style"))
}

test "another zone gives the same deadlines and clashes other names" {
  tab = open_tab("/")
  (listed, places) = (headlines(tab), deadline_places(tab))
  for (city, booking, due, gap) in [
    ("Bengaluru", "Tue 19:30–20:30", "Fri 04:30", "Fri 21:00–22:00"),
    ("Toronto", "Tue 09:00–10:00", "Thu 18:00", "Fri 10:30–11:30"),
    ("Lisbon", "Tue 14:00–15:00", "Thu 23:00", "Fri 15:30–16:30"),
  ] {
    tab.click(city)
    expect headlines(tab) == listed and deadline_places(tab) == places
    expect tab.texts(css(".clash .detail")) == [
      "{booking} · phone duty and callback to Kranich Bikes",
      "Due {due} · Noor · Ward router swap",
      gap,
    ]
  }
}

test "in an assumed week, the ticket that's due first goes first, and lunch takes an hour" {
  tab = open_tab("/")
  add_ticket(tab, "Kranich Bikes", "Tomás", "Fri 18:00", "8 h", "5 h")
  add_ticket(tab, "Kranich Bikes", "Tomás", "Fri 18:00", "4 h", "2 h")
  expect new_clashes(tab)
    == ["#415 runs out 30 min short", "Due Mon 18 January at 16:00 · Tomás · Wrong total"]
  expect tab.texts(css(".outlook b")) == ["Due Mon 18 January at 12:00."]
}

test "the longest promises are followed into February" {
  set_time_limit(120s)
  tab = open_tab("/")
  for work in ["40 h", "40 h", "5 h"] {
    add_ticket(tab, "Prairie Seeds", "Leo", "Fri 22:00", "96 h", work)
  }

  due = "Due Tue 2 February at 22:00 · Leo · Wrong total"
  expect new_clashes(tab) == ["#416 runs out 20½ h short", due, "#417 runs out 5 h short", due]
  for id in 415..=417 {
    expect tab.attribute(css("[data-ticket='{id}']"), "data-tip")
      == "Prairie Seeds · Due Tue 2 February at 22:00"
  }
}

test "an overdue ticket is in its lane and its own list, and can be changed or closed" {
  tab = open_week(changed(sample_week(), :open_ticket(ticket(:ines, -72, -56, 3))))
  since = "Overdue since Fri 8 January at 16:00"
  expect overdue(tab) == ["#415 has 3 h of work left", "{since} · Inês · No signal"]
  expect tab.texts(css(".ines .earlier")) == ["{since} · 3 h left"] and headlines(tab).size == 3

  tab.click(css(".overdue-ticket button"))
  expect tab.texts(css(".outlook")) == ["{since}. 3 h of work is left."]
  tab.type("Owner", "Marta")
  tab.type("Work needed", "40 h")
  tab.click("Thu")
  expect tab.texts(css(".marta .earlier")) == ["{since} · 40 h left"] and headlines(tab).size == 3
  tab.click("Close ticket")
  expect overdue(tab) == [] and tab.count(css(".earlier")) == 0
}

test "a callback across two phone duties is one clash, and cover is for all of it" {
  set_time_limit(120s)
  tab = open_tab("/")
  tab.click("Inês off on Wednesday")
  tab.click("Nobody is on the phones, Wed 08:30–12:00")
  tab.click("Put Tomás on the phones")
  tab.click("Keep changes")
  before = headlines(tab)
  add_booking(tab, "Callback", "Tomás", "Wed 11:30", "1 h")
  expect new_clashes(tab)
    == ["Tomás is double-booked", "Wed 11:30–12:30 · phone duty and callback to Kranich Bikes"]
  expect tab.texts(css(".trial .badge")) == ["1 new or worse", "0 settled"]

  select_clash(tab, "Tomás is double-booked")
  for (lane, name) in [("ravi", "Ravi"), ("marta", "Marta")] {
    expect tab.texts(css(".offer.{lane} > :is(p, small, button)"))[..3]
      == ["{name} settles it", "Free Wed 11:30–12:30.", "Put {name} on the phones"]
  }

  tab.click("Put Marta on the phones")
  expect headlines(tab) == before
}

test "a callback during two phone duties at once is listed once, and so are they" {
  set_time_limit(120s)
  tab = open_tab("/")
  add_booking(tab, "Phone duty", "Tomás", "Wed 12:00", "1 h")
  add_booking(tab, "Callback", "Tomás", "Wed 12:00", "1 h")
  expect new_clashes(tab) == [
    "Tomás is double-booked",
    "Wed 12:00–13:00 · phone duty and phone duty",
    "Tomás is double-booked",
    "Wed 12:00–13:00 · phone duty and callback to Kranich Bikes",
  ]
  expect tab.texts(css(".trial .badge")) == ["2 new or worse", "0 settled"]
}
