import test_tabs { BrowserTab, css, open_tab }
import ../support/reading { drawn_hours, headlines }

with test_tabs

test "each clash is listed, and marked where it happens" {
  tab = open_tab("/")
  expect tab.is_visible("3 clashes")
  expect headlines(tab)
    == ["Marta is double-booked", "#411 runs out 1½ h short", "Nobody is on the phones"]
  expect drawn_hours(tab, ".lane.marta .clash-mark") == (38.0, 39.0)
  expect drawn_hours(tab, ".phone-line .clash-mark") == (111.5, 112.5)

  tab.click("Fri")
  expect drawn_hours(tab, ".turn.leo", hours_shown: 24.0) == (16.5, 19.0)
}

test "a clash can be selected on the board, and the list turns the board to its day" {
  tab = open_tab("/")
  tab.click("Tue")
  tab.click("Marta is double-booked, Tue 14:00–15:00")
  expect tab.texts(css(".open .headline")) == ["Marta is double-booked"]
  tab.click(css(".headline", text: "Nobody is on the phones"))
  expect tab.texts(css(".ruler .day")) == ["Fri"]
}

fn deadline_places(tab: BrowserTab) -> List<Text?> {
  [401, 403, 406, 411, 414].map(id => tab.attribute(css("[data-ticket='{id}'] .deadline"), "style"))
}

test "another zone gives the same deadlines and clashes other names" {
  tab = open_tab("/")
  (listed, places) = (headlines(tab), deadline_places(tab))
  for (city, booking, due, gap) in [
    ("Bengaluru", "Tue 19:30–20:30", "Fri 04:30", "Fri 21:00–22:00"),
    ("Toronto", "Tue 09:00–10:00", "Thu 18:00", "Fri 10:30–11:30"),
    ("Lisbon", "Tue 14:00–15:00", "Thu 23:00", "Fri 15:30–16:30"),
  ] {
    tab.click(city)
    expect headlines(tab) == listed and deadline_places(tab) == places
    expect tab.texts(css(".clash .detail")) == [
      "{booking} · phone duty and callback to Kranich Bikes",
      "Due {due} · Noor · Ward router swap",
      gap,
    ]
  }
}
