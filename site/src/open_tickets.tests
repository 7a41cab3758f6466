// Tickets whose clocks started before the board.
import test_tabs { BrowserTab, css, open_tab }
import ./rules/changes { changed }
import ./rules/examples { ticket }
import ./rules/sample { sample_week }
import ./views/reading { headlines, open_week, overdue }

with test_tabs

test "an overdue ticket is in its lane and its own list, and can be changed or closed" {
  tab = open_week(changed(sample_week(), :open_ticket(ticket(:ines, -72, -56, 3))))
  since = "Overdue since Fri 8 January at 16:00"
  expect overdue(tab) == ["#415 has 3 h of work left", "{since} · Inês · No signal"]
  expect tab.texts(css(".ines .earlier")) == ["{since} · 3 h left"] and headlines(tab).size == 3

  tab.click(css(".overdue-ticket button"))
  expect tab.texts(css(".outlook")) == ["{since}. 3 h of work is left."]
  tab.type("Owner", "Marta")
  tab.type("Work needed", "40 h")
  tab.click("Thu")
  expect tab.texts(css(".marta .earlier")) == ["{since} · 40 h left"] and headlines(tab).size == 3
  tab.click("Close ticket")
  expect overdue(tab) == [] and tab.count(css(".earlier")) == 0
}
