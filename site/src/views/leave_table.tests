import test_tabs { css, open_tab }
import ../support/reading { headlines }

with test_tabs

test "the table foretells what a day off breaks" {
  tab = open_tab("/")
  tab.click("Who can be off?")

  // On Monday Inês has the phones. Without that day, 405 takes Tuesday, and 406 is squeezed out.
  expect tab.texts(css("tr:has(.ines) .cost"))
    == ["1 clock, phones", "2 clocks", "1 clock, 1 callback, phones", "1 clock, phones", "Clear"]
  expect tab.count(css("tr:has(.ines) .risk-promises")) == 4
  expect tab.texts(css("tr:has(.tomas) .risk-phones"))
    == ["Phones only", "Phones only", "Phones only"]

  tab.click("Inês off on Friday: Clear")
  expect tab.is_visible("Inês off on Friday: On leave") and headlines(tab).size == 3
  tab.click("Inês off on Tuesday: 2 clocks")
  expect headlines(tab).size == 5
}

test "spare time is what's left after breaks, phones, callbacks and tickets" {
  tab = open_tab("/")
  tab.click("Who can be off?")
  expect tab.texts(css(".spare")) == ["16 h", "11½ h", "11½ h", "11 h", "16½ h", "17½ h", "10 h"]
}

test "the table sorts by spare time, least first" {
  tab = open_tab("/")
  tab.click("Who can be off?")
  tab.click("Spare time")
  for index, name in ["leo", "tomas", "ravi", "ines", "asha", "marta", "noor"] {
    expect tab.count(css("tbody tr:nth-child({index + 1}) .who.{name}")) == 1
  }

  expect tab.texts(css(".spare")) == ["10 h", "11 h", "11½ h", "11½ h", "16 h", "16½ h", "17½ h"]
}
