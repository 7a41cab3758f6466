import test_tabs { css, open_tab }
import ../support/reading { headlines }
import ../support/steps { select_clash }

with test_tabs

test "a ticket stays with its owner for as long as its handover would be missed" {
  tab = open_tab("/")
  select_clash(tab, "#411 runs out 1½ h short")
  tab.click("Hand to Marta")
  tab.click("Marta off on Wednesday")
  expect headlines(tab) == [
    "Marta is double-booked",
    "Marta misses a handover",
    "#411 runs out 1½ h short",
    "Nobody is on the phones",
  ]
  expect tab.is_visible("Due Thu 23:00 · Noor · Ward router swap")
  expect tab.count(css(".marta [data-ticket='411']")) == 0
  tab.click("Marta’s handover of #411, Wed 16:30–17:00")
  expect tab.has_text(
    css(".inspector"),
    "Stays with Noor, since the handover to Marta on Wed 16:30 would be missed.",
  )

  tab.click("Marta off on Wednesday")
  expect headlines(tab) == ["Marta is double-booked", "Nobody is on the phones"]
  expect tab.count(css(".marta [data-ticket='411']")) == 1
  expect tab.has_text(css(".inspector"), "Goes to Marta on Wed 16:30.")
}

test "a callback stays with its owner while its handover would be missed" {
  tab = open_tab("/")
  select_clash(tab, "Marta is double-booked")
  tab.click("Hand to Tomás")
  tab.click("Who can be off?")
  tab.click("Tomás off on Monday: 1 handover, 1 double booking")
  tab.click("Week")
  expect tab.is_visible("Tomás misses a handover, Mon 11:30–12:00")
  expect tab.is_visible("Marta is double-booked, Tue 14:00–15:00") and headlines(tab).size == 4
  expect tab.name_of(css(".lane.marta .callback button"))
    == "Marta’s callback to Kranich Bikes, Tue 14:00–15:00"
  expect tab.count(css(".lane.tomas .callback")) == 1
  tab.press_in(css(".lane.marta .callback button"), "enter")
  expect tab.texts(css(".inspector h2")) == ["Marta’s callback to Kranich Bikes"]
  expect tab.has_text(css(".inspector"), "Stays with Marta")
}
