import json
import test_tabs { BrowserTab, css, open_tab }
import ../rules/changes { changed }
import ../rules/moving_on { next_week }
import ../rules/plan { Plan }
import ../rules/rota { usual_week }
import ../rules/sample { sample_week }
import ../support/reading { clash_lines, heading, headlines, overdue, previewed, saved_text }
import ../support/steps { add_ticket, move_on, open_week, save_elsewhere, select_clash }

with test_tabs

test "the preview closes 13 of the sample's tickets and carries one, and canceling changes nothing" {
  tab = open_tab("/")
  tab.click("Start next week")
  expect tab.texts(css("dialog :is(h2, h3)")) == [
    "Start 18–22 January 2027?",
    "1 ticket is carried",
    "It opens with 0 clashes",
    "13 tickets close",
  ]
  closed = tab.texts(css(".closed li"))
  expect closed.size == 13 and closed.has("#410 Change of plan")
  expect previewed(tab, "carried")
    == ["#411 Ward router swap", "Overdue since Thu 14 January at 23:00 · Noor · 1½ h left"]

  tab.click("Cancel")
  expect heading(tab) == "11–15 January 2027" and tab.count(css("dialog")) == 0
  expect tab.is_disabled("Undo") and saved_text(tab) is none
}

test "once the sample's clashes are settled, every ticket closes and none is carried" {
  set_time_limit(120s)
  tab = open_tab("/")
  for (headline, offer) in [
    ("Marta is double-booked", "Hand to Tomás"),
    ("#411 runs out 1½ h short", "Hand to Marta"),
    ("Nobody is on the phones", "Put Noor on the phones"),
  ] {
    select_clash(tab, headline)
    tab.click(offer)
  }

  expect tab.texts(css(".all-clear")) == ["Every promise is kept, and the phones are covered."]
  tab.click("Keep changes")
  tab.click("Start next week")
  expect tab.texts(css("dialog h3"))
    == ["0 tickets are carried", "It opens with 0 clashes", "14 tickets close"]
}

test "the preview words its times in the zone on display" {
  tab = open_tab("/")
  tab.click("Bengaluru")
  tab.click("Start next week")
  expect previewed(tab, "carried")
    == ["#411 Ward router swap", "Overdue since Fri 15 January at 04:30 · Noor · 1½ h left"]
}

test "moving on is saved, and is one step of undo" {
  set_time_limit(120s)
  tab = open_tab("/")
  move_on(tab)
  expect heading(tab) == "18–22 January 2027" and headlines(tab) == []
  expect tab.is_visible("Leo’s shift, Fri 15:00–23:00") and tab.count(css(".callback")) == 0
  expect overdue(tab) == [
    "#411 has 1½ h of work left",
    "Overdue since Thu 14 January at 23:00 · Noor · Ward router swap",
  ]
  expect tab.has_text(css(".all-clear"), "Apart from what’s overdue")

  tab.click("Undo")
  expect heading(tab) == "11–15 January 2027"
    and headlines(tab).size == 3
    and tab.is_disabled("Undo")
  tab.click("Redo")
  tab.reload()
  expect heading(tab) == "18–22 January 2027" and not tab.is_disabled("Start next week")

  tab.click("Asha off on Friday")
  expect tab.is_disabled("Start next week") and tab.is_visible("Keep or abandon the trial first.")
  tab.click("Start over")
  tab.click("Replace my week")
  expect heading(tab) == "11–15 January 2027" and headlines(tab).size == 3
}

test "there's no week after that of 27 December 2032" {
  tab = open_week(usual_week(last_week - 1))
  move_on(tab)
  expect heading(tab) == "27–31 December 2032"
  expect tab.is_disabled("Start next week") and tab.is_visible("This is the planner’s last week.")
}

test "a selection doesn't pass to another week's block" {
  tab = open_tab("/")
  tab.press_in("Leo’s shift, Fri 16:30–23:00", "enter")
  expect tab.count(css(".inspector")) == 1
  move_on(tab)
  expect tab.count(css(".inspector")) == 0
}

test "two tabs that both have the preview open move on only once" {
  (first, second) = (open_tab("/"), open_tab("/"))
  second.click("Start next week")
  move_on(first)
  expect heading(second) == "18–22 January 2027" and second.count(css("dialog")) == 0
}

test "a preview isn't acted on if another tab has only just changed the plan" {
  tab = open_tab("/")
  tab.click("Start next week")
  theirs = Plan(changed(sample_week(), :estimate(411, 20)))
  save_elsewhere(tab, theirs)
  tab.click("Confirm")
  expect tab.is_visible("The plan has changed since that preview, so nothing was started.")
  expect saved_text(tab) == json.encode(theirs) and tab.is_disabled("Undo")
}

test "the preview fits a phone, and a trial says there why the button is unavailable" {
  tab = open_tab("/")
  tab.resize(390, 800)
  tab.click("Start next week")
  button = tab.bounding_box("Confirm")
  expect button.x + button.width <= 390.0 and not tab.overflows_horizontally(css("dialog"))
  tab.click("Confirm")
  tab.click("Mon")
  label = tab.bounding_box(css(".earlier"))
  expect label.x + label.width <= 390.0
  tab.click("Asha off on Monday")
  expect tab.is_visible("Keep or abandon the trial first.")
    and not tab.overflows_horizontally(css("html"))
}

// Moves on, and returns what the preview said of the tickets that were carried.
fn carry(tab: BrowserTab) -> List<Text> {
  tab.click("Start next week")
  lines = tab.texts(css(".carried small"))
  tab.click("Confirm")
  lines
}

fn open_after(moves: Int) -> BrowserTab {
  var week = sample_week()
  for _ in 0..moves { week = next_week(week) }

  open_week(week)
}

test "the board and the preview both warn of a promise that Monday's phones will break" {
  set_time_limit(120s)
  tab = open_tab("/")
  add_ticket(tab, "Orchid Freight", "Asha", "Fri 03:30", "15 h", "10 h")
  tab.click("Keep changes")
  expect tab.texts(css(".asha .later")) == ["Due Mon 18 January at 09:30 · 1½ h short"]
    and headlines(tab).size == 4

  warning: List<Text> = ["#415 runs out 1½ h short", "Due Mon 09:30 · Asha · Wrong total"]
  tab.click("Start next week")
  expect previewed(tab, "carried")[2..] == ["#415 Wrong total", "Due Mon 09:30 · Asha · 3 h left"]
  expect previewed(tab, "warnings") == warning
  tab.click("Confirm")
  expect clash_lines(tab) == warning
  tab.click("#415 Wrong total, in Asha’s lane")
  expect tab.texts(css(".inspector dd"))[2..]
    == ["15 h from Fri 15 January at 03:30", "6½ h before the board"]
}

test "a ticket is carried by whoever held it at the end, with no handover and no leave" {
  set_time_limit(120s)
  (is_missed, owner, left, short) =
    each((false, "Marta", "1½ h", "1½ h"), (true, "Asha", "5 h", "4 h"))
  tab = open_tab("/")
  add_ticket(tab, "Orchid Freight", "Asha", "Fri 03:30", "10 h", "5 h")
  tab.click("Asha off on Friday")
  select_clash(tab, "#415 runs out 4 h short")
  tab.click("Hand to Marta")
  expect tab.is_visible("Marta’s handover of #415, Thu 11:00–11:30")
  if is_missed { tab.click("Marta off on Thursday") }
  tab.click("Keep changes")

  expect carry(tab).last() == "Due Mon 04:30 · {owner} · {left} left"
  expect clash_lines(tab)
    == ["#415 runs out {short} short", "Due Mon 04:30 · {owner} · Wrong total"]
  expect tab.count(css(".lane :is(.handover, .leave)")) == 0
}

test "the longest promises are carried until they're done or overdue" {
  set_time_limit(120s)
  tab = open_tab("/")
  for work in ["40 h", "40 h", "5 h"] {
    add_ticket(tab, "Prairie Seeds", "Leo", "Fri 22:00", "96 h", work)
  }

  tab.click("Keep changes")
  late: List<Text> = ["#416 runs out 20½ h short", "#417 runs out 5 h short"]
  expect headlines(tab)[3..] == late
  due = "Due Tue 2 February at 22:00 · Leo"
  expect carry(tab)[1..] == ["{due} · 39 h left", "{due} · 40 h left", "{due} · 5 h left"]
  expect headlines(tab) == late
  expect carry(tab)[1..] == ["{due} · 14½ h left", "{due} · 40 h left", "{due} · 5 h left"]
  expect headlines(tab) == late
  expect carry(tab)[1..] == ["Due Tue 22:00 · Leo · 30 h left", "Due Tue 22:00 · Leo · 5 h left"]
  expect headlines(tab) == late
  move_on(tab)
  expect heading(tab) == "8–12 February 2027" and clash_lines(tab) == []
  since = "Overdue since Tue 2 February at 22:00 · Leo · Wrong total"
  expect overdue(tab) == [
    "#411 has 1½ h of work left",
    "Overdue since Thu 14 January at 23:00 · Noor · Ward router swap",
    "#416 has 20½ h of work left",
    since,
    "#417 has 5 h of work left",
    since,
  ]
}

fn carry_harbors_ticket(within: Str) -> BrowserTab {
  tab = open_tab("/")
  add_ticket(tab, "Harbor Clinic", "Tomás", "Fri 20:00", within, "2 h")
  tab.click("Keep changes")
  move_on(tab)
  tab
}

test "a ticket that was due as the board starts is overdue in every zone" {
  set_time_limit(120s)
  tab = carry_harbors_ticket("52 h")
  for (city, due) in [
    ("Lisbon", "Mon 00:00"),
    ("Bengaluru", "Mon 05:30"),
    ("Toronto", "Sun 17 January at 19:00"),
  ] {
    tab.click(city)
    expect overdue(tab).last() == "Overdue since {due} · Tomás · Wrong total"
      and clash_lines(tab) == []
  }
}

test "a ticket that's due half an hour into the board is a clash in every zone" {
  set_time_limit(120s)
  tab = carry_harbors_ticket("52½ h")
  for (city, due) in [
    ("Lisbon", "Mon 00:30"),
    ("Bengaluru", "Mon 06:00"),
    ("Toronto", "Sun 17 January at 19:30"),
  ] {
    tab.click(city)
    expect clash_lines(tab) == ["#415 runs out 2 h short", "Due {due} · Tomás · Wrong total"]
    expect tab.is_visible("1 overdue")
  }
}

test "deadlines stay put over the weekend on which Toronto's clocks go forward" {
  set_time_limit(120s)
  tab = open_after(8)
  expect heading(tab) == "8–12 March 2027"
  add_ticket(tab, "Maple Books", "Leo", "Fri 20:00", "4 h", "4 h")
  monday = "Mon 15 March at"
  expect tab.texts(css(".outlook")) == [
    "Due {monday} 15:00. The work is done by {monday} 15:00. 1 h of the work rests on assumed shifts.",
  ]
  add_ticket(tab, "Harbor Clinic", "Marta", "Fri 17:00", "72 h", "2 h")
  expect tab.texts(css(".later")) == ["Due {monday} 17:00", "Due {monday} 15:00"]
  tab.click("Toronto")
  expect tab.is_visible("72 h from Fri 12:00")
  expect tab.texts(css(".later")) == ["Due {monday} 13:00", "Due {monday} 11:00"]

  tab.click("Keep changes")
  expect carry(tab)[1..] == ["Due Mon 11:00 · Leo · 1 h left", "Due Mon 13:00 · Marta · 1 h left"]
  tab.click("Lisbon")
  expect tab.texts(css(".when")) == ["17:00", "15:00"] and clash_lines(tab) == []
}

test "the phones are assumed at their time in UTC, after Lisbon's clocks go forward" {
  set_time_limit(120s)
  tab = open_after(10)
  expect heading(tab) == "22–26 March 2027"
  add_ticket(tab, "Kranich Bikes", "Marta", "Fri 18:00", "8 h", "4 h")
  expect headlines(tab) == ["#412 runs out 1 h short"]
  expect tab.texts(css(".outlook")) == [
    "Due Mon 29 March at 16:00. There’s no time for 1 h of the work. 3 h of the work rests on assumed shifts.",
  ]
}

test "in Lisbon's summer, the shifts follow their own clocks and the phones don't" {
  tab = open_after(11)
  expect heading(tab) == "29 March–2 April 2027" and clash_lines(tab) == []
  for block in [
    "Asha’s phone duty, Wed 06:00–09:30", "Leo’s phone duty, Wed 16:30–20:00",
    "Asha’s shift, Wed 04:30–12:30", "Tomás’s shift, Wed 08:30–16:30",
    "Tomás’s break, Wed 12:00–13:00", "Tomás’s phone duty, Wed 13:00–16:30",
  ] {
    expect tab.is_visible(block)
  }
}

test "for a week in autumn, Toronto is an hour nearer to Lisbon" {
  tab = open_after(41)
  expect heading(tab) == "25–29 October 2027" and tab.is_visible("Noor’s shift, Wed 13:00–21:00")
  move_on(tab)
  expect heading(tab) == "1–5 November 2027" and tab.is_visible("Noor’s shift, Wed 12:00–20:00")
  move_on(tab)
  expect heading(tab) == "8–12 November 2027" and tab.is_visible("Noor’s shift, Wed 13:00–21:00")
}
