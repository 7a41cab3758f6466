import json
import test_tabs { css, open_tab }
import ../rules/changes { changed }
import ../rules/clocks { TicketClock }
import ../rules/examples { block, ticket, week_of }
import ../rules/plan { Plan }
import ../rules/sample { sample_week }
import ../rules/week { Handover, Ticket }
import ../support/reading {
  heading, headlines, meeting_times, outcomes, picked, saved_plan, saved_text,
}
import ../support/steps { add_ticket, move_on, open_week, pick, save_elsewhere, select_clash }

with test_tabs

const late_router = "#411 runs out 1½ h short"

test "a handover is booked at the picked time, as one step of undo" {
  tab = open_tab("/")
  before = headlines(tab)
  select_clash(tab, late_router)
  expect meeting_times(tab, "marta") == ["Wed 15:00", "Wed 15:30", "Wed 16:00", "Wed 16:30"]
  expect picked(tab, "marta") == "Wed 16:30"
  tab.type("Meet at", "Wed 15:00")
  expect outcomes(tab) == ["Marta settles it"]
  expect tab.texts(css(".offer > small"))
    == ["Both are free Wed 15:00–17:00. They’d meet at 15:00 for 30 min."]
  expect tab.is_visible("What if?") and tab.is_disabled("Undo")
  expect saved_text(tab) is none

  tab.click("Hand to Marta")
  expect tab.is_visible("Marta’s handover of #411, Wed 15:00–15:30")
  expect tab.attribute(css(".marta [data-ticket='411']"), "data-tip")
    == "Harbor Clinic · Due Thu 23:00"
  expect headlines(tab) == ["Marta is double-booked", "Nobody is on the phones"]
  expect tab.is_visible("Keep changes")
  tab.click("Undo")
  expect headlines(tab) == before and tab.is_disabled("Undo")
  expect saved_text(tab) == json.encode(Plan(sample_week()))
}

test "a pick stays when the zone is switched, and is booked at the same moment" {
  tab = open_tab("/")
  select_clash(tab, late_router)
  pick(tab, "marta", "Wed 15:30")
  tab.click("Bengaluru")
  expect meeting_times(tab, "marta") == ["Wed 20:30", "Wed 21:00", "Wed 21:30", "Wed 22:00"]
  expect picked(tab, "marta") == "Wed 21:00"
  expect tab.is_visible("Both are free Wed 20:30–22:30. They’d meet at 21:00 for 30 min.")
  tab.click("Hand to Marta")
  tab.click("Toronto")
  expect tab.is_visible("Marta’s handover of #411, Wed 10:30–11:00")
}

test "a callback's handover has a list too, and phone cover has none" {
  tab = open_tab("/")
  select_clash(tab, "Marta is double-booked")
  expect meeting_times(tab, "tomas") == ["Mon 10:00", "Mon 10:30", "Mon 11:00", "Mon 11:30"]
  expect picked(tab, "tomas") == "Mon 11:30"
  labels = tab.texts(css(".offer:not(:has(select)) button"))
  expect not labels.is_empty() and labels.all(it => it.ends_with("on the phones"))
  expect tab.texts(css(".offer:has(select) button")) == ["Hand to Tomás"]
  pick(tab, "tomas", "Mon 10:00")
  tab.click("Hand to Tomás")
  expect tab.is_visible("Tomás’s handover of the callback to Kranich Bikes, Mon 10:00–10:30")
  expect tab.is_visible("Tomás’s callback to Kranich Bikes, Tue 14:00–15:00")
}

test "each card has its own pick, and keeps its place" {
  tab = open_tab("/")
  tab.click("Inês off on Wednesday")
  select_clash(tab, "#406 runs out 2½ h short")
  (agents, order) = (["ravi", "marta", "noor"], tab.texts(css(".offer button")))
  expect agents.map(it => picked(tab, it)) == ["Tue 11:30", "Tue 11:30", "Tue 13:00"]
  pick(tab, "ravi", "Tue 09:30")
  pick(tab, "noor", "Tue 14:30")
  expect agents.map(it => picked(tab, it)) == ["Tue 09:30", "Tue 11:30", "Tue 14:30"]
  expect tab.texts(css(".offer button")) == order
  tab.click("Hand to Noor")
  expect tab.count(css(".lane .handover")) == 2
  for name in ["Inês", "Noor"] {
    expect tab.is_visible("{name}’s handover of #406, Tue 14:30–15:00")
  }
}

test "a pick is forgotten when she leaves the clash, or the week changes" {
  tab = open_tab("/")
  select_clash(tab, late_router)
  pick(tab, "marta", "Wed 15:00")
  select_clash(tab, "Marta is double-booked")
  select_clash(tab, late_router)
  expect picked(tab, "marta") == "Wed 16:30"
  pick(tab, "marta", "Wed 15:00")
  tab.click("Ravi off on Wednesday")
  expect picked(tab, "marta") == "Wed 16:30"
}

test "a stretch of one half hour has no list" {
  tab = open_tab("/")
  tab.click("Leo off on Tuesday")
  select_clash(tab, "#413 runs out 2½ h short")
  expect tab.texts(css(".offer.tomas > :is(p, small)")) == [
    "Tomás helps, but leaves it 1½ h short",
    "Both are free Mon 15:00–15:30. They’d meet at 15:00 for 30 min.",
  ]
  expect tab.count(css(".offer.tomas select")) == 0
}

test "a pick is booked at the same moment in summer time" {
  set_time_limit(120s)
  tab = open_tab("/")
  for _ in 0..11 { move_on(tab) }
  expect heading(tab) == "29 March–2 April 2027"
  add_ticket(tab, "Azulejo Hotels", "Tomás", "Wed 10:00", "8 h", "5 h")
  select_clash(tab, "#412 runs out 3 h short")
  tab.click("Toronto")
  expect meeting_times(tab, "marta") == ["Wed 05:00", "Wed 05:30", "Wed 06:00", "Wed 06:30"]
  expect picked(tab, "marta") == "Wed 05:00"
  pick(tab, "marta", "Wed 06:30")
  tab.click("Hand to Marta")
  expect not headlines(tab).any(it => it.starts_with("#412"))
  tab.click("Lisbon")
  expect tab.is_visible("Marta’s handover of #412, Wed 11:30–12:00")
}

test "a time that would make another ticket late isn't listed, and the card says so" {
  tab = open_tab("/")
  tab.click("Ravi off on Thursday")
  select_clash(tab, "Ravi misses a callback")

  // From noon Ravi needs all his time for ticket 404.
  expect meeting_times(tab, "marta") == ["Wed 10:00", "Wed 10:30", "Wed 11:00", "Wed 11:30"]
  expect tab.texts(css(".offer.marta > small")) == [
    "Both are free Wed 10:00–13:00. They’d meet at 11:30 for 30 min.",
    "The rest of that stretch would cause a clash, or wouldn’t help.",
  ]
}

test "the list waits for a drag to be let go, and then starts afresh" {
  tab = open_tab("/")
  tab.resize(1440, 900)
  select_clash(tab, late_router)
  pick(tab, "marta", "Wed 15:00")
  tab.point_at("Marta’s shift, Wed 10:00–18:00", 20.0, 5.0)
  tab.pointer_down()
  tab.point_at("Marta’s shift, Wed 10:00–18:00", 40.0, 5.0)
  expect tab.texts(css(".offer > :is(small, label)"))
    == ["Both are free Wed 18:00–21:00. They’d meet at 20:30 for 30 min."]
  tab.pointer_up()
  expect meeting_times(tab, "marta").first() == "Wed 18:00" and picked(tab, "marta") == "Wed 20:30"
}

test "Meet at isn't shown if only one time in the stretch would do" {
  // Marta needs all but her first half hour for a ticket of her own, which is due at noon.
  own = ticket(:marta, 10, 12, 1)
  tab = open_week(
    week_of(
      [block(:ines, :shift, 10, 12), block(:marta, :shift, 10, 18)],
      [
        ticket(:ines, 0, 20, 4),
        Ticket { ..own, effort: 3, clock: TicketClock { ..own.clock, starts: 21, allowance: 3 } },
      ],
    )
  )
  select_clash(tab, "#1 runs out 2 h short")
  expect tab.texts(css(".offer.marta > :is(small, label)")) == [
    "Both are free Mon 10:00–12:00. They’d meet at 10:00 for 30 min.",
    "The rest of that stretch would cause a clash, or wouldn’t help.",
  ]
}

test "in every zone, what's booked is the moment on the card, and nothing else changes" {
  set_time_limit(120s)
  (city, shown) = each(
    ("Bengaluru", ["20:30", "21:00", "21:30", "22:00"]),
    ("Lisbon", ["15:00", "15:30", "16:00", "16:30"]),
    ("Toronto", ["10:00", "10:30", "11:00", "11:30"]),
  )
  tab = open_tab("/")
  tab.click(city)
  select_clash(tab, late_router)
  for index, time in shown {
    pick(tab, "marta", "Wed {time}")
    expect tab.has_text(css(".offer"), "They’d meet at {time} for")
    tab.click("Hand to Marta")

    // Wednesday at 15:00 UTC is slot 126.
    handover = Handover { to: :marta, at: 126 + index }
    expect saved_plan(tab).week() == changed(sample_week(), :hand_over(:ticket(411), handover))
    tab.click("Undo")
  }
}

test "picking leaves a trial and its history as they were, and isn't saved" {
  tab = open_tab("/")
  tab.click("Asha off on Friday")
  tab.click("Ravi off on Wednesday")
  tab.click("Undo")
  (saved, listed) = (saved_text(tab), headlines(tab))
  select_clash(tab, late_router)
  for time in meeting_times(tab, "marta").reversed() { pick(tab, "marta", time) }

  expect picked(tab, "marta") == "Wed 15:00"
  expect saved_text(tab) == saved and headlines(tab) == listed
  expect not tab.is_disabled("Redo")
  tab.reload()
  select_clash(tab, late_router)
  expect picked(tab, "marta") == "Wed 16:30"
}

test "a pick outlasts whatever leaves the week as it is, and undo doesn't bring it back" {
  set_time_limit(120s)
  (tab, other) = (open_tab("/"), open_tab("/"))
  tab.click("Asha off on Friday")
  select_clash(tab, late_router)
  pick(tab, "marta", "Wed 15:00")
  for control in ["Wed", "Keep changes", "Undo"] {
    tab.click(control)
    expect picked(tab, "marta") == "Wed 15:00"
  }

  tab.click("Undo")
  tab.click("Redo")
  expect picked(tab, "marta") == "Wed 16:30"
  pick(tab, "marta", "Wed 15:00")
  other.click("Ravi off on Wednesday")
  expect picked(tab, "marta") == "Wed 16:30"
}

test "a picked time that another tab has just spoiled isn't booked, and nor is another" {
  tab = open_tab("/")
  select_clash(tab, late_router)
  pick(tab, "marta", "Wed 15:00")
  elsewhere = changed(sample_week(), :add_block(block(:marta, :rest, 63, 64)))
  save_elsewhere(tab, Plan(elsewhere))
  tab.click("Hand to Marta")
  expect tab.is_visible("That offer doesn’t fit the week as it stands, so it wasn’t taken.")
  expect saved_plan(tab).week() == elsewhere
}

test "the list works by keyboard, and fits a phone even with dates in it" {
  set_time_limit(120s)
  tab = open_week(
    week_of([block(:ines, :shift, 4, 6), block(:marta, :shift, 4, 12)], [ticket(:ines, 0, 20, 4)])
  )
  tab.resize(320, 700)
  tab.click("Toronto")
  select_clash(tab, "#1 runs out 2 h short")
  expect meeting_times(tab, "marta")
    == ["Sun 10 January at 23:00", "Sun 10 January at 23:30", "Mon 00:00", "Mon 00:30"]
  (card, list) = (tab.bounding_box(css(".offer")), tab.bounding_box(css(".offer select")))
  expect list.x + list.width <= card.x + card.width and not tab.overflows_horizontally(css("html"))

  tab.press("tab")
  expect tab.is_focused("Meet at")
  for _ in 0..2 { tab.press("down") }

  tab.press("tab")
  tab.press("enter")
  expect tab.is_visible("Marta’s handover of #1, Mon 00:00–00:30")
}
