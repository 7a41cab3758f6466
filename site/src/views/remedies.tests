import test_tabs { BrowserTab, css, open_tab }
import ../rules/changes { changed }
import ../rules/clash_finder { find_clashes }
import ../rules/clashes { Clash }
import ../rules/examples { crowded_week, hours }
import ../rules/model
import ../rules/offers { find_remedies }
import ../rules/plan { Plan }
import ../rules/sample { sample_week }
import ../rules/week { Leave, Week }
import ../support/reading { drawn_hours, headlines, meeting_times, new_clashes, outcomes, picked }
import ../support/steps { add_booking, add_ticket, move_block, pick, save_elsewhere, select_clash }

with test_tabs

test "a late ticket is handed to a colleague, and its clock doesn't move" {
  tab = open_tab("/")
  select_clash(tab, "#411 runs out 1½ h short")
  expect outcomes(tab) == ["Marta settles it"]

  // Marta is back from lunch at 15:00, and Noor goes to hers at 17:00.
  expect tab.is_visible("Both are free Wed 15:00–17:00. They’d meet at 16:30 for 30 min.")
  for lane in ["marta", "noor"] { expect drawn_hours(tab, ".{lane} .offered") == (63.0, 65.0) }
  expect tab.texts(css(".refusal")) == [
    "Ravi shares no free time early enough", "Inês hasn’t enough time to help",
    "Asha doesn’t do Network", "Tomás doesn’t do Network", "Leo doesn’t do Network",
  ]

  tab.click("Hand to Marta")
  expect headlines(tab) == ["Marta is double-booked", "Nobody is on the phones"]
  for lane in ["marta", "noor"] {
    expect drawn_hours(tab, ".{lane} .handover") == (64.5, 65.0)
    expect drawn_hours(tab, ".{lane} [data-ticket='411'] .ticking") == (71.0, 95.0)
  }

  expect tab.count(css(".marta [data-ticket='411'] :is(.work, .held)")) == 3
  expect tab.count(css(".noor [data-ticket='411'] :is(.work, .held)")) == 0
}

test "all of the sample week's clashes can be settled" {
  set_time_limit(120s)
  tab = open_tab("/")
  select_clash(tab, "Marta is double-booked")
  expect tab.texts(css(".remedies h3"))
    == ["Cover the phones", "Hand over the callback to Kranich Bikes"]
  tab.click("Hand to Tomás")
  expect tab.is_visible("Tomás’s callback to Kranich Bikes, Tue 14:00–15:00")
  select_clash(tab, "#411 runs out 1½ h short")
  tab.click("Hand to Marta")
  select_clash(tab, "Nobody is on the phones")
  tab.double_click("Put Noor on the phones")
  expect tab.count("Noor’s phone duty, Fri 15:30–16:30") == 1
  expect tab.is_visible("No clashes")
  expect tab.texts(css(".trial .badge")) == ["0 new or worse", "3 settled"]
}

// The offers and refusals under one heading, in the order that they're shown.
fn answers_under(tab: BrowserTab, heading: Str) -> List<Text> {
  lines = tab.texts(css(".remedies :is(h3, .outcome, .refusal)"))
  headings = tab.texts(css(".remedies h3"))
  rest = lines[(lines.find(heading) else panic("the heading should show")) + 1..]
  rest[..rest.find_where(line => headings.has(line)) else rest.size]
}

test "offers of cover come first, then whoever would cause a clash, and then those who aren't free" {
  tab = open_tab("/")
  select_clash(tab, "Marta is double-booked")
  expect answers_under(tab, "Cover the phones") == [
    "Tomás settles it",
    "Noor settles it",
    "Inês could, but then #406 runs out 1 h short",
    "Asha isn’t free then",
    "Ravi isn’t free then",
    "Leo isn’t free then",
  ]
}

test "a callback's refusals end with those who lack its skill" {
  tab = open_tab("/")
  tab.click("Ravi off on Thursday")
  select_clash(tab, "Ravi misses a callback")
  expect answers_under(tab, "Hand over the callback to Monsoon Tea") == [
    "Marta settles it",
    "Inês could, but then Inês is double-booked",
    "Noor isn’t free then",
    "Asha doesn’t do Network",
    "Tomás doesn’t do Network",
    "Leo doesn’t do Network",
  ]
}

test "a handover that clashes with the phones can be moved when nobody is free to cover" {
  set_time_limit(120s)
  tab = open_tab("/")
  select_clash(tab, "#411 runs out 1½ h short")
  tab.click("Hand to Marta")
  add_booking(tab, "Phone duty", "Marta", "Wed 16:30", "30 min")
  expect new_clashes(tab)
    == ["Marta is double-booked", "Wed 16:30–17:00 · phone duty and handover of #411"]
  tab.click("Marta is double-booked, Wed 16:30–17:00")
  expect answers_under(tab, "Cover the phones")
    == ["Asha", "Ravi", "Inês", "Tomás", "Noor", "Leo"].map(name => "{name} isn’t free then")
  answers = answers_under(tab, "Hand over #411")
  expect answers[0] == "Marta settles it" and picked(tab, "marta") == "Wed 16:00"
  expect answers.has("Noor could, but then #411 runs out 1½ h short")
}

test "two breaks at once are a clash that no colleague is asked about" {
  tab = open_tab("/")
  add_booking(tab, "Break", "Noor", "Wed 17:30", "1 h")
  expect new_clashes(tab) == ["Noor is double-booked", "Wed 17:30–18:00 · break and break"]
  select_clash(tab, "Noor is double-booked")
  expect tab.texts(css(".remedies > *")) == [
    "Nobody can take this on as things stand. Try moving or lengthening a shift, or moving the booking.",
  ]
}

test "a handover that leave has spoiled can be planned again" {
  tab = open_tab("/")
  select_clash(tab, "#411 runs out 1½ h short")
  tab.click("Hand to Marta")
  tab.click("Noor off on Wednesday")
  select_clash(tab, "Noor misses a handover")
  tab.click("Hand to Marta")
  expect headlines(tab) == ["Marta is double-booked", "Nobody is on the phones"]
  expect tab.count(css(".lane .handover")) == 2
}

test "the offers follow the week, and what's left of the clash" {
  tab = open_tab("/")
  select_clash(tab, "Nobody is on the phones")

  // The gap is from 15:30 to 16:30. At 16:00 Inês goes home, and Tomás ends a callback.
  halves: List<Text> = [
    "Inês helps, but leaves it 30 min short",
    "Tomás helps, but leaves it 30 min short",
  ]
  expect outcomes(tab) == ["Noor settles it"] + halves
  tab.click("Noor off on Friday")
  expect outcomes(tab) == halves
  tab.click("Put Inês on the phones")
  expect tab.texts(css(".open .detail")) == ["Fri 16:00–16:30"]
  expect outcomes(tab) == ["Tomás settles it"]
  tab.click("Tomás off on Friday")
  tab.click("Nobody is on the phones, Fri 16:00–16:30")
  expect tab.count(css(".offer")) == 0 and tab.count(css(".stuck")) == 1
}

test "a callback that's moved to before its handover needs an earlier one" {
  tab = open_tab("/")
  tab.click("Ravi off on Thursday")
  select_clash(tab, "Ravi misses a callback")
  tab.click("Hand to Marta")

  // They share Wednesday until 13:00, but from noon Ravi needs all his time for ticket 404.
  expect tab.is_visible("Marta’s handover of the callback to Monsoon Tea, Wed 11:30–12:00")
  tab.drag("Marta’s callback to Monsoon Tea, Thu 10:30–11:30", "Ravi’s shift, Wed 05:00–13:00")
  select_clash(tab, "Marta calls back before the handover")
  expect tab.texts(css(".remedies h3")) == ["Hand over the callback to Monsoon Tea"]
}

test "a colleague who's free only in the middle of a gap is told why that won't do" {
  tab = open_tab("/")
  tab.click("Inês off on Wednesday")

  // The gap is from 08:30 to 12:00, and Marta now works from 10:00 to 11:00.
  tab.press_in("Marta’s shift, Wed 10:00–18:00", "enter")
  tab.type("Lasts", "1 h")
  tab.click("Nobody is on the phones, Wed 08:30–12:00")
  expect tab.texts(css(".refusal")).has("Marta could, but that would split a clash in two")
}

test "an offer that relies on a drag can't be taken before that's let go" {
  tab = open_tab("/")
  tab.resize(1440, 900)
  before = headlines(tab)
  select_clash(tab, "#411 runs out 1½ h short")
  tab.point_at("Marta’s shift, Wed 10:00–18:00", 20.0, 5.0)
  tab.pointer_down()
  tab.point_at("Marta’s shift, Wed 10:00–18:00", 40.0, 5.0)
  expect tab.is_visible("Both are free Wed 18:00–21:00. They’d meet at 20:30 for 30 min.")
  tab.press_in("Hand to Marta", "enter")
  tab.press("escape")
  expect headlines(tab) == before
}

test "an offer that another tab has just spoiled can't be taken" {
  tab = open_tab("/")
  before = headlines(tab)
  select_clash(tab, "#411 runs out 1½ h short")
  elsewhere = Plan(changed(sample_week(), :toggle_leave(Leave { agent: :marta, day: 2 })))
  save_elsewhere(tab, elsewhere)
  tab.click("Hand to Marta")
  expect headlines(tab) == before
  expect tab.is_visible("That offer doesn’t fit the week as it stands, so it wasn’t taken.")
}

test "a callback whose new holder is away can be left with its owner" {
  tab = open_tab("/")
  before = headlines(tab)
  tab.click("Leo off on Thursday")
  select_clash(tab, "Leo misses a callback")
  tab.click("Hand to Marta")
  tab.click("Leo off on Thursday")
  tab.click("Marta off on Thursday")
  select_clash(tab, "Marta misses a callback")
  expect tab.texts(css(".offer .outcome, .stuck")) == ["Leo settles it"]
  tab.click("Leave it with Leo")
  expect headlines(tab) == before and tab.count(css(".lane .handover")) == 0
}

test "a colleague who needs some of their free time for a ticket is offered for the rest" {
  tab = open_tab("/")
  tab.click("Tomás off on Friday")
  tab.click("Nobody is on the phones, Fri 08:30–12:00")
  expect tab.texts(css(".offer:is(.ines, .ravi) > small"))
    == ["Free Fri 08:30–12:00.", "Free Fri 10:00–12:00."]
  tab.click("Put Ravi on the phones")
  expect tab.texts(css(".open .detail")) == ["Fri 08:30–10:00"]
}

test "a colleague who could spare either end of a gap is offered for the earlier" {
  tab = open_tab("/")
  tab.click("Tomás off on Tuesday")
  before = headlines(tab)
  tab.click("Nobody is on the phones, Tue 08:30–12:00")
  expect tab.texts(css(".offer.ines > small")) == ["Free Tue 08:30–10:00."]
  tab.click("Put Inês on the phones")
  expect tab.texts(css(".open .detail")) == ["Tue 10:00–12:00"] and headlines(tab) == before
}

test "the card says how short each time leaves the ticket" {
  tab = open_tab("/")
  add_ticket(tab, "Azulejo Hotels", "Tomás", "Wed 11:00", "4 h", "3 h")
  select_clash(tab, "#415 runs out 2 h short")
  expect meeting_times(tab, "marta") == ["Wed 10:00", "Wed 10:30", "Wed 11:00", "Wed 11:30"]
  expect picked(tab, "marta") == "Wed 10:30"
  expect tab.texts(css(".offer.marta .outcome")) == ["Marta settles it"]
  for (time, outcome) in [
    ("Wed 10:00", "Marta settles it"),
    ("Wed 11:00", "Marta helps, but leaves it 30 min short"),
    ("Wed 11:30", "Marta helps, but leaves it 30 min short"),
  ] {
    pick(tab, "marta", time)
    expect tab.texts(css(".offer.marta .outcome")) == [outcome]
  }

  tab.click("Hand to Marta")
  expect headlines(tab).has("#415 runs out 30 min short")
}

// Before the deadline, Tomás has an hour at his desk for 3½ hours of work. Marta has 3 before
// lunch.
fn hand_over_at_ten() -> BrowserTab {
  tab = open_tab("/")
  add_ticket(tab, "Azulejo Hotels", "Tomás", "Wed 11:00", "4 h", "3½ h")
  select_clash(tab, "#415 runs out 2½ h short")
  pick(tab, "marta", "Wed 10:00")
  tab.click("Hand to Marta")
  tab
}

test "a card for a missed handover says if the ticket would be late, and the least late is first" {
  set_time_limit(120s)
  tab = hand_over_at_ten()
  tab.press_in("Marta’s shift, Wed 10:00–18:00", "right")
  select_clash(tab, "Marta misses a handover")
  expect picked(tab, "marta") == "Wed 10:30"
  for (time, outcome) in [
    ("Wed 10:30", "Marta settles it"),
    ("Wed 11:00", "Marta settles it, but #415 runs out 30 min short"),
    ("Wed 11:30", "Marta settles it, but #415 runs out 30 min short"),
  ] {
    pick(tab, "marta", time)
    expect outcomes(tab)[..2] == [outcome, "Tomás settles it, but #415 runs out 2½ h short"]
  }

  tab.click("Hand to Marta")
  expect headlines(tab).has("#415 runs out 30 min short")
}

test "a card for a double-booked handover says if the ticket would be late" {
  set_time_limit(120s)
  tab = hand_over_at_ten()
  move_block(tab, "Tomás’s break, Wed 15:30–16:30", ["Wed 09:30"])
  tab.click("Tomás is double-booked, Wed 10:00–10:30")
  expect outcomes(tab) == ["Marta settles it, but #415 runs out 30 min short"]
  tab.click("Hand to Marta")
  expect tab.is_visible("Marta’s handover of #415, Wed 10:30–11:00")
  expect headlines(tab).has("#415 runs out 30 min short")
}

// By the model, the slots of work that a ticket has no time for once the offer is taken.
fn short_after(week: Week, offer: Offer, ticket_id: Int) -> Int {
  model.late_tickets(changed(week, offer.change))
    .sum(it => if it.trouble is :late(id, short) and id == ticket_id { short } else { 0 })
}

test "each card for a ticket says how short it leaves it, and the least short is first" (
  seed: u64,
) {
  set_time_limit(120s)
  week = crowded_week(seed)
  for clash in find_clashes(week) {
    for remedy in find_remedies(week, clash) {
      :job(:ticket(id)) = remedy.need else {
        expect remedy.offers().all(it => not outcome(:offer(it.1)).contains("#"))
        continue
      }

      order = remedy.offers().map(((agent, offer)) => (short_after(week, offer, id), Int(agent)))
      expect order == order.sorted()
      for (_, suggested) in remedy.offers() {
        for offer in meeting_choices(week, clash, suggested).map(it => it.1) + [suggested] {
          short = short_after(week, offer, id)
          expected: Text = match clash.trouble {
            _ if short == 0 => "settles it"
            :late(_, _) => "helps, but leaves it {words.length(short)} short"
            else => "settles it, but #{id} runs out {words.length(short)} short"
          }

          expect outcome(:offer(offer)) == expected
        }
      }
    }
  }
}

test "a refusal words a gap on the phones with no capital" {
  gap = Clash { trouble: :uncovered, span: hours(9, 10) }
  expect outcome(:would_cause(gap)) == "could, but then nobody is on the phones"
}
