// The buttons that choose the time zone, which rename every time and change nothing else.
import json
import test_tabs { BrowserTab, css, open_tab }
import ../rules/clash_finder { find_clashes }
import ../rules/examples { already_open, crowded_week, moved_to }
import ../rules/plan { Plan }
import ../rules/week { Leave, Week }
import ../support/reading { headlines, saved_text }
import ../support/steps { open_plan, open_week, select_clash }

with test_tabs

// Each city, and how many minutes it's ahead of UTC.
const cities: List<(Text, Int)> = [("Bengaluru", 330), ("Toronto", -300), ("Lisbon", 0)]

fn local_time(slot: Int, ahead: Int) -> Text {
  minutes = 24 * 60 + slot * 30 + ahead
  day = ["Sun", "Mon", "Tue", "Wed", "Thu", "Fri", "Sat"][minutes / 60 / 24 % 7]
  "{day} {(minutes / 60 % 24).zero_pad(2)}:{(minutes % 60).zero_pad(2)}"
}

// Where each bar of one class is drawn in a row of the board.
fn places(tab: BrowserTab, row: Str, bar: Str) -> List<Text?> {
  List.filled_by(tab.count(css("{row} {bar}")), index => {
    tab.attribute(css("{row} :nth-child({index + 1} of {bar})"), "style")
  })
}

fn deadlines_and_marks(tab: BrowserTab, week: Week) -> List<List<Text?>> {
  rows: List<Text> = [".phone-line", ".lane.ines", ".lane.tomas", ".lane.marta", ".lane.noor"]
  rows.map(row => places(tab, row, ".clash-mark")) + week.tickets.map(
    (id, it) => places(tab, ".{it.owner.name} [data-ticket='{id}']", ".deadline")
  )
}

test "in a crowded week on trial, another zone only renames the times" {
  set_time_limit(120s)
  var plan = Plan(crowded_week(u64(each(0..6))))
  plan.try_out(:toggle_leave(Leave { agent: :noor, day: 0 }))
  (week, clashes) = (plan.week(), find_clashes(plan.week()))
  tab = open_plan(plan)
  wording = css(".clash .headline, .badge")
  (worded, drawn) = (tab.texts(wording), deadlines_and_marks(tab, week))
  expect drawn.sum(it => it.size) >= clashes.size

  for (city, ahead) in cities {
    tab.click(city)
    expect saved_text(tab) == json.encode(plan)
    expect tab.texts(wording) == worded and deadlines_and_marks(tab, week) == drawn
    for id, ticket in week.tickets {
      due = local_time(ticket.clock.deadline(), ahead)
      expect tab.attribute(css(".{ticket.owner.name} [data-ticket='{id}']"), "data-tip")
        == "{ticket.clock.customer.label} · Due {due}"
    }

    details = tab.texts(css(".clash .detail"))
    expect details.size == clashes.size
    for index, clash in clashes {
      expect details[index].starts_with(match clash.trouble {
        :late(_, _) => "Due {local_time(clash.span.to, ahead)}"
        else => local_time(clash.span.from, ahead)
      })
    }
  }
}

test "near a change of the clocks, another zone changes no clash or overdue ticket" {
  set_time_limit(120s)
  (seed, number) = each((u64(1), 8), (u64(4), 42))
  week = moved_to(already_open(seed), number)
  tab = open_week(week)
  wording = css(".clash .headline, .overdue-ticket b")
  (worded, drawn) = (tab.texts(wording), deadlines_and_marks(tab, week))
  expect worded.any(it => it.contains("runs out"))
  for city in ["Toronto", "Bengaluru"] {
    tab.click(city)
    expect tab.texts(wording) == worded and deadlines_and_marks(tab, week) == drawn
  }
}

// Makes a trial of several changes, and turns to the next of these cities before each step.
fn plan_made_in(tab: BrowserTab, shown: [Str]) -> Text? {
  for step in 0..6 {
    tab.click(shown[step % shown.size])
    match step {
      0 => tab.click("Ravi off on Thursday")
      1 => select_clash(tab, "#411 runs out 1½ h short")
      2 => tab.click("Hand to Marta")
      3 => tab.press_in(css(".lane.marta .callback button"), "right")
      4 => {
        tab.click("Add ticket")
        tab.type("Title", "Switch is down")
        tab.click("Add to trial")
      }
      else => {
        tab.click("Add booking")
        tab.click("Add to trial")
      }
    }
  }

  saved_text(tab)
}

test "the same steps make the same plan, whichever zones they're taken in" {
  set_time_limit(120s)
  (home, away) = (open_tab("/"), open_tab("/", browser: "away"))
  expected = plan_made_in(home, ["Lisbon"])
  expect expected is not none
  shown = each(["Toronto", "Bengaluru"], ["Bengaluru", "Toronto"])
  expect plan_made_in(away, shown) == expected and headlines(away) == headlines(home)
}

test "a clock that runs out at the weekend is a clash in every zone, even where that's Monday" {
  tab = open_tab("/")
  tab.click("Add ticket")
  tab.type("Title", "Pager is silent")
  tab.type("Customer", "Harbor Clinic")
  tab.type("Clock starts", "Fri 23:00")
  tab.type("Promised within", "49 h")
  tab.click("Add to trial")
  for (city, due) in [
    ("Bengaluru", "Mon 18 January at 05:30"),
    ("Toronto", "Sun 19:00"),
    ("Lisbon", "Mon 18 January at 00:00"),
  ] {
    tab.click(city)
    expect headlines(tab).last() == "#415 runs out 2 h short"
    expect tab.texts(css(".clash .detail")).last() == "Due {due} · Asha · Pager is silent"
  }
}

test "the times on shifts, ribbons, offers and details all follow the zone" {
  tab = open_tab("/")
  tab.click("Bengaluru")
  tab.click("Thu")
  expect tab.texts(css(".lane.noor .hours")) == ["18:30–02:30"]
  expect tab.texts(css(".ribbon.late .when")) == ["04:30 · 1½ h short"]
  tab.click("#411 Ward router swap, in Noor’s lane")
  expect tab.is_visible("24 h from Thu 04:30") and tab.is_visible("Due Fri 04:30.")
  tab.click("Find help")
  expect tab.is_visible("Both are free Wed 20:30–22:30. They’d meet at 22:00 for 30 min.")
}
