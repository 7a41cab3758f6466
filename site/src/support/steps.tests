// Steps that page tests share.
import json
import test_tabs { BrowserTab, css, open_tab }
import ../rules/plan { Plan }
import ../rules/week { Week }

// Loads the page with this in its storage, which needn't be a plan that it would write today.
pub fn open_saved(text: Str) -> BrowserTab {
  tab = open_tab("/")
  tab.store(:local, "plan", text)
  tab.reload()
  tab
}

pub fn open_plan(plan: Plan) -> BrowserTab { open_saved(json.encode(plan)) }

pub fn open_week(agreed: Week) -> BrowserTab { open_plan(Plan(agreed)) }

// Another tab saves a plan, and this one hasn't heard of it yet.
pub fn save_elsewhere(tab: BrowserTab, theirs: Plan) {
  tab.store(:local, "plan", json.encode(theirs), is_heard: false)
}

pub fn select_clash(tab: BrowserTab, headline: Str) { tab.click(css(".headline", text: headline)) }

// Picks a time under Meet at, in the card of the agent with this class.
pub fn pick(tab: BrowserTab, agent: Str, time: Str) { tab.type(css(".offer.{agent} select"), time) }

// Selects a block by its label, and sets its start to each of these in turn.
pub fn move_block(tab: BrowserTab, label: Str, starts: [Str]) {
  tab.press_in(label, "enter")
  for start in starts { tab.type("Starts", start) }
}

pub fn add_ticket(
  tab: BrowserTab,
  customer: Str,
  owner: Str,
  starts: Str,
  within: Str,
  work: Str,
  opened: Str = "This week",
) {
  tab.click("Add ticket")
  tab.type("Title", "Wrong total")
  tab.type("Customer", customer)
  tab.type("Owner", owner)
  tab.type("Opened", opened)
  tab.type("Clock starts", starts)
  tab.type("Promised within", within)
  tab.type("Work needed", work)
  tab.click("Add to trial")
}

// Leaves the form open.
pub fn fill_in_booking(tab: BrowserTab, kind: Str, owner: Str, starts: Str, lasts: Str) {
  tab.click("Add booking")
  tab.click(css("dialog button", text: kind))
  tab.type("Owner", owner)
  tab.type("Starts", starts)
  tab.type("Lasts", lasts)
}

pub fn add_booking(tab: BrowserTab, kind: Str, owner: Str, starts: Str, lasts: Str) {
  fill_in_booking(tab, kind, owner, starts, lasts)
  tab.click("Add to trial")
}

pub fn move_on(tab: BrowserTab) {
  tab.click("Start next week")
  tab.click("Confirm")
}
