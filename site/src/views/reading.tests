// Steps that page tests share, and ways to read drawings back from the page.
import json
import test_tabs { BrowserTab, css, open_tab }
import ../rules/plan { Plan }
import ../rules/week { Week }

pub fn open_week(agreed: Week) -> BrowserTab {
  tab = open_tab("/")
  tab.store(:local, "plan", json.encode(Plan(agreed)))
  tab
}

// The hours that a bar covers, counted from the board's left edge, by where it's really drawn.
pub fn drawn_hours(tab: BrowserTab, selector: Str, hours_shown: F64 = 120.0) -> (F64, F64) {
  (ruler, bar) = (tab.bounding_box(css(".ruler")), tab.bounding_box(css(selector)))
  slots_per_pixel = hours_shown * 2.0 / ruler.width
  from = (bar.x - ruler.x) * slots_per_pixel
  (from.round() / 2.0, (from + bar.width * slots_per_pixel).round() / 2.0)
}

pub fn headlines(tab: BrowserTab) -> List<Text> { tab.texts(css(".clash .headline")) }

pub fn select_clash(tab: BrowserTab, headline: Str) { tab.click(css(".headline", text: headline)) }

pub fn add_ticket(
  tab: BrowserTab,
  customer: Str,
  owner: Str,
  starts: Str,
  within: Str,
  work: Str,
  opened: Str = "This week",
) {
  tab.click("Add ticket")
  tab.type("Title", "Wrong total")
  tab.type("Customer", customer)
  tab.type("Owner", owner)
  tab.type("Opened", opened)
  tab.type("Clock starts", starts)
  tab.type("Promised within", within)
  tab.type("Work needed", work)
  tab.click("Add to trial")
}

pub fn overdue(tab: BrowserTab) -> List<Text> { tab.texts(css(".overdue-ticket :is(b, small)")) }

pub fn heading(tab: BrowserTab) -> Text { tab.texts(css("hgroup p"))[0] }

// The lines of the preview's "carried" or "warnings".
pub fn previewed(tab: BrowserTab, part: Str) -> List<Text> {
  tab.texts(css(".{part} :is(b, small)"))
}

pub fn move_on(tab: BrowserTab) {
  tab.click("Start next week")
  tab.click("Confirm")
}
