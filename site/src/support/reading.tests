// Ways for page tests to read back what the page shows and saves. None of them changes anything.
import json
import test_tabs { BrowserTab, css }
import ../rules/plan { Plan }

pub fn heading(tab: BrowserTab) -> Text { tab.texts(css("hgroup p"))[0] }

pub fn headlines(tab: BrowserTab) -> List<Text> { tab.texts(css(".clash .headline")) }

// Each clash's headline, followed by its detail.
pub fn clash_lines(tab: BrowserTab) -> List<Text> {
  tab.texts(css(".clash :is(.headline, .detail)"))
}

// The same lines, of just the clashes that the trial has added, worsened or moved.
pub fn new_clashes(tab: BrowserTab) -> List<Text> {
  tab.texts(css(".clash:has(.badge) :is(.headline, .detail)"))
}

pub fn overdue(tab: BrowserTab) -> List<Text> { tab.texts(css(".overdue-ticket :is(b, small)")) }

// The first line of each offer's card.
pub fn outcomes(tab: BrowserTab) -> List<Text> { tab.texts(css(".offer .outcome")) }

// The times under Meet at, in the card of the agent with this class.
pub fn meeting_times(tab: BrowserTab, agent: Str) -> List<Text> {
  tab.texts(css(".offer.{agent} option"))
}

// The one that the list is on.
pub fn picked(tab: BrowserTab, agent: Str) -> Text {
  slot = tab.value(css(".offer.{agent} select"))
  tab.texts(css(".offer.{agent} option[value='{slot}']"))[0]
}

// The lines of the preview's "carried" or "warnings".
pub fn previewed(tab: BrowserTab, part: Str) -> List<Text> {
  tab.texts(css(".{part} :is(b, small)"))
}

// The hours that a bar covers, counted from the board's left edge, by where it's really drawn.
pub fn drawn_hours(tab: BrowserTab, selector: Str, hours_shown: F64 = 120.0) -> (F64, F64) {
  (ruler, bar) = (tab.bounding_box(css(".ruler")), tab.bounding_box(css(selector)))
  slots_per_pixel = hours_shown * 2.0 / ruler.width
  from = (bar.x - ruler.x) * slots_per_pixel
  (from.round() / 2.0, (from + bar.width * slots_per_pixel).round() / 2.0)
}

pub fn saved_text(tab: BrowserTab) -> Text? { tab.stored(:local, "plan") }

pub fn saved_plan(tab: BrowserTab) -> Plan {
  json.decode<Plan>(saved_text(tab) else panic("nothing was saved"))
}
