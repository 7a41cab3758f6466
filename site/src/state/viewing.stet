// How the week is looked at. No rule reads any of this.
import storage
import ../rules/slots { Day, Span, slots_per_day, whole_week }
import ../rules/zones { Zone }
import ./planner

live saved_zone = storage.slot("zone", Zone.lisbon)
pub live zone = @saved_zone.value
pub live calendar = @zone.in_week(planner.week_number)

// The desk's day runs from morning in Bengaluru to evening in Toronto, whichever zone it's shown
// in.
pub type Tab = week | day(Day) | leave

pub var tab = Tab.week
pub live day: Day? = if @tab is :day(chosen) { chosen } else { none }

pub live visible: Span = if @day is some(chosen) { desk_day(chosen) } else { whole_week }

pub fn show_zone(chosen: Zone) { @saved_zone.set(chosen) }

pub fn show_tab(chosen: Tab) { @tab = chosen }

pub fn bring_into_view(span: Span) {
  if @visible.meets(span) { return }
  @tab = if Day.of(span.from / slots_per_day) is some(found) { :day(found) } else { :week }
}

fn desk_day(index: Int) -> Span {
  Span { from: index * slots_per_day, to: (index + 1) * slots_per_day }
}

// Where a moment is on the board, as a percentage of its width.
pub fn position(slot: Int) -> F64 { F64(slot - @visible.from) * 100.0 / F64(@visible.length()) }
