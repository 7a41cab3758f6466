// Puts times and lengths into words.
import time { Date, month_names }
import ./rules/clocks { Customer }
import ./rules/diaries { holder_of }
import ./rules/slots { Span, slots_per_hour }
import ./rules/week { Block, Kind, Leave, Week }
import ./rules/zones { Zone }

const weekdays: List<Text> = [
  "Monday", "Tuesday", "Wednesday", "Thursday", "Friday", "Saturday", "Sunday",
]

const first_monday = Date { year: 2027, month: 1, day: 11 }

pub fn day_name(day: Int) -> Text { weekdays[day] }

pub fn short_day(day: Int) -> Text { weekdays[day].first_bytes(3) }

pub fn time(zone: Zone, slot: Int) -> Text {
  since_midnight = zone.time_of_day(slot)
  minutes = since_midnight % slots_per_hour * 30
  "{(since_midnight / slots_per_hour).zero_pad(2)}:{minutes.zero_pad(2)}"
}

// A day after the planned week's Sunday has its date too.
pub fn moment(zone: Zone, slot: Int) -> Text {
  (day, name) = (zone.day_of(slot), short_day(zone.weekday(slot)))
  if day < 7 { return "{name} {time(zone, slot)}" }
  date = first_monday.plus_days(day) else panic("no clock runs for centuries")
  "{name} {date.day} {month_names[date.month - 1]} at {time(zone, slot)}"
}

pub fn period(zone: Zone, span: Span) -> Text {
  is_one_day = zone.weekday(span.from) == zone.weekday(span.to - 1)
  end = if is_one_day { time(zone, span.to) } else { moment(zone, span.to) }
  "{moment(zone, span.from)}–{end}"
}

pub fn length(slots: Int) -> Text {
  if slots == 1 { return "30 min" }
  "{slots / slots_per_hour}{if slots % slots_per_hour == 1 { "½" } else { "" }} h"
}

pub fn due(zone: Zone, deadline: Int) -> Text { "Due {moment(zone, deadline)}" }

pub fn support_hours(customer: Customer) -> Text {
  if customer.days == 7 and customer.closes - customer.opens == 24 { return "Around the clock" }
  days = if customer.days == 7 { "Daily" } else { "Weekdays" }
  "{days} {customer.opens.zero_pad(2)}:00–{customer.closes}:00, {customer.zone.city}"
}

pub fn kind_name(kind: Kind) -> Text {
  match kind {
    :shift => "shift"
    :phones => "phone duty"
    :rest => "break"
    :callback(customer, _) => "callback to {customer.label}"
  }
}

pub fn leave_name(leave: Leave) -> Text { "{leave.agent.label} off on {day_name(leave.day)}" }

pub fn block_name(week: Week, block: Block) -> Text {
  "{holder_of(week, block).label}’s {kind_name(block.kind)}"
}

expect period(:bengaluru, Span { from: 0, to: 3 }) == "Mon 05:30–07:00"
expect period(:toronto, Span { from: 7, to: 23 }) == "Sun 22:30–Mon 06:30"
expect [0, 1, 2, 5].map(slots => length(slots)) == ["0 h", "30 min", "1 h", "2½ h"]
expect [335, 336].map(slot => moment(:lisbon, slot)) == ["Sun 23:30", "Mon 18 January at 00:00"]
expect moment(:toronto, 21 * 48) == "Sun 31 January at 19:00"
expect moment(:bengaluru, 21 * 48 - 11) == "Mon 1 February at 00:00"
