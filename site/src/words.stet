// Puts times and lengths into words.
import time { Date, month_names }
import ./rules/clocks { Customer }
import ./rules/diaries { holder_of }
import ./rules/slots { Span, slots_per_hour }
import ./rules/week { Block, Kind, Leave, Week }
import ./rules/zones { Calendar, Zone }

const weekdays: List<Text> = [
  "Monday", "Tuesday", "Wednesday", "Thursday", "Friday", "Saturday", "Sunday",
]

const first_monday = Date { year: 2027, month: 1, day: 11 }

pub fn day_name(day: Int) -> Text { weekdays[day] }

pub fn short_day(day: Int) -> Text { weekdays[day].first_bytes(3) }

pub fn time(calendar: Calendar, slot: Int) -> Text {
  since_midnight = calendar.time_of_day(slot)
  minutes = since_midnight % slots_per_hour * 30
  "{(since_midnight / slots_per_hour).zero_pad(2)}:{minutes.zero_pad(2)}"
}

// A day after the planned week's Sunday has its date too.
pub fn moment(calendar: Calendar, slot: Int) -> Text {
  (day, name) = (calendar.day_of(slot), short_day(calendar.weekday(slot)))
  if day < 7 { return "{name} {time(calendar, slot)}" }
  date = first_monday.plus_days(7 * calendar.week + day) else panic("no clock runs for centuries")
  "{name} {date.day} {month_names[date.month - 1]} at {time(calendar, slot)}"
}

pub fn period(calendar: Calendar, span: Span) -> Text {
  is_one_day = calendar.weekday(span.from) == calendar.weekday(span.to - 1)
  end = if is_one_day { time(calendar, span.to) } else { moment(calendar, span.to) }
  "{moment(calendar, span.from)}–{end}"
}

pub fn length(slots: Int) -> Text {
  if slots == 1 { return "30 min" }
  "{slots / slots_per_hour}{if slots % slots_per_hour == 1 { "½" } else { "" }} h"
}

pub fn due(calendar: Calendar, deadline: Int) -> Text { "Due {moment(calendar, deadline)}" }

pub fn support_hours(customer: Customer) -> Text {
  if customer.days == 7 and customer.closes - customer.opens == 24 { return "Around the clock" }
  days = if customer.days == 7 { "Daily" } else { "Weekdays" }
  "{days} {customer.opens.zero_pad(2)}:00–{customer.closes}:00, {customer.zone.city}"
}

pub fn kind_name(kind: Kind) -> Text {
  match kind {
    :shift => "shift"
    :phones => "phone duty"
    :rest => "break"
    :callback(customer, _) => "callback to {customer.label}"
  }
}

pub fn leave_name(leave: Leave) -> Text { "{leave.agent.label} off on {day_name(leave.day)}" }

pub fn block_name(week: Week, block: Block) -> Text {
  "{holder_of(week, block).label}’s {kind_name(block.kind)}"
}

expect period(Zone.bengaluru.in_week(0), Span { from: 0, to: 3 }) == "Mon 05:30–07:00"
expect period(Zone.toronto.in_week(0), Span { from: 7, to: 23 }) == "Sun 22:30–Mon 06:30"
expect [0, 1, 2, 5].map(slots => length(slots)) == ["0 h", "30 min", "1 h", "2½ h"]

expect [335, 336].map(slot => moment(Zone.lisbon.in_week(0), slot))
  == ["Sun 23:30", "Mon 18 January at 00:00"]

expect moment(Zone.toronto.in_week(0), 21 * 48) == "Sun 31 January at 19:00"
expect moment(Zone.bengaluru.in_week(0), 21 * 48 - 11) == "Mon 1 February at 00:00"
