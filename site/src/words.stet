// Puts times and lengths into words.
import time { Date, month_names }
import ./rules/clocks { Customer }
import ./rules/diaries { holder_of }
import ./rules/slots { Span, slots_per_hour, workdays }
import ./rules/week { Block, Kind, Leave, Week }
import ./rules/workload { Progress }
import ./rules/zones { Calendar }

const weekdays: List<Text> = [
  "Monday", "Tuesday", "Wednesday", "Thursday", "Friday", "Saturday", "Sunday",
]

const first_monday = Date { year: 2027, month: 1, day: 11 }

pub fn day_name(day: Int) -> Text { weekdays[day] }

pub fn short_day(day: Int) -> Text { weekdays[day].first_bytes(3) }

pub fn capitalized(text: Str) -> Text {
  initial = text.first_bytes(1)
  initial.upper_ascii() + text[initial.size..]
}

pub fn time(calendar: Calendar, slot: Int) -> Text {
  since_midnight = calendar.time_of_day(slot)
  minutes = since_midnight % slots_per_hour * 30
  "{(since_midnight / slots_per_hour).zero_pad(2)}:{minutes.zero_pad(2)}"
}

fn date_of(week: Int, day: Int) -> Date {
  first_monday.plus_days(7 * week + day) else panic("no clock runs for centuries")
}

fn day_and_month(date: Date) -> Text { "{date.day} {month_names[date.month - 1]}" }

fn full_date(date: Date) -> Text { "{day_and_month(date)} {date.year}" }

// A clock may start in a week before the sample's, whose number is negative.
pub fn week_name(week: Int) -> Text {
  (monday, friday) = (date_of(week, 0), date_of(week, workdays - 1))
  if monday.year != friday.year { return "{full_date(monday)}–{full_date(friday)}" }
  if monday.month != friday.month { return "{day_and_month(monday)}–{full_date(friday)}" }
  "{monday.day}–{full_date(friday)}"
}

// A day's name is enough only from the week's Monday to its Sunday.
pub fn needs_date(calendar: Calendar, slot: Int) -> Bool { calendar.day_of(slot) is not 0..=6 }

pub fn moment(calendar: Calendar, slot: Int) -> Text {
  name = short_day(calendar.weekday(slot))
  if not needs_date(calendar, slot) { return "{name} {time(calendar, slot)}" }
  (date, monday) = (date_of(calendar.week, calendar.day_of(slot)), date_of(calendar.week, 0))
  shown = if date.year == monday.year { day_and_month(date) } else { full_date(date) }
  "{name} {shown} at {time(calendar, slot)}"
}

pub fn period(calendar: Calendar, span: Span) -> Text {
  is_one_day = calendar.weekday(span.from) == calendar.weekday(span.to - 1)
  end = if is_one_day { time(calendar, span.to) } else { moment(calendar, span.to) }
  "{moment(calendar, span.from)}–{end}"
}

pub fn length(slots: Int) -> Text {
  if slots == 1 { return "30 min" }
  "{slots / slots_per_hour}{if slots % slots_per_hour == 1 { "½" } else { "" }} h"
}

pub fn due(calendar: Calendar, deadline: Int) -> Text {
  "{if deadline <= 0 { "Overdue since" } else { "Due" }} {moment(calendar, deadline)}"
}

// A ticket's deadline, whoever has it in its last half hour, and then `rest`.
pub fn due_line(calendar: Calendar, progress: Progress, rest: Str) -> Text {
  holder = progress.holder_at(progress.deadline - 1)
  "{due(calendar, progress.deadline)} · {holder.label} · {rest}"
}

pub fn support_hours(customer: Customer) -> Text {
  if customer.days == 7 and customer.closes - customer.opens == 24 { return "Around the clock" }
  days = if customer.days == 7 { "Daily" } else { "Weekdays" }
  "{days} {customer.opens.zero_pad(2)}:00–{customer.closes}:00, {customer.zone.city}"
}

pub fn kind_name(kind: Kind) -> Text {
  match kind {
    :shift => "shift"
    :phones => "phone duty"
    :rest => "break"
    :callback(customer, _) => "callback to {customer.label}"
  }
}

pub fn leave_name(leave: Leave) -> Text { "{leave.agent.label} off on {day_name(leave.day)}" }

pub fn block_name(week: Week, block: Block) -> Text {
  "{holder_of(week, block).label}’s {kind_name(block.kind)}"
}
