import json { Json }
import ./slots { Span, WeekNumber, board_start, slots_per_day, slots_per_hour, slots_per_week }

pub type SummerTime = unobserved | european | american

// `winter_offset` is how many slots a city is ahead of UTC outside summer time.
pub table Zone | city: Str   | winter_offset: Int | summer_time: SummerTime {
  singapore    | "Singapore" | 16                 | :unobserved
  bengaluru    | "Bengaluru" | 11                 | :unobserved
  berlin       | "Berlin"    | 2                  | :european
  lisbon       | "Lisbon"    | 0                  | :european
  toronto      | "Toronto"   | -10                | :american
  chicago      | "Chicago"   | -12                | :american
}

const sunday = 6 * slots_per_day

// How many slots this city is ahead of UTC at that moment.
pub fn Zone.offset(self, slot: Int) -> Int {
  (week, into) = (slot.floor_div(slots_per_week), slot.floor_mod(slots_per_week))
  offset = @offset_on_monday(week)

  // Clocks only change on a Sunday, at 02:00 local time in America and at 01:00 UTC in Europe.
  change = if @summer_time == :american { 2 * slots_per_hour - offset } else { slots_per_hour }
  if into < sunday + change { offset } else { @offset_on_monday(week + 1) }
}

fn Zone.offset_on_monday(self, week: Int) -> Int {
  @winter_offset + if @is_summer_in(week) { slots_per_hour } else { 0 }
}

// Whether it's summer time from a week's Monday to its Saturday. Weeks count from the sample's.
pub fn Zone.is_summer_in(self, week: Int) -> Bool {
  // The Sunday before the week is so many days after 1 March. The sample's is 1,045 days after that
  // of 2024, and four years have 1,461. A leap day comes out as 1 March, which is in winter too.
  day = (1045 + 7 * week).floor_mod(1461) % 365

  // Each range runs from the earliest date that the spring's change can have, to the autumn's.
  match @summer_time {
    :american => 7 <= day < 245   // From 8 March up to 1 November.
    :european => 24 <= day < 238  // From 25 March up to 25 October.
    :unobserved => false
  }
}

// How many slots past Monday's midnight this city's clocks say that it is.
pub fn Zone.time_of_week(self, slot: Int) -> Int {
  (slot.floor_mod(slots_per_week) + @offset(slot)).floor_mod(slots_per_week)
}

// Reads the slots of one week's board by one city's clock.
pub data Calendar { zone: Zone, week: WeekNumber }

pub fn Zone.in_week(self, week: WeekNumber) -> Calendar { Calendar { zone: self, week } }

pub fn Calendar.offset(self, slot: Int) -> Int { @zone.offset(board_start(@week) + slot) }

// The day in this city, counted from the week's Monday.
pub fn Calendar.day_of(self, slot: Int) -> Int { (slot + @offset(slot)).floor_div(slots_per_day) }

// The day of the week in this city, from 0 for Monday to 6 for Sunday.
pub fn Calendar.weekday(self, slot: Int) -> Int { @day_of(slot).floor_mod(7) }

pub fn Calendar.time_of_day(self, slot: Int) -> Int {
  (slot + @offset(slot)).floor_mod(slots_per_day)
}

// A day from midnight to midnight in this city.
pub fn Calendar.day(self, day: Int) -> Span {
  Span { from: @slot_at(day, 0), to: @slot_at(day + 1, 0) }
}

// `time` is written as on this city's clock, so that 1030 is half past ten. If the clock shows it
// twice, this is the first.
pub fn Calendar.slot_at(self, day: Int, time: Int) -> Int {
  local = utc_slot_at(day, time)
  in_summer = local - @zone.winter_offset - slots_per_hour
  local - @offset(in_summer)
}

pub fn utc_slot_at(day: Int, time: Int) -> Int {
  day * slots_per_day + time / 100 * slots_per_hour + time % 100 / 30
}

// The sample week begins at 19:00 on Sunday in Toronto, and at 05:30 on Monday in Bengaluru.
expect (Zone.toronto.in_week(0).weekday(0), Zone.toronto.in_week(0).time_of_day(0)) == (6, 38)
expect (Zone.bengaluru.in_week(0).weekday(0), Zone.bengaluru.in_week(0).time_of_day(0)) == (0, 11)
expect Zone.toronto.in_week(0).day(1) == Span { from: 58, to: 106 }

pub Zone is Json
