import json { Json }
import ./slots { Span, slots_per_day, slots_per_hour }

// `offset` is how many slots a city is ahead of UTC in January, when the planned week is.
pub table Zone | city: Str   | offset: Int {
  singapore    | "Singapore" | 16
  bengaluru    | "Bengaluru" | 11
  berlin       | "Berlin"    | 2
  lisbon       | "Lisbon"    | 0
  toronto      | "Toronto"   | -10
  chicago      | "Chicago"   | -12
}

// The day on this city's calendar, counted from the planned week's Monday.
pub fn Zone.day_of(self, slot: Int) -> Int { (slot + @offset).floor_div(slots_per_day) }

// The day of the week on this city's calendar, from 0 for Monday to 6 for Sunday.
pub fn Zone.weekday(self, slot: Int) -> Int { @day_of(slot).floor_mod(7) }

// How many slots have passed since this city's midnight.
pub fn Zone.time_of_day(self, slot: Int) -> Int { (slot + @offset).floor_mod(slots_per_day) }

// A day from midnight to midnight in this city.
pub fn Zone.day(self, day: Int) -> Span {
  midnight = day * slots_per_day - @offset
  Span { from: midnight, to: midnight + slots_per_day }
}

// `time` is written as on this city's clock, so that 1030 is half past ten.
pub fn Zone.slot_at(self, day: Int, time: Int) -> Int {
  @day(day).from + time / 100 * slots_per_hour + time % 100 / 30
}

// The week begins at 19:00 on Sunday in Toronto, and at 05:30 on Monday in Bengaluru.
expect (Zone.toronto.weekday(0), Zone.toronto.time_of_day(0)) == (6, 38)
expect (Zone.bengaluru.weekday(0), Zone.bengaluru.time_of_day(0)) == (0, 11)
expect Zone.toronto.day(1) == Span { from: 58, to: 106 }

pub Zone is Json
