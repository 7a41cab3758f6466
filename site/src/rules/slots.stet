// All time is counted in half-hour slots from Monday 00:00 UTC, so a slot is the same moment for
// everybody. That's the Monday on the board, except in a ticket's clock and a zone's offset. Those
// outlast any board, and count from the sample's Monday, 11 January 2027.
import json { Json }

pub const slots_per_hour = 2
pub const slots_per_day = 24 * slots_per_hour
pub const slots_per_week = 7 * slots_per_day
pub const workdays = 5

// Nobody can be scheduled after this, which is Friday evening at the westernmost office.
pub const week_end = workdays * slots_per_day

pub type Slot = Int where 0 <= it < week_end

// The sample's week is 0, and the last is that of 27 December 2032.
pub const last_week = 311
pub type WeekNumber = Int where 0 <= it <= last_week

// How many slots after the sample's a week's board starts.
pub fn board_start(week: WeekNumber) -> Int { week * slots_per_week }

// Monday is 0.
pub type Day = Int where 0 <= it < workdays

// The slots from `from` up to, but not including, `to`.
pub data Span { from: Int, to: Int }

// A span that isn't empty, and lies within the planned week.
pub type Period = Span where 0 <= it.from < it.to <= week_end

pub const whole_week = Span { from: 0, to: week_end }

pub fn Span.length(self) -> Int { @to - @from }

pub fn Span.has(self, slot: Int) -> Bool { @from <= slot < @to }

pub fn Span.covers(self, other: Span) -> Bool { @from <= other.from and other.to <= @to }

pub fn Span.overlap(self, other: Span) -> Span? {
  claim every slot: Int {
    (result is some(shared) and shared.has(slot)) == (@has(slot) and other.has(slot))
  }

  (from, to) = (max(@from, other.from), min(@to, other.to))
  if from < to { Span { from, to } } else { none }
}

pub fn Span.meets(self, other: Span) -> Bool { @overlap(other) is not none }

// Joins slots, which are given in order, into unbroken stretches.
pub fn stretches(slots: [Int]) -> List<Span> {
  claim every slot: Int { result.any(stretch => stretch.has(slot)) == slots.has(slot) }
  claim every stretch in result { stretch.from < stretch.to }

  var found = List<Span>()
  for slot in slots {
    if found.last() is some(last) and last.to == slot {
      found[found.size - 1].to = slot + 1
    } else {
      found.push(Span { from: slot, to: slot + 1 })
    }
  }

  found
}

// The unbroken stretches of this span in which `holds` is true.
pub fn Span.parts_where(self, holds: pure fn(Int) -> Bool) -> List<Span> {
  claim every slot: Int {
    result.any(part => part.has(slot)) == (@has(slot) and holds(slot))
  }

  claim every part in result { part.from < part.to }

  var slots = List<Int>()
  for slot in @from..@to {
    invariant every seen: Int { slots.has(seen) == (@from <= seen < slot and holds(seen)) }

    if holds(slot) { slots.push(slot) }
  }

  stretches(slots)
}

// This span, and all the unbroken time on each side of it in which `holds` is true.
pub fn Span.widened(self, holds: pure fn(Int) -> Bool) -> Span {
  claim result.covers(self) and not holds(result.from - 1) and not holds(result.to)
  claim every slot in result.from..result.to { @has(slot) or holds(slot) }

  var from = @from, to = @to
  while holds(from - 1) { from -= 1 }

  while holds(to) { to += 1 }

  Span { from, to }
}

pub Span is Json
