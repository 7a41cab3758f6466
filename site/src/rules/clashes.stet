// A clash is one trouble over a stretch of time. This is what one tells, and how two compare.
import ./slots { Span }
import ./troubles { Trouble }

// A late ticket's span is the last half hour on its clock.
pub data Clash { trouble: Trouble, span: Span }

pub spec fn Clash.tells_of(self, trouble: Trouble, slot: Int) -> Bool {
  @span.has(slot) and match @trouble {
    :late(id, short) =>
      trouble is :late(told_id, told_short) and told_id == id and told_short <= short
    :double_booked(agent, first, second) => {
      trouble == :double_booked(agent, first, second)
        or trouble == :double_booked(agent, second, first)
    }
    else => trouble == @trouble
  }
}

pub spec fn reports(clashes: [Clash], trouble: Trouble, slot: Int) -> Bool {
  any clash in clashes { clash.tells_of(trouble, slot) }
}

// How many slots of work or of cover are missing.
pub fn Clash.size(self) -> Int {
  if @trouble is :late(_, short) { short } else { @span.length() }
}

// Whether this is the other clash, or what's left of it. One that has grown or moved isn't.
pub fn Clash.is_part_of(self, other: Clash) -> Bool {
  claim if @span.from < @span.to {
    result == every trouble: Trouble {
      every slot: Int {
        if @tells_of(trouble, slot) { other.tells_of(trouble, slot) }
      }
    }
  }

  prove if @span.from < @span.to {
    @tells_of(@trouble, @span.from) and @tells_of(@trouble, @span.to - 1)
  }

  other.span.covers(@span) and match (@trouble, other.trouble) {
    (:late(id, short), :late(other_id, other_short)) => id == other_id and short <= other_short
    (:double_booked(agent, first, second), trouble) => {
      trouble == @trouble or trouble == :double_booked(agent, second, first)
    }
    else => @trouble == other.trouble
  }
}

// Whether the two share a half hour of the same trouble, as a clash does with what it has shrunk,
// grown or slid into.
pub fn Clash.overlaps(self, other: Clash) -> Bool {
  claim result == any trouble: Trouble {
    any slot: Int { @tells_of(trouble, slot) and other.tells_of(trouble, slot) }
  }

  span = @span.overlap(other.span) else return false
  (mine, theirs) = (Clash { ..self, span }, Clash { ..other, span })
  prove @tells_of(@trouble, span.from) and other.tells_of(other.trouble, span.from)
  mine.is_part_of(theirs) or theirs.is_part_of(mine)
}

pub fn Clash.is_new(self, earlier: [Clash]) -> Bool { not earlier.any(other => @is_part_of(other)) }

// A clash is settled once none of what it told of is so.
pub fn Clash.is_settled(self, later: [Clash]) -> Bool {
  claim result == every trouble: Trouble {
    every slot: Int {
      not (@tells_of(trouble, slot) and reports(later, trouble, slot))
    }
  }

  not later.any(other => @overlaps(other))
}
