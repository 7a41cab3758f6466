// Which shift each break belongs to, and so slides with.
import ./team { Agent }
import ./week { Block, Week }

fn can_belong_to(rest: Block, shift: Block) -> Bool {
  shift.kind == :shift and shift.owner == rest.owner and shift.span.covers(rest.span)
}

// Only a break has a shift, and that's its owner's and covers it.
pub spec fn has_breaks_in_place(week: Week) -> Bool {
  every id, shift_id in week.shift_of {
    week.blocks.get(id) is some(rest)
      and rest.kind == :rest
      and week.blocks.get(shift_id) is some(shift)
      and can_belong_to(rest, shift)
  }
}

// What `week.shift_of` becomes once these agents' shifts or breaks have been rearranged.
pub fn shifts_of_breaks(week: Week, agents: [Agent]) -> Map<Int, Int> {
  claim every id: Int { result.get(id) == shift_for(week, id, agents) }

  var found = Map<Int, Int>()
  for id, _ in week.blocks {
    invariant every seen: Int {
      found.get(seen) == if _rest.has(seen) { none } else { shift_for(week, seen, agents) }
    }

    if shift_for(week, id, agents) is some(shift_id) { found[id] = shift_id }
  }

  found
}

// A break keeps its shift if it can, and otherwise gets the oldest that will do.
fn shift_for(week: Week, id: Int, agents: [Agent]) -> Int? {
  rest = try week.blocks.get(id)
  if rest.kind != :rest { return none }
  had = week.shift_of.get(id)
  if not agents.has(rest.owner) { return had }
  if had is some(own) and week.blocks.get(own) is some(shift) and can_belong_to(rest, shift) {
    return own
  }

  oldest_shift_around(week.blocks, rest)
}

fn oldest_shift_around(blocks: Map<Int, Block>, rest: Block) -> Int? {
  claim if result is some(id) { blocks.get(id) is some(shift) and can_belong_to(rest, shift) }
  claim every id, shift in blocks {
    if can_belong_to(rest, shift) { result is some(oldest) and oldest <= id }
  }

  var found: Int? = none
  for id, shift in blocks {
    if can_belong_to(rest, shift) { found = min(id, found else id) }
  }

  found
}
