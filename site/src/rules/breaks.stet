// Which shift each break belongs to, and so slides with.
import ./slots { Span }
import ./team { Agent }
import ./week { Block, Week }

fn can_belong_to(rest: Block, shift: Block) -> Bool {
  shift.kind == :shift and shift.owner == rest.owner and shift.span.covers(rest.span)
}

// Only a break has a shift, and that's its owner's and covers it.
pub spec fn has_breaks_in_place(week: Week) -> Bool {
  every id, shift_id in week.shift_of {
    week.blocks.get(id) is some(rest)
      and rest.kind == :rest
      and week.blocks.get(shift_id) is some(shift)
      and can_belong_to(rest, shift)
  }
}

// The whole rule for breaks, once the block `id` has gone from `was` to `now`. A shift that slides
// takes its own breaks along. Any other edit of a shift or a break has its agents' breaks matched
// with their shifts again, unless it changes nothing.
pub fn follow_edit(edit week: Week, id: Int, was: Block?, now: Block?) {
  if was is some(before) and now is some(after) and before.owner == after.owner {
    if before.span == after.span { return }
    if before.kind == :shift and before.span.length() == after.span.length() {
      slide_breaks(edit week, id, after.span.from - before.span.from)
      return
    }
  }

  agents = rearranged(was) + rearranged(now)
  if not agents.is_empty() { week.shift_of = shifts_of_breaks(week, agents) }
}

fn rearranged(edited: Block?) -> List<Agent> {
  if edited is some(block) and block.kind is :shift | :rest { [block.owner] } else { [] }
}

// Phone duty and callbacks are promises to other people, so they stay where they are.
fn slide_breaks(edit week: Week, shift_id: Int, distance: Int) {
  claim identical(week, Week { ..old week, blocks: week.blocks })
  claim every id: Int { week.blocks.has(id) == (old week.blocks).has(id) }
  claim every id, was in old week.blocks {
    is_own = id != shift_id and week.shift_of.get(id) == shift_id
    week.blocks.get(id) is some(now) and is_later_by(now, was, if is_own { distance } else { 0 })
  }

  before = copy week.blocks
  for id, rest in before {
    invariant identical(week, Week { ..old week, blocks: week.blocks })
    invariant every other: Int { week.blocks.has(other) == before.has(other) }
    invariant every other, was in before {
      has_slid = not _rest.has(other) and other != shift_id and week.shift_of.get(other) == shift_id
      week.blocks.get(other) is some(now)
        and is_later_by(now, was, if has_slid { distance } else { 0 })
    }

    if id != shift_id and week.shift_of.get(id) == shift_id {
      week.blocks[id].span = Span { from: rest.span.from + distance, to: rest.span.to + distance }
    }
  }
}

spec fn is_later_by(now: Block, was: Block, distance: Int) -> Bool {
  now == Block { ..was, span: now.span }
    and now.span.from == was.span.from + distance
    and now.span.to == was.span.to + distance
}

// What `week.shift_of` becomes once these agents' shifts or breaks have been rearranged.
pub fn shifts_of_breaks(week: Week, agents: [Agent]) -> Map<Int, Int> {
  claim every id: Int { result.get(id) == shift_for(week, id, agents) }

  var found = Map<Int, Int>()
  for id, _ in week.blocks {
    invariant every seen: Int {
      found.get(seen) == if _rest.has(seen) { none } else { shift_for(week, seen, agents) }
    }

    if shift_for(week, id, agents) is some(shift_id) { found[id] = shift_id }
  }

  found
}

// A break keeps its shift if it can, and otherwise gets the oldest that will do.
fn shift_for(week: Week, id: Int, agents: [Agent]) -> Int? {
  rest = try week.blocks.get(id)
  if rest.kind != :rest { return none }
  had = week.shift_of.get(id)
  if not agents.has(rest.owner) { return had }
  if had is some(own) and week.blocks.get(own) is some(shift) and can_belong_to(rest, shift) {
    return own
  }

  oldest_shift_around(week.blocks, rest)
}

fn oldest_shift_around(blocks: Map<Int, Block>, rest: Block) -> Int? {
  claim if result is some(id) { blocks.get(id) is some(shift) and can_belong_to(rest, shift) }
  claim every id, shift in blocks {
    if can_belong_to(rest, shift) { result is some(oldest) and oldest <= id }
  }

  var found: Int? = none
  for id, shift in blocks {
    if can_belong_to(rest, shift) { found = min(id, found else id) }
  }

  found
}
