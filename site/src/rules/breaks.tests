import random
import ./changes { Change, apply, changed, unused_id }
import ./examples { block, hours, monday, week_of }
import ./week { Kind }

fn spans(week: Week) -> List<Span> { week.blocks.map((_, it) => it.span) }

test "a shift that slides takes its own break along, and nothing else" {
  week = changed(monday(), :place_block(1, hours(10, 18)))
  expect spans(week) == [hours(10, 18), hours(14, 15), hours(9, 12), hours(12, 13)]
}

test "a shift that's resized leaves its break" {
  week = changed(monday(), :place_block(1, hours(10, 16)))
  expect spans(week) == [hours(10, 16), hours(12, 13), hours(9, 12), hours(12, 13)]
}

type Hour = Int where 8 <= it <= 14
type Step = add(is_marta: Bool, from: Hour) | remove(index: u8)

// Removing a shift reorders the blocks and can free an id, so the test keeps its own order.
test "a break that needs a shift gets the oldest of its owner's that cover it" (steps: [Step; 8]) {
  var week = week_of([block(:ines, :rest, 12, 13)], []), added = List<Int>()
  for step in steps {
    match step {
      :add(is_marta, from) => {
        added.push(unused_id(week.blocks))
        owner: Agent = if is_marta { :marta } else { :ines }
        apply(edit week, :add_block(block(owner, :shift, from, from + 4)))
      }
      :remove(index) => if not added.is_empty() {
        apply(edit week, :remove(:block(added.remove(Int(index) % added.size))))
      }
    }
  }

  first = added.first_where(
    id => week.blocks[id].owner == :ines and week.blocks[id].span.covers(hours(12, 13))
  )
  for id in added {
    span = week.blocks[id].span
    slid = changed(week, :place_block(id, Span { from: span.from + 2, to: span.to + 2 }))
    expect slid.blocks[1].span == if id == first { hours(13, 14) } else { hours(12, 13) }
  }
}

// A plain model of which shift each break belongs to, which follows a run of edits. `shifts` has
// each break's shift, if it has one. Removing a block can free its id, so `added` keeps the blocks
// in order of age.
type Model { shifts: Map<Int, Int> = Map(), added: List<Int> = [] }

fn Model.find_shifts(edit self, week: Week, agents: [Agent]) {
  for id, rest in week.blocks {
    if rest.kind != :rest or not agents.has(rest.owner) { continue }
    covering = @added.filter(other => {
      it = week.blocks[other]
      it.kind == :shift and it.owner == rest.owner and it.span.covers(rest.span)
    })

    if @shifts.get(id) is some(own) and covering.has(own) { continue }
    _ = @shifts.swap_remove(id)
    if covering.first() is some(oldest) { @shifts[id] = oldest }
  }
}

fn Model.follow(edit self, before: Week, change: Change, after: Week) {
  id = match change {
    :place_block(named, _) | :reassign(:block(named), _) | :remove(:block(named)) => named
    else => unused_id(before.blocks)
  }

  if change is :add_block(_) { @added.push(id) }
  if change is :remove(_) {
    @added.retain(it => it != id)
    _ = @shifts.swap_remove(id)
  }

  versions = [before, after].flat_map(week => week.blocks.filter((it, _) => it == id).values())
  if versions[0].kind is not (:shift | :rest) { return }
  if versions is [was, now] and was.owner == now.owner {
    is_slide = was.kind == :shift and was.span.length() == now.span.length()
    if is_slide or was.span == now.span { return }
  }

  @find_shifts(after, versions.map(it => it.owner))
}

fn later(span: Span, distance: Int) -> Span {
  Span { from: span.from + distance, to: span.to + distance }
}

// Two agents' blocks are crammed into a few hours, so that shifts often cover each other's breaks.
fn any_change(seed: u64, week: Week) -> Change {
  var dice = random.new(seed)
  (owner, from) = ([Agent.ines, :ines, :marta][dice.below(3)], 50 + dice.below(10))
  kind = [Kind.shift, :shift, :rest, :rest, :phones][dice.below(5)]
  length = if kind == :shift { 3 + dice.below(8) } else { 1 + dice.below(2) }
  step = dice.below(9)
  if step < 2 or week.blocks.size < 4 {
    return :add_block(Block { owner, kind, span: Span { from, to: from + length } })
  }

  id = week.blocks.keys()[dice.below(week.blocks.size)]
  span = week.blocks[id].span
  match step {
    2 => :remove(:block(id))
    3 => :reassign(:block(id), owner)
    4 => :place_block(id, Span { ..span, to: span.from + length })
    else => :place_block(id, later(span, from - span.from))
  }
}

test "after any edits, each shift slides with just its own breaks, and slides back" (seed: u32) {
  set_time_limit(120s)
  var week = Week {}, model = Model {}
  for step in 0..40 {
    change = any_change(u64(seed) * 40 + u64(step), week)
    after = changed(week, change)
    model.follow(week, change, after)
    week = after
    for id, shift in week.blocks {
      if shift.kind != :shift { continue }
      distance = [-4, -1, 2, 5][step % 4]
      slid = changed(week, :place_block(id, later(shift.span, distance)))
      for other, was in week.blocks {
        goes_along = other == id or model.shifts.get(other) == id
        expect slid.blocks[other].span == later(was.span, if goes_along { distance } else { 0 })
      }

      expect changed(slid, :place_block(id, shift.span)) == week
    }
  }
}
