import ./changes { changed }
import ./examples { block, crowded_week, hours, week_of }
import ./offers { find_remedies }
import ./sample { sample_week }
import ./week { Block, Leave }

test "phone cover isn't offered if it would split the gap in two" {
  week = week_of([block(:ines, :shift, 8, 12), block(:noor, :shift, 13, 21)], [])
  gap = find_clashes(week)[0]
  expect ask_to_cover(week, gap, gap.span, :ines) == :would_split
  expect ask_to_cover(week, gap, gap.span, :leo) == :not_free
  expect ask_to_cover(week, gap, gap.span, :noor) is :offer(offer)
    and offer.remains?.span == hours(5, 13)
}

// Inês has the phones from 9 to 15, and these bookings too. Marta can cover from 11 to 12.
fn answer_for_double_booking(bookings: List<Block>, selected: Span) -> Answer {
  usual: List<Block> = [
    block(:ines, :shift, 8, 18), block(:ines, :phones, 9, 15), block(:marta, :shift, 11, 12),
  ]
  week = week_of(usual + bookings, [])
  clash = find_clashes(week).first_where(it => it.span == selected) else panic("it should clash")
  ask_to_cover(week, clash, selected, :marta)
}

test "phone cover isn't offered if it would split one clash while it settles another" {
  bookings: List<Block> = [
    block(:ines, :callback(:maple, :network), 10, 14),
    block(:ines, :rest, 11, 12),
  ]
  expect answer_for_double_booking(bookings, hours(10, 14)) == :would_split
}

test "what cover leaves of a clash is told whole, and not as a shorter clash inside it" {
  breaks: List<Block> = [block(:ines, :rest, 12, 13), block(:ines, :rest, 11, 15)]
  expect answer_for_double_booking(breaks, hours(11, 15)) is :offer(offer)
    and offer.remains?.span == hours(12, 15)
}

test "relieving Inês doesn't take Tomás off the phones" {
  second_line = block(:tomas, :phones, 9, 15)
  week = week_of(
    [
      block(:ines, :shift, 8, 16), block(:ines, :phones, 9, 15), block(:ines, :rest, 11, 12),
      block(:tomas, :shift, 8, 16), second_line, block(:marta, :shift, 8, 16),
    ],
    [],
  )
  clash = Clash { trouble: :double_booked(:ines, :phones, :rest), span: hours(11, 12) }
  expect ask_to_cover(week, clash, clash.span, :marta) is :offer(offer)
    and changed(week, offer.change).blocks.values().has(second_line)
}

test "of two ways to help, the one that leaves less is offered" {
  week = week_of([block(:ines, :shift, 5, 6), block(:ines, :shift, 15, 19)], [])
  gap = find_clashes(week)[0]
  expect ask_to_cover(week, gap, gap.span, :ines) is :offer(offer)
    and offer.stretch == hours(15, 19)
}

// Puts every part of the colleague's free time to the check on offers, one at a time.
fn longest_allowed(week: Week, clash: Clash, colleague: Agent) -> Span? {
  own = diary(week, colleague)
  relieved: List<Agent> = if clash.trouble is :double_booked(who, _, _) { [who] } else { Agent.all }
  var longest: Span? = none
  for from in clash.span.from..clash.span.to {
    for to in from + 1..=clash.span.to {
      if not own.is_at_desk(to - 1) { break }
      part = Span { from, to }
      proposal = Proposal { change: :cover_phones(colleague, part, relieved), stretch: part }
      if part.length() <= (longest?.length() else 0) { continue }
      if judge(week, clash, proposal, find_clashes(week)) is :offer(_) { longest = part }
    }
  }

  longest
}

fn expect_longest_cover(week: Week) {
  for clash in find_clashes(week) {
    remedy = find_remedies(week, clash).first_where(it => it.need is :phones(_)) else continue
    for (colleague, answer) in remedy.answers {
      offered = if answer is :offer(it) { it.stretch } else { none }
      expect offered == longest_allowed(week, clash, colleague)
    }
  }
}

test "cover is for the longest part that's allowed, and the earliest of those" (seed: u64) {
  set_time_limit(120s)
  expect_longest_cover(crowded_week(seed))
}

test "cover in the sample week is the longest allowed, whoever takes whichever day off" {
  set_time_limit(120s)
  leave = Leave { agent: Agent.all[each(0..7)], day: each(0..5) }
  expect_longest_cover(changed(sample_week(), :toggle_leave(leave)))
}
