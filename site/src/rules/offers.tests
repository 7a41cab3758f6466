import ./accepting { is_on_offer }
import ./answers { Offer, Proposal }
import ./changes { Change, changed }
import ./clashes { Trouble, find_clashes }
import ./diaries { diary }
import ./examples {
  already_open, block, busy_friday, crowded_week, hours, moved_to, ticket, week_near_a_change,
  week_of,
}
import ./judging { judge }
import ./meeting_times { meeting_choices }
import ./model
import ./sample { sample_week }
import ./slots { week_end, whole_week }
import ./stretching { pulled }
import ./team { is_line_open }
import ./week { Block, Handover, Leave, Ticket }

// Inês works from 8 to 12, and has 5 hours to do by 20.
fn answer_for_late_ticket(colleague: Agent, from: Int, to: Int, others: List<Ticket>) -> Answer {
  week = week_of(
    [block(:ines, :shift, 8, 12), block(colleague, :shift, from, to)],
    [ticket(:ines, 0, 20, 5)] + others,
  )
  clash =
    find_clashes(week).first_where(it => it.trouble is :late(1, _)) else panic("it should be late")
  ask(week, clash, :job(:ticket(1)), colleague)
}

test "a colleague with the skill is offered, at the start of the shared time" {
  change = Change.hand_over(:ticket(1), Handover { to: :marta, at: 20 })
  expect answer_for_late_ticket(:marta, 10, 18, [])
    == :offer(Offer { change, stretch: hours(10, 12), remains: none })
}

test "a ticket that was open before the board is handed over as early as it can be" {
  week = week_of(
    [block(:ines, :shift, 8, 12), block(:marta, :shift, 10, 18)],
    [ticket(:ines, -30, 20, 5)],
  )
  clash = Clash { trouble: :late(1, 2), span: Span { from: 39, to: 40 } }
  change = Change.hand_over(:ticket(1), Handover { to: :marta, at: 20 })
  expect is_on_offer(week, clash, Offer { change, stretch: hours(10, 12), remains: none })
}

test "a colleague who can't help says why" {
  expect answer_for_late_ticket(:tomas, 10, 18, []) == :lacks_skill(:network)
  expect answer_for_late_ticket(:marta, 12, 18, []) == :no_shared_time
  expect answer_for_late_ticket(:marta, 10, 12, []) == :too_little_time
  expect answer_for_late_ticket(:marta, 10, 18, [ticket(:marta, 0, 22, 7)])
    is :would_cause(Clash { trouble: :late(2, _), .. })
}

test "an offer that only eases the clash says what would be left" {
  // Between them they have 5 hours, of which the handover takes half of one.
  expect answer_for_late_ticket(:marta, 10, 13, []) is :offer(offer) and offer.remains?.size() == 1
}

test "a missed handover is planned again for when it saves the most of its ticket" {
  // Noon is nearest to the clock's start, but a meeting then would use up time for the work.
  missed = Ticket { ..ticket(:ines, 12, 20, 5), handover: Handover { to: :marta, at: 0 } }
  shifts: List<Block> = [
    block(:ines, :shift, 8, 13), block(:marta, :shift, 8, 9), block(:marta, :shift, 12, 16),
  ]
  clash = Clash { trouble: :absent(:ines, :handover(:ticket(1))), span: Span { from: 0, to: 1 } }
  expect ask(week_of(shifts, [missed]), clash, :job(:ticket(1)), :marta) is :offer(offer)
    and offer.change == :hand_over(:ticket(1), Handover { to: :marta, at: 17 })
}

// Inês and Marta both start at 10. Inês leaves at 13, an hour short on a clock that starts at 11.
// Gives each slot in which they could meet, and how many slots short that would leave the ticket.
fn choices_if_marta_stays(until: Int, others: List<Ticket>) -> List<(Int, Int)> {
  martas = Block { owner: :marta, kind: :shift, span: Span { from: 20, to: until } }
  week = week_of([block(:ines, :shift, 10, 13), martas], [ticket(:ines, 11, 20, 3)] + others)
  clash = Clash { trouble: :late(1, 2), span: Span { from: 39, to: 40 } }
  :offer(offer) = ask(week, clash, :job(:ticket(1)), :marta) else panic("she should be offered")
  expect offer.stretch == hours(10, 13)
  meeting_choices(week, clash, offer).map(((at, it)) => (Int(at), it.remains?.size() else 0))
}

test "each meeting time in the stretch has its own outcome" {
  // From 11, the meeting takes half an hour from the work.
  expect choices_if_marta_stays(28, []) == [(20, 0), (21, 0), (22, 1), (23, 1), (24, 1), (25, 1)]
}

test "a meeting time that wouldn't help is left out" {
  expect choices_if_marta_stays(27, []) == [(20, 1), (21, 1)]
}

test "a meeting time that would make another ticket late is left out, even in mid-stretch" {
  expect choices_if_marta_stays(32, [ticket(:marta, 11, 12, 1)])
    == [(20, 0), (21, 0), (24, 0), (25, 0)]
}

test "phone cover isn't offered if it would split the gap in two" {
  week = week_of([block(:ines, :shift, 8, 12), block(:noor, :shift, 13, 21)], [])
  gap = find_clashes(week)[0]
  expect ask(week, gap, :phones(gap.span), :ines) == :would_split
  expect ask(week, gap, :phones(gap.span), :leo) == :not_free
  expect ask(week, gap, :phones(gap.span), :noor) is :offer(offer)
    and offer.remains?.span == hours(5, 13)
}

// Inês has the phones from 9 to 15, and these bookings too. Marta can cover from 11 to 12.
fn answer_for_double_booking(bookings: List<Block>, selected: Span) -> Answer {
  usual: List<Block> = [
    block(:ines, :shift, 8, 18), block(:ines, :phones, 9, 15), block(:marta, :shift, 11, 12),
  ]
  week = week_of(usual + bookings, [])
  clash = find_clashes(week).first_where(it => it.span == selected) else panic("it should clash")
  ask(week, clash, :phones(selected), :marta)
}

test "phone cover isn't offered if it would split one clash while it settles another" {
  bookings: List<Block> = [
    block(:ines, :callback(:maple, :network), 10, 14),
    block(:ines, :rest, 11, 12),
  ]
  expect answer_for_double_booking(bookings, hours(10, 14)) == :would_split
}

test "what cover leaves of a clash is told whole, and not as a shorter clash inside it" {
  breaks: List<Block> = [block(:ines, :rest, 12, 13), block(:ines, :rest, 11, 15)]
  expect answer_for_double_booking(breaks, hours(11, 15)) is :offer(offer)
    and offer.remains?.span == hours(12, 15)
}

test "relieving Inês doesn't take Tomás off the phones" {
  second_line = block(:tomas, :phones, 9, 15)
  week = week_of(
    [
      block(:ines, :shift, 8, 16), block(:ines, :phones, 9, 15), block(:ines, :rest, 11, 12),
      block(:tomas, :shift, 8, 16), second_line, block(:marta, :shift, 8, 16),
    ],
    [],
  )
  clash = Clash { trouble: :double_booked(:ines, :phones, :rest), span: hours(11, 12) }
  expect ask(week, clash, :phones(clash.span), :marta) is :offer(offer)
    and changed(week, offer.change).blocks.values().has(second_line)
}

fn needs_of(trouble: Trouble) -> List<Need> { needs(Clash { trouble, span: hours(9, 10) }) }

test "anything in a clash may change hands, apart from a break" {
  (phones, call, work) = (Need.phones(hours(9, 10)), Need.job(:block(1)), Need.job(:ticket(1)))
  expect needs_of(:late(1, 2)) == [work]
  expect needs_of(:uncovered) == [phones]
  expect needs_of(:unbriefed(:ines, 1)) == [call]
  expect needs_of(:absent(:ines, :handover(:ticket(1)))) == [work]
  expect needs_of(:double_booked(:ines, :phones, :callback(1))) == [phones, call]
  expect needs_of(:double_booked(:ines, :phones, :phones)) == [phones]
  expect needs_of(:double_booked(:ines, :rest, :rest)) == []
}

test "everybody is asked to cover a gap, and everybody else to relieve someone" {
  gap = Clash { trouble: :uncovered, span: hours(9, 10) }
  booked = Clash { ..gap, trouble: :double_booked(:ines, :phones, :rest) }
  expect colleagues(Week {}, gap, :phones(gap.span)) == Agent.all
  expect colleagues(Week {}, booked, :phones(gap.span))
    == [:asha, :ravi, :tomas, :marta, :noor, :leo]
}

test "of two ways to help, the one that leaves less is offered" {
  week = week_of([block(:ines, :shift, 5, 6), block(:ines, :shift, 15, 19)], [])
  gap = find_clashes(week)[0]
  expect ask(week, gap, :phones(gap.span), :ines) is :offer(offer)
    and offer.stretch == hours(15, 19)
}

test "shared time is early enough if it ends on the deadline, but not if it starts then" {
  for (from, expected) in [(11, Answer.too_little_time), (12, Answer.no_shared_time)] {
    week = week_of(
      [block(:ines, :shift, 8, 16), block(:marta, :shift, from, 16)],
      [ticket(:ines, 0, 12, 5)],
    )
    clash = Clash { trouble: :late(1, 2), span: Span { from: 23, to: 24 } }
    expect find_clashes(week).has(clash) and ask(week, clash, :job(:ticket(1)), :marta) == expected
  }
}

// Judges a week by the model, without the diaries, the forecast or the list of clashes.
fn harms(week: Week) -> List<Text> {
  var found = List<Text>(), busy = Set<(Agent, Int)>(), answered = Set<Int>()
  for duty in model.duties(week) {
    agent = duty.agent
    for slot in duty.from..duty.to {
      if model.is_in(week, agent, slot) {
        if busy.has((agent, slot)) { found.push("{agent.name} is in two places at {slot}") }
        busy.add((agent, slot))
        if duty.purpose == :phones { answered.add(slot) }
      } else if duty.purpose is :callback(_) | :handover(_) {
        found.push("{agent.name} isn't there at {slot}")
      }
    }

    if duty.purpose is :handover(:block(id)) and duty.to > week.blocks[id].span.from {
      found.push("{agent.name} meets too late for callback {id}")
    }
  }

  for slot in 0..week_end {
    if is_line_open(slot) and not answered.has(slot) { found.push("no answer at {slot}") }
  }

  for it in model.late_tickets(week) {
    :late(id, short) = it.trouble else panic("it should be late")
    for missing in 0..short { found.push("{id} lacks half hour {missing}") }
  }

  found
}

test "whoever takes whichever day off, no offer does any harm" {
  set_time_limit(120s)
  week =
    changed(sample_week(), :toggle_leave(Leave { agent: Agent.all[each(0..7)], day: each(0..5) }))
  before = harms(week)
  var offers = 0
  for clash in find_clashes(week) {
    for need in needs(clash) {
      for colleague in colleagues(week, clash, need) {
        :offer(offer) = ask(week, clash, need, colleague) else continue
        offers += 1
        after = harms(changed(week, offer.change))
        expect after.filter(harm => not before.has(harm)) == []
        expect after.size < before.size
      }
    }
  }

  expect offers > 0
}

test "no offer does any harm in a crowded week" (seed: u64) {
  set_time_limit(120s)
  expect_harmless_offers(crowded_week(seed))
}

test "no offer does any harm to a ticket that's due in a later week" (seed: u64) {
  set_time_limit(120s)
  expect_harmless_offers(busy_friday(seed))
}

test "no offer does any harm to a ticket that was open before the board" (seed: u64) {
  set_time_limit(120s)
  expect_harmless_offers(already_open(seed))
}

test "no offer does any harm in a week when the clocks change" (seed: u64) {
  set_time_limit(120s)
  expect_harmless_offers(moved_to(busy_friday(seed), week_near_a_change(seed)))
}

fn expect_harmless_offers(week: Week) {
  before = harms(week)
  for clash in find_clashes(week) {
    for (_, offer) in find_remedies(week, clash).flat_map(it => it.offers()) {
      after = harms(changed(week, offer.change))
      expect after.filter(harm => not before.has(harm)) == []
      expect after.size < before.size
    }
  }
}

test "no handover does any harm at any time that Meet at lists" (seed: u64) {
  set_time_limit(120s)
  week = [crowded_week(seed), busy_friday(seed), already_open(seed)][Int(seed % 3)]
  before = harms(week)
  for clash in find_clashes(week) {
    for (_, offer) in find_remedies(week, clash).flat_map(it => it.offers()) {
      choices = meeting_choices(week, clash, offer)
      expect choices.any(it => it.1 == offer) == (offer.change is :hand_over(_, some(_)))
      for (_, choice) in choices {
        after = harms(changed(week, choice.change))
        expect after.filter(harm => not before.has(harm)) == []
        expect after.size < before.size
      }
    }
  }
}

// Puts every part of the colleague's free time to the check on offers, one at a time.
fn longest_allowed(week: Week, clash: Clash, colleague: Agent) -> Span? {
  own = diary(week, colleague)
  relieved: List<Agent> = if clash.trouble is :double_booked(who, _, _) { [who] } else { Agent.all }
  var longest: Span? = none
  for from in clash.span.from..clash.span.to {
    for to in from + 1..=clash.span.to {
      if not own.is_at_desk(to - 1) { break }
      part = Span { from, to }
      proposal = Proposal { change: :cover_phones(colleague, part, relieved), stretch: part }
      if part.length() <= (longest?.length() else 0) { continue }
      if judge(week, clash, proposal, find_clashes(week)) is :offer(_) { longest = part }
    }
  }

  longest
}

fn expect_longest_cover(week: Week) {
  for clash in find_clashes(week) {
    need = Need.phones(clash.span)
    if not needs(clash).has(need) { continue }
    for colleague in colleagues(week, clash, need) {
      offered = if ask(week, clash, need, colleague) is :offer(it) { it.stretch } else { none }
      expect offered == longest_allowed(week, clash, colleague)
    }
  }
}

test "cover is for the longest part that's allowed, and the earliest of those" (seed: u64) {
  set_time_limit(120s)
  expect_longest_cover(crowded_week(seed))
}

test "cover in the sample week is the longest allowed, whoever takes whichever day off" {
  set_time_limit(120s)
  leave = Leave { agent: Agent.all[each(0..7)], day: each(0..5) }
  expect_longest_cover(changed(sample_week(), :toggle_leave(leave)))
}

// Who would really do what, in each half hour.
fn work_done(week: Week) -> List<(Agent, Purpose, Int)> {
  var found = List<(Agent, Purpose, Int)>()
  for duty in model.duties(week) {
    for slot in duty.from..duty.to {
      if model.is_in(week, duty.agent, slot) { found.push((duty.agent, duty.purpose, slot)) }
    }
  }

  found
}

test "an offer takes away no booking but the one that it's for" (seed: u64) {
  set_time_limit(120s)
  week = crowded_week(seed)
  for clash in find_clashes(week) {
    for remedy in find_remedies(week, clash) {
      for (_, offer) in remedy.offers() {
        after = work_done(changed(week, offer.change))
        for (agent, purpose, slot) in work_done(week).filter(it => not after.has(it)) {
          expect match purpose {
            :phones => remedy.need is :phones(_)
              and clash.span.has(slot)
              and clash.trouble is :double_booked(who, _, _)
              and who == agent
            :rest => false
            :callback(id) => remedy.need == :job(:block(id))
            :handover(job) => remedy.need == :job(job)
          }
        }
      }
    }
  }
}

type Step = toggle(Leave) | slide(block: u8, distance: i8) | accept(clash: u8, offer: u8)

test "offers stay harmless as leave, drags and earlier offers pile up" (steps: [Step; 12]) {
  set_time_limit(120s)
  var week = sample_week()
  for step in steps {
    match step {
      :toggle(leave) => week = changed(week, :toggle_leave(leave))
      :slide(index, distance) => {
        id = week.blocks.keys()[Int(index) % week.blocks.size]
        span = pulled(week.blocks[id].span, :whole, distance, whole_week)
        week = changed(week, :place_block(id, span))
      }
      :accept(which_clash, which_offer) => {
        clashes = find_clashes(week)
        if clashes.is_empty() { continue }
        clash = clashes[Int(which_clash) % clashes.size]
        offers = find_remedies(week, clash).flat_map(it => it.offers())
        if offers.is_empty() { continue }
        before = harms(week)
        week = changed(week, offers[Int(which_offer) % offers.size].1.change)
        expect harms(week).filter(harm => not before.has(harm)) == []
      }
    }
  }
}
