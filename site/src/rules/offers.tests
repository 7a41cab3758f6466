import ./answers { Offer }
import ./changes { changed }
import ./clash_finder { find_clashes }
import ./examples { already_open, busy_friday, crowded_week, hours, moved_to, week_near_a_change }
import ./meeting_times { meeting_choices }
import ./model
import ./sample { sample_week }
import ./slots { week_end, whole_week }
import ./stretching { pulled }
import ./team { is_line_open }
import ./troubles { Trouble }
import ./week { Leave }

fn needs_of(trouble: Trouble) -> List<Need> { needs(Clash { trouble, span: hours(9, 10) }) }

test "anything in a clash may change hands, apart from a break" {
  (phones, call, work) = (Need.phones(hours(9, 10)), Need.job(:block(1)), Need.job(:ticket(1)))
  expect needs_of(:late(1, 2)) == [work]
  expect needs_of(:uncovered) == [phones]
  expect needs_of(:unbriefed(:ines, 1)) == [call]
  expect needs_of(:absent(:ines, :handover(:ticket(1)))) == [work]
  expect needs_of(:double_booked(:ines, :phones, :callback(1))) == [phones, call]
  expect needs_of(:double_booked(:ines, :phones, :phones)) == [phones]
  expect needs_of(:double_booked(:ines, :rest, :rest)) == []
}

test "everybody is asked to cover a gap, and everybody else to relieve someone" {
  gap = Clash { trouble: :uncovered, span: hours(9, 10) }
  booked = Clash { ..gap, trouble: :double_booked(:ines, :phones, :rest) }
  expect colleagues(Week {}, gap, :phones(gap.span)) == Agent.all
  expect colleagues(Week {}, booked, :phones(gap.span))
    == [:asha, :ravi, :tomas, :marta, :noor, :leo]
}

// Judges a week by the model, without the diaries, the forecast or the list of clashes.
fn harms(week: Week) -> List<Text> {
  var found = List<Text>(), busy = Set<(Agent, Int)>(), answered = Set<Int>()
  for duty in model.duties(week) {
    agent = duty.agent
    for slot in duty.from..duty.to {
      if model.is_in(week, agent, slot) {
        if busy.has((agent, slot)) { found.push("{agent.name} is in two places at {slot}") }
        busy.add((agent, slot))
        if duty.purpose == :phones { answered.add(slot) }
      } else if duty.purpose is :callback(_) | :handover(_) {
        found.push("{agent.name} isn't there at {slot}")
      }
    }

    if duty.purpose is :handover(:block(id)) and duty.to > week.blocks[id].span.from {
      found.push("{agent.name} meets too late for callback {id}")
    }
  }

  for slot in 0..week_end {
    if is_line_open(slot) and not answered.has(slot) { found.push("no answer at {slot}") }
  }

  for it in model.late_tickets(week) {
    :late(id, short) = it.trouble else panic("it should be late")
    for missing in 0..short { found.push("{id} lacks half hour {missing}") }
  }

  found
}

// After the offer there's no new harm, and less than `before`, which is the week's own harms.
fn expect_only_help(week: Week, offer: Offer, before: [Text]) {
  after = harms(changed(week, offer.change))
  expect after.filter(harm => not before.has(harm)) == []
  expect after.size < before.size
}

fn offers_for(week: Week, clash: Clash) -> List<Offer> {
  find_remedies(week, clash).flat_map(remedy => remedy.offers()).map(it => it.1)
}

fn expect_harmless_offers(week: Week) {
  before = harms(week)
  for clash in find_clashes(week) {
    for offer in offers_for(week, clash) { expect_only_help(week, offer, before) }
  }
}

test "whoever takes whichever day off, no offer does any harm" {
  set_time_limit(120s)
  leave = Leave { agent: Agent.all[each(0..7)], day: each(0..5) }
  week = changed(sample_week(), :toggle_leave(leave))
  expect find_clashes(week).any(clash => not offers_for(week, clash).is_empty())
  expect_harmless_offers(week)
}

test "no offer does any harm in a crowded week" (seed: u64) {
  set_time_limit(120s)
  expect_harmless_offers(crowded_week(seed))
}

test "no offer does any harm to a ticket that's due in a later week" (seed: u64) {
  set_time_limit(120s)
  expect_harmless_offers(busy_friday(seed))
}

test "no offer does any harm to a ticket that was open before the board" (seed: u64) {
  set_time_limit(120s)
  expect_harmless_offers(already_open(seed))
}

test "no offer does any harm in a week when the clocks change" (seed: u64) {
  set_time_limit(120s)
  expect_harmless_offers(moved_to(busy_friday(seed), week_near_a_change(seed)))
}

test "no handover does any harm at any time that Meet at lists" (seed: u64) {
  set_time_limit(120s)
  week = [crowded_week(seed), busy_friday(seed), already_open(seed)][Int(seed % 3)]
  before = harms(week)
  for clash in find_clashes(week) {
    for offer in offers_for(week, clash) {
      choices = meeting_choices(week, clash, offer)
      expect choices.any(it => it.1 == offer) == (offer.change is :hand_over(_, some(_)))
      for (_, choice) in choices { expect_only_help(week, choice, before) }
    }
  }
}

// Who would really do what, in each half hour.
fn work_done(week: Week) -> List<(Agent, Purpose, Int)> {
  var found = List<(Agent, Purpose, Int)>()
  for duty in model.duties(week) {
    for slot in duty.from..duty.to {
      if model.is_in(week, duty.agent, slot) { found.push((duty.agent, duty.purpose, slot)) }
    }
  }

  found
}

test "an offer takes away no booking but the one that it's for" (seed: u64) {
  set_time_limit(120s)
  week = crowded_week(seed)
  for clash in find_clashes(week) {
    for remedy in find_remedies(week, clash) {
      for (_, offer) in remedy.offers() {
        after = work_done(changed(week, offer.change))
        for (agent, purpose, slot) in work_done(week).filter(it => not after.has(it)) {
          expect match purpose {
            :phones => remedy.need is :phones(_)
              and clash.span.has(slot)
              and clash.trouble is :double_booked(who, _, _)
              and who == agent
            :rest => false
            :callback(id) => remedy.need == :job(:block(id))
            :handover(job) => remedy.need == :job(job)
          }
        }
      }
    }
  }
}

type Step = toggle(Leave) | slide(block: u8, distance: i8) | accept(clash: u8, offer: u8)

test "offers stay harmless as leave, drags and earlier offers pile up" (steps: [Step; 12]) {
  set_time_limit(120s)
  var week = sample_week()
  for step in steps {
    match step {
      :toggle(leave) => week = changed(week, :toggle_leave(leave))
      :slide(index, distance) => {
        id = week.blocks.keys()[Int(index) % week.blocks.size]
        span = pulled(week.blocks[id].span, :whole, distance, whole_week)
        week = changed(week, :place_block(id, span))
      }
      :accept(which_clash, which_offer) => {
        clashes = find_clashes(week)
        if clashes.is_empty() { continue }
        clash = clashes[Int(which_clash) % clashes.size]
        offers = offers_for(week, clash)
        if offers.is_empty() { continue }
        before = harms(week)
        week = changed(week, offers[Int(which_offer) % offers.size].change)
        expect harms(week).filter(harm => not before.has(harm)) == []
      }
    }
  }
}
