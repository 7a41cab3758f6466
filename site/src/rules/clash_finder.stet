// Finds each kind of clash in a week, and is proved against troubles.stet.
import ./clashes { Clash, reports }
import ./diaries { Diary, attended, diary }
import ./double_bookings { find_double_bookings }
import ./slots { Span, whole_week }
import ./team { Agent, is_line_open }
import ./troubles { Trouble, goes_wrong, is_booking_of }
import ./week { Week }
import ./workload { forecast }

// Of the troubles that are asked about, none is missed and none is made up.
spec fn is_exact(clashes: [Clash], week: Week, is_asked: pure fn(Trouble) -> Bool) -> Bool {
  (every clash in clashes { clash.span.from < clash.span.to }) and every trouble: Trouble {
    every slot: Int {
      reports(clashes, trouble, slot) == (is_asked(trouble) and goes_wrong(week, trouble, slot))
    }
  }
}

// All that's wrong with a week, the earliest first.
pub fn find_clashes(week: Week) -> List<Clash> {
  claim is_exact(result, week, _ => true)

  var found = late_tickets(week) + phone_gaps(week) + unbriefed_callbacks(week)
  for at, agent in Agent.all {
    invariant is_exact(found, week, it => match it {
      :double_booked(who, _, _) | :absent(who, _) => Int(who) < at
      else => true
    })

    found += diary_clashes(week, agent)
  }

  found.sorted_by(clash => clash.span.from)
}

fn late_tickets(week: Week) -> List<Clash> {
  claim is_exact(result, week, it => it is :late(_, _))

  // is_exact would allow a second clash that understates a ticket's shortfall, and this doesn't.
  claim every clash in result {
    clash.trouble is :late(id, short) and short > 0 and any progress in forecast(week) {
      progress.id == id
        and progress.deadline == clash.span.to
        and progress.worked.size + short == progress.ticket.effort
    }
  }

  forecast(week).filter(it => it.is_late()).map(it => {
    Clash {
      trouble: :late(it.id, it.left()),
      span: Span { from: it.deadline - 1, to: it.deadline },
    }
  })
}

fn phone_gaps(week: Week) -> List<Clash> {
  claim is_exact(result, week, it => it == :uncovered)

  diaries = Agent.all.map(agent => diary(week, agent))
  gaps = whole_week.parts_where(
    slot => is_line_open(slot) and not diaries.any(it => it.is_on_phones(slot))
  )
  gaps.map(span => Clash { trouble: :uncovered, span })
}

fn diary_clashes(week: Week, agent: Agent) -> List<Clash> {
  claim is_exact(
    result,
    week,
    it => it is :double_booked(who, _, _) | :absent(who, _) and who == agent,
  )

  own = diary(week, agent)
  find_double_bookings(agent, own) + absences(agent, own)
}

// Nobody misses a break, and a missed phone duty is only a clash if it leaves a gap.
fn absences(agent: Agent, own: Diary) -> List<Clash> {
  claim every trouble: Trouble {
    every slot: Int {
      reports(result, trouble, slot)
        == (trouble is :absent(who, purpose)
          and who == agent
          and purpose is :callback(_) | :handover(_)
          and not own.is_working(slot)
          and any promise in own.bookings { is_booking_of(promise, purpose, slot) })
    }
  }

  claim every clash in result { clash.span.from < clash.span.to }

  promises = own.bookings.filter(it => it.purpose is :callback(_) | :handover(_))
  promises.flat_map(it => {
    missed = Clash { trouble: :absent(agent, it.purpose), span: it.span }
    parts_where(missed, slot => not own.is_working(slot))
  })
}

fn parts_where(clash: Clash, holds: pure fn(Int) -> Bool) -> List<Clash> {
  claim every part in result { part.span.from < part.span.to }
  claim every trouble: Trouble {
    every slot: Int {
      reports(result, trouble, slot) == (clash.tells_of(trouble, slot) and holds(slot))
    }
  }

  clash.span.parts_where(holds).map(span => Clash { ..clash, span })
}

fn unbriefed_callbacks(week: Week) -> List<Clash> {
  claim is_exact(result, week, it => it is :unbriefed(_, _))

  var found = List<Clash>()
  for id, block in week.blocks {
    invariant is_exact(found, week, it => it is :unbriefed(_, seen) and not _rest.has(seen))

    handover = attended(week, block.owner, block.handover) else continue
    if handover.at >= block.span.from {
      found.push(Clash { trouble: :unbriefed(handover.to, id), span: block.span })
    }
  }

  found
}
