import ./diaries {
  Booking, Diary, Purpose, answers_phones, attended, diary, has_no_repeats, is_at_work, is_booked,
  is_missed,
}
import ./slots { Span, week_end, whole_week }
import ./team { Agent, is_line_open }
import ./week { Week }
import ./workload { forecast }

pub type Trouble =
  // The clock runs out with `short` slots of work left to do.
  | late(ticket_id: Int, short: Int)
  | double_booked(agent: Agent, first: Purpose, second: Purpose)
  // This much of a callback or a handover falls outside the agent's working time.
  | absent(agent: Agent, purpose: Purpose)
  // A callback has been moved to before its own handover, and that isn't missed.
  | unbriefed(agent: Agent, block_id: Int)
  | uncovered

// Whether a week really has this trouble in this half hour. The list of clashes and the offers are
// both judged by this. A ticket that's three slots short also counts as two short, and as one.
pub spec fn goes_wrong(week: Week, trouble: Trouble, slot: Int) -> Bool {
  opaque

  match trouble {
    // A ticket whose last half hour was before the board is overdue, which isn't a clash.
    :late(id, short) => slot >= 0 and any progress in forecast(week) {
      missing = progress.ticket.effort - progress.worked.size
      progress.id == id and slot == progress.deadline - 1 and max(short, 1) <= missing
    }
    :double_booked(agent, first, second) => is_at_work(week, agent, slot) and any one: Booking {
      is_booked(week, agent, one) and is_booking_of(one, first, slot) and any other: Booking {
        other != one and is_booked(week, agent, other) and is_booking_of(other, second, slot)
      }
    }
    :absent(agent, purpose) => purpose is :callback(_) | :handover(_)
      and not is_at_work(week, agent, slot)
      and any promise: Booking {
        is_booked(week, agent, promise) and is_booking_of(promise, purpose, slot)
      }
    :unbriefed(agent, id) => week.blocks.get(id) is some(block)
      and block.span.has(slot)
      and block.handover is some(handover)
      and not is_missed(week, block.owner, handover)
      and handover.to == agent
      and handover.at + 1 > block.span.from
    :uncovered => 0 <= slot < week_end
      and is_line_open(slot)
      and every agent: Agent { not answers_phones(week, agent, slot) }
  }
}

pub spec fn is_no_worse(after: Week, before: Week) -> Bool {
  opaque

  every trouble: Trouble {
    every slot: Int {
      if goes_wrong(after, trouble, slot) { goes_wrong(before, trouble, slot) }
    }
  }
}

// What that means to a customer: no ticket is left with more undone, however long from now it's
// due.
pub proof fn puts_no_ticket_behind(after: Week, before: Week) {
  require is_no_worse(after, before)
  claim every now in forecast(after) {
    if now.left() > 0 and now.deadline > 0 {
      any was in forecast(before) { was.id == now.id and now.left() <= was.left() }
    }
  }

  prove every now in forecast(after) {
    if now.left() > 0 and now.deadline > 0 {
      goes_wrong(after, :late(now.id, now.left()), now.deadline - 1)
    }
  }
}

spec fn is_booking_of(booking: Booking, purpose: Purpose, slot: Int) -> Bool {
  booking.purpose == purpose and booking.span.has(slot)
}

// A late ticket's span is the last half hour on its clock.
pub data Clash { trouble: Trouble, span: Span }

pub spec fn Clash.tells_of(self, trouble: Trouble, slot: Int) -> Bool {
  @span.has(slot) and match @trouble {
    :late(id, short) =>
      trouble is :late(told_id, told_short) and told_id == id and told_short <= short
    :double_booked(agent, first, second) => {
      trouble == :double_booked(agent, first, second)
        or trouble == :double_booked(agent, second, first)
    }
    else => trouble == @trouble
  }
}

pub spec fn reports(clashes: [Clash], trouble: Trouble, slot: Int) -> Bool {
  any clash in clashes { clash.tells_of(trouble, slot) }
}

// How many slots of work or of cover are missing.
pub fn Clash.size(self) -> Int {
  if @trouble is :late(_, short) { short } else { @span.length() }
}

// Whether this is the other clash, or what's left of it. One that has grown or moved isn't.
pub fn Clash.is_part_of(self, other: Clash) -> Bool {
  claim if @span.from < @span.to {
    result == every trouble: Trouble {
      every slot: Int {
        if @tells_of(trouble, slot) { other.tells_of(trouble, slot) }
      }
    }
  }

  prove if @span.from < @span.to {
    @tells_of(@trouble, @span.from) and @tells_of(@trouble, @span.to - 1)
  }

  other.span.covers(@span) and match (@trouble, other.trouble) {
    (:late(id, short), :late(other_id, other_short)) => id == other_id and short <= other_short
    (:double_booked(agent, first, second), trouble) => {
      trouble == @trouble or trouble == :double_booked(agent, second, first)
    }
    else => @trouble == other.trouble
  }
}

// Whether the two share a half hour of the same trouble, as a clash does with what it has shrunk,
// grown or slid into.
pub fn Clash.overlaps(self, other: Clash) -> Bool {
  claim result == any trouble: Trouble {
    any slot: Int { @tells_of(trouble, slot) and other.tells_of(trouble, slot) }
  }

  span = @span.overlap(other.span) else return false
  (mine, theirs) = (Clash { ..self, span }, Clash { ..other, span })
  prove @tells_of(@trouble, span.from) and other.tells_of(other.trouble, span.from)
  mine.is_part_of(theirs) or theirs.is_part_of(mine)
}

pub fn Clash.is_new(self, earlier: [Clash]) -> Bool { not earlier.any(other => @is_part_of(other)) }

// A clash is settled once none of what it told of is so.
pub fn Clash.is_settled(self, later: [Clash]) -> Bool {
  claim result == every trouble: Trouble {
    every slot: Int {
      not (@tells_of(trouble, slot) and reports(later, trouble, slot))
    }
  }

  not later.any(other => @overlaps(other))
}

// Of the troubles that are asked about, none is missed and none is made up.
spec fn is_exact(clashes: [Clash], week: Week, is_asked: pure fn(Trouble) -> Bool) -> Bool {
  (every clash in clashes { clash.span.from < clash.span.to }) and every trouble: Trouble {
    every slot: Int {
      reports(clashes, trouble, slot) == (is_asked(trouble) and goes_wrong(week, trouble, slot))
    }
  }
}

// No clash is listed twice, and none starts or stops while its trouble goes on.
spec fn lists_each_whole(clashes: [Clash]) -> Bool {
  clashes.all(it => is_whole(it, clashes)) and every j in 0..clashes.size {
    every i in 0..j { not clashes[i].overlaps(clashes[j]) }
  }
}

spec fn is_whole(clash: Clash, clashes: [Clash]) -> Bool {
  every slot: Int {
    if slot + 1 == clash.span.from or slot == clash.span.to {
      not reports(clashes, clash.trouble, slot)
    }
  }
}

// All that's wrong with a week, the earliest first.
pub fn find_clashes(week: Week) -> List<Clash> {
  claim is_exact(result, week, _ => true)

  var found = late_tickets(week) + phone_gaps(week) + unbriefed_callbacks(week)
  for at, agent in Agent.all {
    invariant is_exact(found, week, it => match it {
      :double_booked(who, _, _) | :absent(who, _) => Int(who) < at
      else => true
    })

    found += diary_clashes(week, agent)
  }

  found.sorted_by(clash => clash.span.from)
}

fn late_tickets(week: Week) -> List<Clash> {
  claim is_exact(result, week, it => it is :late(_, _))

  // is_exact would allow a second clash that understates a ticket's shortfall, and this doesn't.
  claim every clash in result {
    clash.trouble is :late(id, short) and short > 0 and any progress in forecast(week) {
      progress.id == id
        and progress.deadline == clash.span.to
        and progress.worked.size + short == progress.ticket.effort
    }
  }

  forecast(week).filter(it => it.is_late()).map(it => {
    Clash {
      trouble: :late(it.id, it.left()),
      span: Span { from: it.deadline - 1, to: it.deadline },
    }
  })
}

fn phone_gaps(week: Week) -> List<Clash> {
  claim is_exact(result, week, it => it == :uncovered)

  diaries = Agent.all.map(agent => diary(week, agent))
  gaps = whole_week.parts_where(
    slot => is_line_open(slot) and not diaries.any(it => it.is_on_phones(slot))
  )
  gaps.map(span => Clash { trouble: :uncovered, span })
}

fn diary_clashes(week: Week, agent: Agent) -> List<Clash> {
  claim is_exact(
    result,
    week,
    it => it is :double_booked(who, _, _) | :absent(who, _) and who == agent,
  )

  own = diary(week, agent)
  double_bookings(agent, own) + absences(agent, own)
}

// The booking at `later` and one of the first `earlier` bookings make this trouble.
spec fn collides(
  agent: Agent,
  own: Diary,
  later: Int,
  earlier: Int,
  trouble: Trouble,
  slot: Int,
) -> Bool {
  require 0 <= earlier <= later < own.bookings.size

  second = own.bookings[later]
  own.is_working(slot) and second.span.has(slot) and any i in 0..earlier {
    first = own.bookings[i]
    Clash {
      trouble: :double_booked(agent, first.purpose, second.purpose),
      span: first.span,
    }.tells_of(trouble, slot)
  }
}

// Bookings that overlap while the agent is away aren't counted, since neither of them happens.
fn double_bookings(agent: Agent, own: Diary) -> List<Clash> {
  claim lists_each_whole(result)
  claim every clash in result { clash.span.from < clash.span.to }
  claim every trouble: Trouble {
    every slot: Int {
      reports(result, trouble, slot)
        == any k in 0..own.bookings.size { collides(agent, own, k, k, trouble, slot) }
    }
  }

  var found = List<Clash>()
  for j, second in own.bookings {
    // Each booking so far has been compared with all those before it.
    invariant every trouble: Trouble {
      every slot: Int {
        reports(found, trouble, slot) == any k in 0..j { collides(agent, own, k, k, trouble, slot) }
      }
    }

    spec so_far = found
    for i, first in own.bookings[..j] {
      invariant every trouble: Trouble {
        every slot: Int {
          reports(found, trouble, slot)
            == (reports(so_far, trouble, slot) or collides(agent, own, j, i, trouble, slot))
        }
      }

      span = first.span.overlap(second.span) else continue
      both = Clash { trouble: :double_booked(agent, first.purpose, second.purpose), span }
      found += both.parts_where(slot => own.is_working(slot))
    }
  }

  joined(found)
}

// Makes one clash of the pieces of a double booking that touch or overlap. They come from separate
// phone duties or breaks, which count as one thing.
fn joined(pieces: [Clash]) -> List<Clash> {
  proved require every it in pieces {
    it.span.from < it.span.to and it.trouble is :double_booked(_, _, _)
  }

  claim lists_each_whole(result)
  claim every clash in result { clash.span.from < clash.span.to }
  claim every trouble: Trouble {
    every slot: Int {
      reports(result, trouble, slot) == reports(pieces, trouble, slot)
    }
  }

  var found = List<Clash>()
  for at, piece in pieces {
    invariant every it in found { is_stretch_of(pieces, it) }
    invariant every j in 0..found.size {
      every i in 0..j { not found[i].overlaps(found[j]) }
    }

    invariant every seen in pieces[..at] { not seen.is_new(found) }

    if not piece.is_new(found) { continue }
    whole = widened(piece, pieces)
    prove every it in found { not it.overlaps(whole) } by { is_one_stretch(pieces, it, whole) }
    found.push(whole)
  }

  found
}

// The pieces tell of this double booking all through its span, and not just before or after it.
spec fn is_stretch_of(pieces: [Clash], clash: Clash) -> Bool {
  clash.trouble is :double_booked(_, _, _)
    and clash.span.from < clash.span.to
    and is_whole(clash, pieces)
    and every slot in clash.span.from..clash.span.to { reports(pieces, clash.trouble, slot) }
}

proof fn is_one_stretch(pieces: [Clash], first: Clash, second: Clash) {
  require is_stretch_of(pieces, first) and is_stretch_of(pieces, second)
  claim if first.overlaps(second) { second.is_part_of(first) }

  // If either reached past the other, the other's trouble would go on beyond its end.
  if first.overlaps(second) and second.span.from < first.span.from {
    prove reports(pieces, second.trouble, first.span.from - 1)
  }

  if first.overlaps(second) and first.span.to < second.span.to {
    prove reports(pieces, second.trouble, first.span.to)
  }
}

fn widened(piece: Clash, pieces: [Clash]) -> Clash {
  proved require pieces.has(piece) and piece.trouble is :double_booked(_, _, _)
  proved require piece.span.from < piece.span.to
  claim piece.is_part_of(result) and is_stretch_of(pieces, result)

  var from = piece.span.from, to = piece.span.to
  while goes_on(pieces, piece.trouble, from - 1) {
    invariant every slot in from..to { reports(pieces, piece.trouble, slot) }

    from -= 1
  }

  while goes_on(pieces, piece.trouble, to) { to += 1 }

  Clash { ..piece, span: Span { from, to } }
}

fn goes_on(clashes: [Clash], trouble: Trouble, slot: Int) -> Bool {
  claim result == reports(clashes, trouble, slot)

  not Clash { trouble, span: Span { from: slot, to: slot + 1 } }.is_new(clashes)
}

fn Clash.parts_where(self, holds: pure fn(Int) -> Bool) -> List<Clash> {
  claim every part in result { part.span.from < part.span.to }
  claim every trouble: Trouble {
    every slot: Int {
      reports(result, trouble, slot) == (@tells_of(trouble, slot) and holds(slot))
    }
  }

  @span.parts_where(holds).map(span => Clash { ..self, span })
}

// Nobody misses a break, and a missed phone duty is only a clash if it leaves a gap.
fn absences(agent: Agent, own: Diary) -> List<Clash> {
  claim every trouble: Trouble {
    every slot: Int {
      reports(result, trouble, slot)
        == (trouble is :absent(who, purpose)
          and who == agent
          and purpose is :callback(_) | :handover(_)
          and not own.is_working(slot)
          and any promise in own.bookings { is_booking_of(promise, purpose, slot) })
    }
  }

  claim every clash in result { clash.span.from < clash.span.to }

  promises = own.bookings.filter(it => it.purpose is :callback(_) | :handover(_))
  promises.flat_map(it => {
    Clash { trouble: :absent(agent, it.purpose), span: it.span }.parts_where(
      slot => not own.is_working(slot)
    )
  })
}

fn unbriefed_callbacks(week: Week) -> List<Clash> {
  claim is_exact(result, week, it => it is :unbriefed(_, _))

  var found = List<Clash>()
  for id, block in week.blocks {
    invariant is_exact(found, week, it => it is :unbriefed(_, seen) and not _rest.has(seen))

    handover = attended(week, block.owner, block.handover) else continue
    if handover.at >= block.span.from {
      found.push(Clash { trouble: :unbriefed(handover.to, id), span: block.span })
    }
  }

  found
}
