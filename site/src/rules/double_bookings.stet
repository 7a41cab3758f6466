// Finds where one agent is booked for two things at once.
import ./clashes { Clash, reports }
import ./diaries { Booking, Diary, Purpose, has_no_repeats }
import ./team { Agent }
import ./troubles { Trouble, is_booking_of }

// The agent is at work in this slot, and two of their bookings make this trouble. Bookings that
// overlap while the agent is away don't count, since neither of them happens.
spec fn collides(agent: Agent, own: Diary, trouble: Trouble, slot: Int) -> Bool {
  trouble is :double_booked(who, first, second)
    and who == agent
    and own.is_working(slot)
    and any one in own.bookings {
      is_booking_of(one, first, slot)
        and any other in own.bookings { other != one and is_booking_of(other, second, slot) }
    }
}

// No clash is listed twice, and none starts or stops while its trouble goes on.
spec fn lists_each_whole(clashes: [Clash]) -> Bool {
  clashes.all(it => is_whole(it, clashes)) and are_apart(clashes)
}

spec fn are_apart(clashes: [Clash]) -> Bool {
  every j in 0..clashes.size {
    every i in 0..j { not clashes[i].overlaps(clashes[j]) }
  }
}

spec fn is_whole(clash: Clash, clashes: [Clash]) -> Bool {
  every slot: Int {
    if slot + 1 == clash.span.from or slot == clash.span.to {
      not reports(clashes, clash.trouble, slot)
    }
  }
}

// All of an agent's phone duty is one thing, and so are all their breaks. So a clash may go on past
// the first two bookings that show it, and later ones may only show it again.
pub fn find_double_bookings(agent: Agent, own: Diary) -> List<Clash> {
  proved require has_no_repeats(own.bookings)
  claim lists_each_whole(result)
  claim every clash in result { clash.span.from < clash.span.to }
  claim every trouble: Trouble {
    every slot: Int {
      reports(result, trouble, slot) == collides(agent, own, trouble, slot)
    }
  }

  var found = List<Clash>()
  for j, second in own.bookings {
    for first in own.bookings[..j] {
      // Each booking before `second` has been compared with all those before it.
      invariant every b in 0..j {
        every a in 0..b {
          has_pair(found, agent, own, own.bookings[a], own.bookings[b])
        }
      }

      if first.span.meets(second.span) { add_pair(edit found, agent, own, first, second) }
    }
  }

  found
}

// Adds each clash that these two bookings have a part in, unless it's been found already.
fn add_pair(edit found: List<Clash>, agent: Agent, own: Diary, first: Booking, second: Booking) {
  proved require own.bookings.has(first) and own.bookings.has(second) and first != second
  proved require are_apart(found) and every it in found { is_stretch(agent, own, it) }
  claim are_apart(found) and every it in found { is_stretch(agent, own, it) }
  claim every it in old found { found.has(it) }
  claim has_pair(found, agent, own, first, second)

  shared = first.span.overlap(second.span) else return
  trouble = Trouble.double_booked(agent, first.purpose, second.purpose)
  parts = shared.parts_where(slot => own.is_working(slot))
  for at, span in parts {
    invariant are_apart(found) and every it in found { is_stretch(agent, own, it) }
    invariant every seen in parts[..at] { not Clash { trouble, span: seen }.is_new(found) }

    if not Clash { trouble, span }.is_new(found) { continue }
    whole = Clash {
      trouble,
      span: span.widened(slot => has_both(own, first.purpose, second.purpose, slot)),
    }

    prove is_stretch(agent, own, whole)
    prove every it in found { not it.overlaps(whole) } by { is_one_stretch(agent, own, it, whole) }
    found.push(whole)
  }
}

fn has_both(own: Diary, first: Purpose, second: Purpose, slot: Int) -> Bool {
  claim every agent: Agent {
    result == collides(agent, own, :double_booked(agent, first, second), slot)
  }

  own.is_working(slot) and own.bookings.any(one => {
    one.purpose == first
      and one.span.has(slot)
      and own.bookings.any(
        other => other.purpose == second and other.span.has(slot) and other != one
      )
  })
}

// The clashes tell of every working slot that these two bookings share.
spec fn has_pair(
  clashes: [Clash],
  agent: Agent,
  own: Diary,
  first: Booking,
  second: Booking,
) -> Bool {
  every slot: Int {
    if own.is_working(slot) and first.span.has(slot) and second.span.has(slot) {
      reports(clashes, :double_booked(agent, first.purpose, second.purpose), slot)
    }
  }
}

// The clash's trouble is there all through its span, and not just before or after it.
spec fn is_stretch(agent: Agent, own: Diary, clash: Clash) -> Bool {
  clash.span.from < clash.span.to and every slot: Int {
    if clash.span.from - 1 <= slot <= clash.span.to {
      collides(agent, own, clash.trouble, slot) == clash.span.has(slot)
    }
  }
}

proof fn is_one_stretch(agent: Agent, own: Diary, first: Clash, second: Clash) {
  require is_stretch(agent, own, first) and is_stretch(agent, own, second)
  claim if first.overlaps(second) { second.is_part_of(first) }

  // If either reached past the other, the other's trouble would go on beyond its end.
  if first.overlaps(second) and second.span.from < first.span.from {
    prove collides(agent, own, second.trouble, first.span.from - 1)
  }

  if first.overlaps(second) and first.span.to < second.span.to {
    prove collides(agent, own, second.trouble, first.span.to)
  }
}
