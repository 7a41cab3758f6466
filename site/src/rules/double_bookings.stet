// Finds where one agent is booked for two things at once.
import ./clashes { Clash, reports }
import ./diaries { Diary }
import ./slots { Span }
import ./team { Agent }
import ./troubles { Trouble }

// No clash is listed twice, and none starts or stops while its trouble goes on.
spec fn lists_each_whole(clashes: [Clash]) -> Bool {
  clashes.all(it => is_whole(it, clashes)) and every j in 0..clashes.size {
    every i in 0..j { not clashes[i].overlaps(clashes[j]) }
  }
}

spec fn is_whole(clash: Clash, clashes: [Clash]) -> Bool {
  every slot: Int {
    if slot + 1 == clash.span.from or slot == clash.span.to {
      not reports(clashes, clash.trouble, slot)
    }
  }
}

// The booking at `later` and one of the first `earlier` bookings make this trouble.
spec fn collides(
  agent: Agent,
  own: Diary,
  later: Int,
  earlier: Int,
  trouble: Trouble,
  slot: Int,
) -> Bool {
  require 0 <= earlier <= later < own.bookings.size

  second = own.bookings[later]
  own.is_working(slot) and second.span.has(slot) and any i in 0..earlier {
    first = own.bookings[i]
    Clash {
      trouble: :double_booked(agent, first.purpose, second.purpose),
      span: first.span,
    }.tells_of(trouble, slot)
  }
}

// Bookings that overlap while the agent is away aren't counted, since neither of them happens.
pub fn find_double_bookings(agent: Agent, own: Diary) -> List<Clash> {
  claim lists_each_whole(result)
  claim every clash in result { clash.span.from < clash.span.to }
  claim every trouble: Trouble {
    every slot: Int {
      reports(result, trouble, slot)
        == any k in 0..own.bookings.size { collides(agent, own, k, k, trouble, slot) }
    }
  }

  var found = List<Clash>()
  for j, second in own.bookings {
    // Each booking so far has been compared with all those before it.
    invariant every trouble: Trouble {
      every slot: Int {
        reports(found, trouble, slot) == any k in 0..j { collides(agent, own, k, k, trouble, slot) }
      }
    }

    spec so_far = found
    for i, first in own.bookings[..j] {
      invariant every trouble: Trouble {
        every slot: Int {
          reports(found, trouble, slot)
            == (reports(so_far, trouble, slot) or collides(agent, own, j, i, trouble, slot))
        }
      }

      span = first.span.overlap(second.span) else continue
      both = Clash { trouble: :double_booked(agent, first.purpose, second.purpose), span }
      found += both.parts_where(slot => own.is_working(slot))
    }
  }

  joined(found)
}

// Makes one clash of the pieces of a double booking that touch or overlap. They come from separate
// phone duties or breaks, which count as one thing.
fn joined(pieces: [Clash]) -> List<Clash> {
  proved require every it in pieces {
    it.span.from < it.span.to and it.trouble is :double_booked(_, _, _)
  }

  claim lists_each_whole(result)
  claim every clash in result { clash.span.from < clash.span.to }
  claim every trouble: Trouble {
    every slot: Int {
      reports(result, trouble, slot) == reports(pieces, trouble, slot)
    }
  }

  var found = List<Clash>()
  for at, piece in pieces {
    invariant every it in found { is_stretch_of(pieces, it) }
    invariant every j in 0..found.size {
      every i in 0..j { not found[i].overlaps(found[j]) }
    }

    invariant every seen in pieces[..at] { not seen.is_new(found) }

    if not piece.is_new(found) { continue }
    whole = widened(piece, pieces)
    prove every it in found { not it.overlaps(whole) } by { is_one_stretch(pieces, it, whole) }
    found.push(whole)
  }

  found
}

// The pieces tell of this double booking all through its span, and not just before or after it.
spec fn is_stretch_of(pieces: [Clash], clash: Clash) -> Bool {
  clash.trouble is :double_booked(_, _, _)
    and clash.span.from < clash.span.to
    and is_whole(clash, pieces)
    and every slot in clash.span.from..clash.span.to { reports(pieces, clash.trouble, slot) }
}

proof fn is_one_stretch(pieces: [Clash], first: Clash, second: Clash) {
  require is_stretch_of(pieces, first) and is_stretch_of(pieces, second)
  claim if first.overlaps(second) { second.is_part_of(first) }

  // If either reached past the other, the other's trouble would go on beyond its end.
  if first.overlaps(second) and second.span.from < first.span.from {
    prove reports(pieces, second.trouble, first.span.from - 1)
  }

  if first.overlaps(second) and first.span.to < second.span.to {
    prove reports(pieces, second.trouble, first.span.to)
  }
}

fn widened(piece: Clash, pieces: [Clash]) -> Clash {
  proved require pieces.has(piece) and piece.trouble is :double_booked(_, _, _)
  proved require piece.span.from < piece.span.to
  claim piece.is_part_of(result) and is_stretch_of(pieces, result)

  var from = piece.span.from, to = piece.span.to
  while goes_on(pieces, piece.trouble, from - 1) {
    invariant every slot in from..to { reports(pieces, piece.trouble, slot) }

    from -= 1
  }

  while goes_on(pieces, piece.trouble, to) { to += 1 }

  Clash { ..piece, span: Span { from, to } }
}

fn goes_on(clashes: [Clash], trouble: Trouble, slot: Int) -> Bool {
  claim result == reports(clashes, trouble, slot)

  not Clash { trouble, span: Span { from: slot, to: slot + 1 } }.is_new(clashes)
}
