// Looks for a turn on the phones that a colleague could take.
import ./answers { Answer, Proposal }
import ./clash_finder { find_clashes }
import ./clashes { Clash }
import ./diaries { diary }
import ./judging { best_of, judge }
import ./offer_specs {
  covers_most, has_time, is_fair, is_ruled_out, is_truthful, only_helps, turn_on_phones,
}
import ./slots { Period, Span }
import ./team { Agent }
import ./week { Week }

// Offers the longest part of the colleague's free time that's harmless, and the earliest of those.
pub fn ask_to_cover(week: Week, clash: Clash, span: Span, colleague: Agent) -> Answer {
  claim is_truthful(week, clash, :phones(span), colleague, result)
  claim covers_most(week, clash, span, colleague, result)
  claim if result is :offer(offer) { only_helps(week, clash, offer) }
  claim if result is :offer(offer) {
    is_fair(week, :phones(span), colleague, offer.change, offer.stretch)
  }

  own = diary(week, colleague)
  free = span.parts_where(slot => own.is_at_desk(slot))
  if free.is_empty() { return :not_free }

  prove every part: Period {
    if part.from < span.from or part.to > span.to {
      is_ruled_out(week, clash, span, colleague, part)
    }
  } by {
    prove not has_time(week, :phones(span), colleague, part.from)
      or not has_time(week, :phones(span), colleague, part.to - 1)
  }

  // A part that reaches neither end would leave the clash in two, so only the ends are tried.
  before = find_clashes(week)
  for length in reverse 1..=span.length() {
    invariant every tried: Period {
      if (tried.from == span.from or tried.to == span.to) and tried.to - tried.from > length {
        is_ruled_out(week, clash, span, colleague, tried)
      }
    }

    for at, from in [span.from, span.to - length] {
      invariant every tried: Period {
        is_seen = (at > 0 and tried.from == span.from) or (at > 1 and tried.to == span.to)
        if is_seen and tried.to - tried.from == length {
          is_ruled_out(week, clash, span, colleague, tried)
        }
      }

      part = Span { from, to: from + length }
      if not own.is_at_desk_through(part) { continue }
      answer = judge(week, clash, cover(clash, colleague, part), before)
      if answer is :offer(_) { return answer }
    }
  }

  // No part will do, so the reason that's given is about a whole stretch.
  best_of(
    week,
    clash,
    free.map(stretch => cover(clash, colleague, stretch)),
    counts_lateness: false,
  )
}

fn cover(clash: Clash, colleague: Agent, stretch: Period) -> Proposal {
  claim result.change == turn_on_phones(clash, colleague, stretch)

  // In a gap, anybody who has the duty isn't there to do it.
  relieved: List<Agent> = if clash.trouble is :double_booked(agent, _, _) {
    [agent]
  } else {
    Agent.all
  }

  Proposal { change: :cover_phones(colleague, stretch, relieved), stretch }
}
