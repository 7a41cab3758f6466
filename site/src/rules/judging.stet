// The check on every offer. A search only proposes, and a proposal that does any harm is refused.
import ./answers { Answer, Offer, Proposal, best_rank }
import ./changes { changed }
import ./clash_finder { find_clashes }
import ./clashes { Clash }
import ./offer_specs {
  cannot_be_offered, does_no_better, ends_in, is_all_that_remains, only_helps, splits,
  tells_if_late,
}
import ./troubles { is_no_worse }
import ./week { Week }

// Plays a proposal out on a copy of the week. Every offer comes from here. The caller passes the
// week's own clashes, so that a search finds them only once.
pub fn judge(week: Week, clash: Clash, proposal: Proposal, before: [Clash]) -> Answer {
  proved require before == find_clashes(week)
  claim if result is :offer(offer) {
    only_helps(week, clash, offer)
      and offer.change == proposal.change
      and offer.stretch == proposal.stretch
  }

  claim result is :offer(_) or ends_in(week, clash, proposal.change, result)
  claim result is :offer(_) or cannot_be_offered(week, clash, proposal.change)
  claim result is :offer(_) or does_no_better(week, clash, proposal.change, result)

  tried = changed(week, proposal.change)
  answer = verdict(clash, proposal, before, find_clashes(tried))
  prove if answer is :offer(_) { is_no_worse(tried, week) }
  answer
}

fn verdict(clash: Clash, proposal: Proposal, before: [Clash], after: [Clash]) -> Answer {
  claim if result is :offer(offer) { is_all_that_remains(offer.remains, clash, after) }
  claim if result is :offer(offer) { tells_if_late(offer, after) }
  claim if result == :would_split { splits(clash, before, after) }

  if after.any(left => clash.is_part_of(left)) { return :too_little_time }
  if after.first_where(left => left.is_new(before)) is some(harm) { return :would_cause(harm) }

  // Covering only the middle of a clash would turn it into two. The count alone may not show that,
  // since the same cover can settle another clash.
  parts = after.filter(left => left.is_part_of(clash))
  remains = parts.first_where(whole => parts.all(part => part.is_part_of(whole)))
  is_split = remains is none and not parts.is_empty()
  if is_split or after.size > before.size { return :would_split }
  late = after.first_where(
    it => it.trouble is :late(id, _)
      and proposal.change is :hand_over(job, _)
      and job == :ticket(id)
  )
  :offer(Offer { change: proposal.change, stretch: proposal.stretch, remains, late })
}

// The answer that ranks best, and the first of those if there's a tie.
pub fn best_of(week: Week, clash: Clash, proposals: [Proposal], counts_lateness: Bool) -> Answer {
  claim if result is :offer(offer) { only_helps(week, clash, offer) }
  claim if result is :offer(offer) {
    proposals.any(it => it.change == offer.change and it.stretch == offer.stretch)
  }

  claim result is :offer(_)
    or proposals.is_empty()
    or any it in proposals { ends_in(week, clash, it.change, result) }
  claim result is :offer(_)
    or every it in proposals { does_no_better(week, clash, it.change, result) }

  before = find_clashes(week)
  var best = Answer.too_little_time
  for at, proposal in proposals {
    invariant if at == 0 {
      best == :too_little_time
    } else {
      best is :offer(_) or any it in proposals[..at] { ends_in(week, clash, it.change, best) }
    }

    invariant best is :offer(_)
      or every it in proposals[..at] { does_no_better(week, clash, it.change, best) }

    answer = judge(week, clash, proposal, before)
    if answer.rank(counts_lateness) < best.rank(counts_lateness) { best = answer }
    if best.rank(counts_lateness) == best_rank { break }
  }

  best
}
