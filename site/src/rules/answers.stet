// What a colleague may be asked to take over, and what they may answer.
import ./changes { Change }
import ./clashes { Clash }
import ./slots { Span }
import ./team { Agent, Skill }
import ./week { Job }

// The phones have no history to pass on, so covering them needs no meeting.
pub type Need = job(Job) | phones(Span)

// A change that might become an offer, once it has been judged.
pub data Proposal { change: Change, stretch: Span? }

// `stretch` is the free working time that the two people share, or else the time on the phones.
// Leaving a job with its owner needs none. `remains` is what would be left of the clash. If the
// offer books or cancels a ticket's handover, `late` is how that ticket would run out, if it would.
pub data Offer { change: Change, stretch: Span?, remains: Clash?, late: Clash? = none }

pub type Answer =
  | offer(Offer)
  | lacks_skill(Skill)
  | no_shared_time
  | not_free
  | too_little_time
  | would_cause(Clash)
  | would_split

// One way to settle a clash, with each colleague's answer, the most useful first.
pub data Remedy { need: Need, answers: List<(Agent, Answer)> }

pub fn Remedy.offers(self) -> List<(Agent, Offer)> {
  claim every found: (Agent, Offer) {
    result.has(found) == @answers.has((found.0, :offer(found.1)))
  }

  @answers.filter_map(((colleague, answer)) => if answer is :offer(offer) {
    some((colleague, offer))
  } else {
    none
  })
}

// The one order of answers, in which the more useful ranks lower. It goes by the kind of answer,
// then by how much of the clash an offer leaves, and then, if that counts, by how short it leaves
// the ticket whose handover it books or cancels.
pub fn Answer.rank(self, counts_lateness: Bool) -> (Int, Int, Int) {
  match self {
    :offer(offer) => {
      short = if counts_lateness { offer.late?.size() else 0 } else { 0 }
      (0, offer.remains?.size() else 0, short)
    }
    :would_cause(_) | :would_split => (1, 0, 0)
    :too_little_time | :no_shared_time | :not_free => (2, 0, 0)
    :lacks_skill(_) => (3, 0, 0)
  }
}

pub const best_rank = (0, 0, 0)
