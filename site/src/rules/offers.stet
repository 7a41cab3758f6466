// Works out what could change hands to settle a clash, and asks each colleague about it. The
// searches are in handovers.stet and phone_cover.stet.
import ./answers { Answer, Need, Remedy }
import ./clashes { Clash }
import ./diaries { Purpose }
import ./handovers { ask_to_keep, ask_to_take }
import ./offer_specs { covers_most, has_to_themselves, is_about, is_fair, is_truthful, only_helps }
import ./phone_cover { ask_to_cover }
import ./slots { Span }
import ./team { Agent }
import ./week { Job, Week }

pub fn find_remedies(week: Week, clash: Clash) -> List<Remedy> {
  claim every remedy in result {
    every reply in remedy.answers {
      if reply.1 is :offer(offer) { only_helps(week, clash, offer) }
    }
  }

  claim every remedy in result {
    every reply in remedy.answers {
      if reply.1 is :offer(offer) {
        is_fair(week, remedy.need, reply.0, offer.change, offer.stretch)
      }
    }
  }

  claim every remedy in result {
    every reply in remedy.answers { is_truthful(week, clash, remedy.need, reply.0, reply.1) }
  }

  claim every remedy in result {
    if remedy.need is :phones(span) {
      every reply in remedy.answers { covers_most(week, clash, span, reply.0, reply.1) }
    }
  }

  // Nobody who might help with a ticket or a callback is overlooked, so an empty list won't do.
  claim every job: Job {
    result.any(it => it.need == :job(job)) == is_about(clash, job)
  }

  claim every remedy in result {
    if remedy.need is :job(job) {
      every agent: Agent {
        remedy.answers.any(it => it.0 == agent) != has_to_themselves(week, job, agent)
      }
    }
  }

  needs(clash).map(need => {
    answers = colleagues(week, clash, need).map(it => (it, ask(week, clash, need, it)))
    Remedy { need, answers: answers.sorted_by(it => it.1.rank(counts_lateness: true)) }
  })
}

// What could change hands to settle a clash. Any one of them would do.
fn needs(clash: Clash) -> List<Need> {
  purposes: List<Purpose> = match clash.trouble {
    :late(id, _) => return [:job(:ticket(id))]
    :double_booked(_, first, second) => if first == second { [first] } else { [first, second] }
    :absent(_, purpose) => [purpose]
    :unbriefed(_, id) => [:callback(id)]
    :uncovered => [:phones]
  }

  purposes.filter_map(purpose => need_behind(purpose, clash.span))
}

fn need_behind(purpose: Purpose, span: Span) -> Need? {
  match purpose {
    :phones => :phones(span)
    :rest => none
    :callback(id) => :job(:block(id))
    :handover(job) => :job(job)
  }
}

// Everyone who might be asked, which leaves out whoever the work would come from. A job's owner is
// asked if it's being handed over, since they could keep it instead.
fn colleagues(week: Week, clash: Clash, need: Need) -> List<Agent> {
  claim if need is :job(job) {
    every agent: Agent { result.has(agent) != has_to_themselves(week, job, agent) }
  }

  giver: Agent? = match (need, clash.trouble) {
    (:job(job), _) => if week.handover_of(job) is none { week.owner_of(job) } else { none }
    (_, :double_booked(agent, _, _)) => agent
    else => none
  }

  Agent.all.filter(agent => agent != giver)
}

fn ask(week: Week, clash: Clash, need: Need, colleague: Agent) -> Answer {
  claim is_truthful(week, clash, need, colleague, result)
  claim if need is :phones(span) { covers_most(week, clash, span, colleague, result) }
  claim if result is :offer(offer) { only_helps(week, clash, offer) }
  claim if result is :offer(offer) { is_fair(week, need, colleague, offer.change, offer.stretch) }

  match need {
    :job(job) if week.owner_of(job) == colleague => ask_to_keep(week, clash, job)
    :job(job) => ask_to_take(week, clash, job, colleague)
    :phones(span) => ask_to_cover(week, clash, span, colleague)
  }
}
