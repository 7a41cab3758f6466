import ./rules/clashes { Clash }
import ./rules/diaries { Purpose }
import ./rules/week { Job, Week }
import ./rules/workload { Progress }
import ./rules/zones { Calendar }
import ./words

pub fn headline(clash: Clash) -> Text { words.capitalized(clause(clash)) }

// What's wrong, as it's said in the middle of a sentence.
pub fn clause(clash: Clash) -> Text {
  match clash.trouble {
    :late(id, short) => "#{id} runs out {words.length(short)} short"
    :double_booked(agent, _, _) => "{agent.label} is double-booked"
    :absent(agent, :handover(_)) => "{agent.label} misses a handover"
    :absent(agent, _) => "{agent.label} misses a callback"
    :unbriefed(agent, _) => "{agent.label} calls back before the handover"
    :uncovered => "nobody is on the phones"
  }
}

pub fn detail(week: Week, work: [Progress], calendar: Calendar, clash: Clash) -> Text {
  when = words.period(calendar, clash.span)
  match clash.trouble {
    :late(id, _) => {
      progress =
        work.first_where(it => it.id == id) else panic("a clash names a ticket that's gone")
      words.due_line(calendar, progress, progress.ticket.title)
    }
    :double_booked(_, first, second) => {
      "{when} · {purpose_name(week, first)} and {purpose_name(week, second)}"
    }
    :absent(_, purpose) => "{when} · {purpose_name(week, purpose)}"
    :unbriefed(_, id) => "{when} · {purpose_name(week, :callback(id))}"
    :uncovered => when
  }
}

// Leave that's already given has no cost to tell.
pub fn cost_of_leave(cost: read List<Clash>?) -> Text {
  clashes = cost else return "On leave"
  if clashes.is_empty() { return "Clear" }
  counts = [
    (clashes.count(it => it.trouble is :late(_, _)), "clock"),
    (clashes.count(it => it.trouble is :absent(_, :callback(_))), "callback"),
    (clashes.count(it => it.trouble is :absent(_, :handover(_))), "handover"),
    (clashes.count(it => it.trouble is :double_booked(_, _, _)), "double booking"),
  ]
  var parts = counts.filter(it => it.0 > 0).map(((count, noun)) => count.with_noun(noun, "{noun}s"))
  if parts.is_empty() { return "Phones only" }
  if clashes.any(it => it.trouble == :uncovered) { parts.push("phones") }
  parts.join(", ")
}

pub fn job_name(week: Week, job: Job) -> Text {
  match job {
    :ticket(id) => "#{id}"
    :block(id) => "the {words.kind_name(week.blocks[id].kind)}"
  }
}

fn purpose_name(week: Week, purpose: Purpose) -> Text {
  match purpose {
    :phones => words.kind_name(:phones)
    :rest => words.kind_name(:rest)
    :callback(id) => words.kind_name(week.blocks[id].kind)
    :handover(job) => "handover of {job_name(week, job)}"
  }
}
