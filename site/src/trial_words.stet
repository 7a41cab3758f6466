import ./rules/team { Agent }
import ./rules/week { Week }
import ./words

// Says in a line how a trial differs from the agreed week.
pub fn summary(agreed: Week, trial: Week) -> Text {
  given =
    trial.leave.difference(agreed.leave).map(it => "{it.agent.label} off {words.short_day(it.day)}")
  ended = agreed.leave.difference(trial.leave)
    .map(it => "{it.agent.label} back {words.short_day(it.day)}")
  touched = lanes_only_in(agreed, trial) + lanes_only_in(trial, agreed)
  names = Agent.all.filter(agent => touched.has(agent)).map(agent => agent.label)

  var parts = given + ended
  if not names.is_empty() { parts.push("Changes for {names.join(", ")}") }
  parts.join(" · ")
}

// The agents who have a part in a block or a ticket that isn't the same in the other week.
fn lanes_only_in(week: Week, other: Week) -> List<Agent> {
  var found = List<Agent>()
  for id, block in week.blocks {
    if other.blocks.get(id) != block { found += [block.owner, block.handover?.to else block.owner] }
  }

  for id, ticket in week.tickets {
    if other.tickets.get(id) != ticket {
      found += [ticket.owner, ticket.handover?.to else ticket.owner]
    }
  }

  found
}
