test "each office has its own agents, and each skill its own" {
  expect offices.map(office => names(agent => agent.office == office))
    == ["Asha Ravi", "Inês Tomás Marta", "Noor Leo"]
  expect Skill.all.map(skill => names(agent => has_skill(agent, skill)))
    == ["Asha Tomás Marta Leo", "Ravi Inês Marta Noor", "Asha Inês Noor Leo"]
}

fn names(is_chosen: fn(Agent) -> Bool) -> Text {
  Agent.all.filter(agent => is_chosen(agent)).map(agent => agent.label).join(" ")
}
