// Each picker lists only what's allowed, and gives slots. So nothing that's entered is ever read
// back through the zone on display.
import ../rules/clocks { Customer }
import ../rules/slots { slots_per_hour, week_end }
import ../rules/team { Agent, Skill, has_skill }
import ../state/viewing
import ../words

pub view TimePicker(
  label: Str,
  chosen: Int,
  earliest: Int = 0,
  latest: Int = week_end - 1,
  on.pick: Int,
) {
  // In half a row, a date would push the time out of sight.
  <label class.whole-row={words.needs_date(viewing.calendar, earliest)}>
    {label}
    <TimeList
      chosen={chosen}
      times={List.filled_by(latest + 1 - earliest, index => earliest + index)}
      on.pick={on.pick(value)}
    />
  </label>
}

pub view TimeList(chosen: Int, times: [Int], on.pick: Int) {
  <select value={chosen} on.change={on.pick(value)}>
    for slot in times { <option value="{slot}">{time_option(slot)}</option> }
  </select>
}

// When the clocks go back, an hour's times come round twice.
fn time_option(slot: Int) -> Text {
  is_repeat = viewing.calendar.offset(slot) < viewing.calendar.offset(slot - slots_per_hour)
  words.moment(viewing.calendar, slot) + if is_repeat { " again" } else { "" }
}

pub view LengthPicker(label: Str, chosen: Int, longest: Int, on.pick: Int) {
  <label>
    {label}
    <select value={chosen} on.change={on.pick(value)}>
      for slots in 1..=longest { <option value="{slots}">{words.length(slots)}</option> }
    </select>
  </label>
}

pub view OwnerPicker(chosen: Agent, skill: Skill?, on.pick: Agent) {
  <label>
    "Owner"
    <select value={chosen} on.change={on.pick(value)}>
      for agent in Agent.all {
        if skill is some(needed) and not has_skill(agent, needed) { continue }
        <option value={agent.name}>{agent.label}</option>
      }
    </select>
  </label>
}

pub view CustomerPicker(edit chosen: Customer) {
  <label>
    "Customer"
    <select value={edit @chosen}>
      for customer in Customer.all { <option value={customer.name}>{customer.label}</option> }
    </select>
  </label>
}

pub view SkillPicker(edit chosen: Skill) {
  <label>
    "Skill"
    <select value={edit @chosen}>
      for skill in Skill.all { <option value={skill.name}>{skill.label}</option> }
    </select>
  </label>
}
