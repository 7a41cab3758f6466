import ../rules/slots { workdays }
import ../rules/team { Agent }
import ../rules/week { Leave }
import ../state/planner
import ../words

pub view DayChips(agent: Agent) {
  <span class="chips">
    for day in 0..workdays {
      leave = Leave { agent, day }
      label = "{agent.label} off on {words.day_name(day)}"
      <button
        class="plain"
        aria-label={label}
        data-tip={label}
        aria-pressed={planner.week.leave.has(leave)}
        on.click={planner.try_out(:toggle_leave(leave))}
      >
        {words.day_name(day).first_bytes(1)}
      </button>
    }
  </span>
}
