import ../clash_words
import ../rules/slots { workdays }
import ../rules/team { Agent }
import ../rules/time_off { risk }
import ../rules/week { Leave }
import ../state/planner
import ../words

// A button for each day of leave, colored by how much it would break.
pub view DayChips(agent: Agent) {
  <span class="chips">
    for day in 0..workdays {
      leave = Leave { agent, day }
      level = risk(planner.leave_costs.get(leave))
      verdict = clash_words.cost_of_leave(planner.leave_costs.get(leave))
      <button
        class="plain risk-{level.name}"
        aria-label={words.leave_name(leave)}
        data-tip="{words.leave_name(leave)}: {verdict}"
        aria-pressed={level == :given}
        on.click={planner.try_out(:toggle_leave(leave))}
      >
        {words.day_name(day).first_bytes(1)}
      </button>
    }
  </span>
}
