import ../clash_words
import ../rules/time_off { risk }
import ../rules/week { Leave }
import ../state/planner
import ../words

// Gives or takes back a day of leave, and is colored by how much that day would break. A chip has
// room only for the day's initial, so its cost is in a tooltip.
pub view LeaveButton(leave: Leave, is_chip: Bool = false) {
  level = risk(planner.leave_costs.get(leave))
  verdict = clash_words.cost_of_leave(planner.leave_costs.get(leave))
  name = words.leave_name(leave)
  in_full = "{name}: {verdict}"

  <button
    class="plain risk-{level.name}"
    class.day-chip={is_chip}
    class.cost={not is_chip}
    aria-label={if is_chip { name } else { in_full }}
    data-tip={if is_chip { some(in_full) } else { none }}
    aria-pressed={level == :given}
    on.click={planner.try_out(:toggle_leave(leave))}
  >
    if is_chip { {words.day_name(leave.day).first_bytes(1)} } else { {verdict} }
  </button>
}
