import avatar { Avatar }
import fields
import extra/data_table { column }
import ../clash_words
import ../rules/slots { Day }
import ../rules/team { Agent }
import ../rules/time_off { risk, spare_time }
import ../rules/week { Leave }
import ../state/planner
import ../words

pub data Row { agent: Agent, spare: Int }
pub Row is fields.Fields

const days: List<Day> = [0, 1, 2, 3, 4]

pub view LeaveTable() {
  live rows = Agent.all.map(agent => Row { agent, spare: spare_time(planner.week, agent) })
  live day_columns = days.map(day => column("{day}", words.day_name(day), has_data: false))
  live columns = [column("agent", "Agent")] + @day_columns + [column("spare", "Spare time")]
  live table = data_table.table(@rows, row => row.agent.name, @columns)

  <div class="leave-table">
    <p class="muted">
      "What each day off would break, as the week now stands. Pick one to try it."
    </p>
    <data_table.Table
      table={@table}
      label="What each day off would break"
      cards={false}
      class="pin-first"
    >
      view cell(row, field) {
        if field.to_int() is some(day) {
          <Cost leave={Leave { agent: row.agent, day }}/>
        } else if field == "spare" {
          <span class="spare">{words.length(row.spare)}</span>
        } else {
          <b class="who agent {row.agent.name}">
            <Avatar name={row.agent.label}/>{row.agent.label}
          </b>
        }
      }
    </data_table.Table>
  </div>
}

view Cost(leave: Leave) {
  level = risk(planner.leave_costs.get(leave))
  verdict = clash_words.cost_of_leave(planner.leave_costs.get(leave))

  <button
    class="plain cost risk-{level.name}"
    aria-label="{words.leave_name(leave)}: {verdict}"
    aria-pressed={level == :given}
    on.click={planner.try_out(:toggle_leave(leave))}
  >
    {verdict}
  </button>
}
