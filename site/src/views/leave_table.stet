import avatar { Avatar }
import fields
import extra/data_table { column }
import ../rules/slots { Day }
import ../rules/team { Agent }
import ../rules/time_off { spare_time }
import ../rules/week { Leave }
import ../state/planner
import ../words
import ./leave_button { LeaveButton }

pub data Row { agent: Agent, spare: Int }
pub Row is fields.Fields

const days: List<Day> = [0, 1, 2, 3, 4]

pub view LeaveTable() {
  live rows = Agent.all.map(agent => Row { agent, spare: spare_time(planner.week, agent) })
  live day_columns = days.map(day => column("{day}", words.day_name(day), has_data: false))
  live columns = [column("agent", "Agent")] + @day_columns + [column("spare", "Spare time")]
  live table = data_table.table(@rows, row => row.agent.name, @columns)

  <div class="leave-table">
    <p class="muted">
      "What each day off would break, as the week now stands. Pick one to try it."
    </p>
    <data_table.Table
      table={@table}
      label="What each day off would break"
      cards={false}
      class="pin-first"
    >
      view cell(row, field) {
        if field.to_int() is some(day) {
          <LeaveButton leave={Leave { agent: row.agent, day }}/>
        } else if field == "spare" {
          <span class="spare">{words.length(row.spare)}</span>
        } else {
          <b class="who agent {row.agent.name}">
            <Avatar name={row.agent.label}/>{row.agent.label}
          </b>
        }
      }
    </data_table.Table>
  </div>
}
