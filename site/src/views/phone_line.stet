import icons { Icon }
import ../rules/diaries { diary }
import ../rules/slots { whole_week }
import ../rules/team { Agent, is_line_open }
import ../state/planner
import ./bar { Bar }
import ./clash_mark { ClashMark }

// Who would really answer the phones, in their own color, and the gaps between them.
pub view PhoneLine() {
  <div class="line phone-line">
    <div class="name"><Icon name={icons.headset}/><b>"Phone line"</b></div>
    <div class="track">
      for agent in Agent.all {
        own = diary(planner.week, agent)
        for turn in whole_week.parts_where(slot => is_line_open(slot) and own.is_on_phones(slot))
            key turn.from {
          <Bar over={turn} class="turn agent {agent.name}">
            <span class="initial" aria-hidden="true">{agent.label.first_bytes(1)}</span>
            <span class="full">{agent.label}</span>
          </Bar>
        }
      }
      for i, clash in planner.clashes key i {
        if clash.trouble == :uncovered { <ClashMark clash={clash}/> }
      }
    </div>
  </div>
}
