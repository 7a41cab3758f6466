import avatar { Avatar }
import icons { Icon }
import ../rules/diaries { holder_of }
import ../rules/slots { workdays }
import ../rules/team { Agent, Skill, has_skill }
import ../rules/week { Leave }
import ../state/planner
import ./bar { Bar }
import ./clash_mark { ClashMark }
import ./leave_button { LeaveButton }
import ./meetings { Meetings }
import ./piece { Piece }
import ./ribbon { Ribbon }

pub view Lane(agent: Agent) {
  <div class="lane agent {agent.name}" role="group" aria-label="{agent.label}’s lane">
    <div class="line">
      <Person agent={agent}/>
      <div class="track">
        for id, block in planner.week.blocks key id {
          if holder_of(planner.week, block) == agent { <Piece id={id} block={block}/> }
        }
        <Meetings agent={agent}/>
        for leave in planner.week.leave key (leave.agent, leave.day) {
          if leave.agent == agent {
            <Bar over={leave.span(planner.week_number)} class="leave">
              <b><Icon name={icons.tree_palm}/>"On leave"</b>
            </Bar>
          }
        }
        for i, clash in planner.clashes key i {
          if clash.trouble is :double_booked(who, _, _) | :absent(who, _) | :unbriefed(who, _)
              and who == agent {
            <ClashMark clash={clash}/>
          }
        }
      </div>
    </div>
    for progress in planner.progress.sorted_by(it => it.id) {
      if agent == progress.ticket.owner or progress.handover?.to == agent {
        <Ribbon agent={agent} progress={progress}/>
      }
    }
  </div>
}

view Person(agent: Agent) {
  skills = Skill.all.filter(skill => has_skill(agent, skill)).map(skill => skill.label)

  <div class="name person">
    <Avatar name={agent.label}/>
    <div>
      <p><b>{agent.label}</b><small>{skills.join(", ")}</small></p>
      <p>
        <span class="chips">
          for day in 0..workdays {
            <LeaveButton leave={Leave { agent, day }} is_chip={true}/>
          }
        </span>
        <small>{agent.office.city}</small>
      </p>
    </div>
  </div>
}
