import avatar { Avatar }
import icons { Icon }
import ../rules/team { Agent, Skill, has_skill }
import ../rules/week { Block, Kind }
import ../state/planner
import ../state/viewing
import ../words
import ./bar { Bar }
import ./clash_mark { ClashMark }
import ./day_chips { DayChips }
import ./meetings { Meetings }
import ./ribbon { Ribbon }

pub view Lane(agent: Agent) {
  <div class="lane agent {agent.name}" role="group" aria-label="{agent.label}’s lane">
    <div class="line">
      <Person agent={agent}/>
      <div class="track">
        for id, block in planner.week.blocks key id {
          if block.holder() == agent { <Piece block={block}/> }
        }
        <Meetings agent={agent}/>
        for leave in planner.week.leave key (leave.agent, leave.day) {
          if leave.agent == agent {
            <Bar over={leave.span()} class="leave">
              <b><Icon name={icons.tree_palm}/>"On leave"</b>
            </Bar>
          }
        }
        for i, clash in planner.clashes key i {
          if clash.trouble is :double_booked(who, _, _) | :absent(who, _) and who == agent {
            <ClashMark clash={clash}/>
          }
        }
      </div>
    </div>
    for progress in planner.progress.sorted_by(it => it.id) {
      if agent == progress.ticket.owner or progress.ticket.handover?.to == agent {
        <Ribbon agent={agent} progress={progress}/>
      }
    }
  </div>
}

view Person(agent: Agent) {
  skills = Skill.all.filter(skill => has_skill(agent, skill)).map(skill => skill.label)

  <div class="name person">
    <Avatar name={agent.label}/>
    <div>
      <p><b>{agent.label}</b><small>{skills.join(", ")}</small></p>
      <p><DayChips agent={agent}/><small>{agent.office.city}</small></p>
    </div>
  </div>
}

table kind_class(kind: Kind) -> Literal {
  :shift          => "shift"
  :phones         => "phones"
  :rest           => "rest"
  :callback(_, _) => "callback"
}

view Piece(block: Block) {
  label = "{words.block_name(block)}, {words.period(viewing.zone, block.span)}"

  <Bar over={block.span} class="piece {kind_class(block.kind)}">
    <button class="plain" aria-label={label} data-tip={label}>
      match block.kind {
        :shift => <span class="hours">
          "{words.time(viewing.zone, block.span.from)}–{words.time(viewing.zone, block.span.to)}"
        </span>
        :phones => <Icon name={icons.headset}/>
        :rest => <Icon name={icons.coffee}/>
        :callback(_, _) => <Icon name={icons.phone_outgoing}/>
      }
    </button>
  </Bar>
}
