import icons { Icon }
import ../rules/stretching { Handle }
import ../rules/week { Block, Kind }
import ../state/dragging
import ../state/planner
import ../state/selection
import ../state/viewing
import ../words
import ./bar { Bar }

table kind_class(kind: Kind) -> Literal {
  :shift          => "shift"
  :phones         => "phones"
  :rest           => "rest"
  :callback(_, _) => "callback"
}

// A block as it's drawn in a lane, where it can be dragged.
pub view Piece(id: Int, block: Block) {
  label = "{words.block_name(planner.week, block)}, {words.period(viewing.calendar, block.span)}"

  // At the week's scale, a press on a break or a phone duty is meant for the shift around it.
  is_backdrop = viewing.day is none and block.kind is :rest | :phones

  if block.kind == :shift { <AgreedPlace id={id} block={block}/> }
  <Bar
    over={block.span}
    class="piece {kind_class(block.kind)}"
    class.backdrop={is_backdrop}
    class.chosen={selection.job == :block(id)}
    class.lifted={dragging.held_id == id}
  >
    <button
      class="plain"
      aria-label={label}
      data-tip={if dragging.held_id is none { some(label) } else { none }}
      on.pointerdown={dragging.grab(event, id, :whole)}
      on.pointermove={dragging.follow(event)}
      on.click={if event.click_count == 0 { selection.choose_job(:block(id)) }}
      on.keydown={dragging.nudge(event, id)}
    >
      <Face block={block}/>
    </button>
    if dragging.held_id == id {
      <span class="bubble">{words.period(viewing.calendar, block.span)}</span>
    }
    for handle in [Handle.start, Handle.end] {
      <span
        class="edge edge-{handle.name}"
        on.pointerdown={dragging.grab(event, id, handle)}
        on.pointermove={dragging.follow(event)}
      ></span>
    }
  </Bar>
}

view Face(block: Block) {
  match block.kind {
    :shift => <span class="hours">
      {words.time(viewing.calendar, block.span.from)}
      <span class="until">"–{words.time(viewing.calendar, block.span.to)}"</span>
    </span>
    :phones => <Icon name={icons.headset}/>
    :rest => <Icon name={icons.coffee}/>
    :callback(_, _) => <Icon name={icons.phone_outgoing}/>
  }
}

// An outline of where a block was before the trial.
view AgreedPlace(id: Int, block: Block) {
  agreed = planner.plan.agreed.blocks.get(id) else return

  if agreed.span != block.span and agreed == Block { ..block, span: agreed.span } {
    <Bar over={agreed.span} class="agreed-place"/>
  }
}
