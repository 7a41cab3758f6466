// The details of the selected ticket or block, and the controls that change it.
import icons { Icon }
import ../rules/diaries { attended, holder_of }
import ../rules/slots { Span, week_end }
import ../rules/team { Agent }
import ../rules/week { Block, Job, max_effort }
import ../rules/workload { Progress }
import ../state/planner
import ../state/selection
import ../state/viewing
import ../words
import ./pickers { LengthPicker, OwnerPicker, TimePicker }

pub view Inspector() {
  job = selection.job else return

  <section id="inspector" class="panel inspector" aria-label="Details">
    <button class="ghost icon small dismiss" aria-label="Hide details" on.click={selection.clear()}>
      <Icon name={icons.x}/>
    </button>
    match job {
      :ticket(id) => if planner.progress.first_where(it => it.id == id) is some(progress) {
        <TicketDetails key={id} progress={progress}/>
      }
      :block(id) => if planner.week.blocks.get(id) is some(block) {
        <BlockDetails key={id} id={id} block={block}/>
      }
    }
  </section>
}

view TicketDetails(progress: Progress) {
  (id, ticket, clock) = (progress.id, progress.ticket, progress.ticket.clock)
  starts = clock.start_in(planner.week_number)

  <h2>"#{id} {ticket.title}"</h2>
  <dl>
    <dt>"Customer"</dt><dd>"{clock.customer.label} · {ticket.skill.label}"</dd>
    <dt>"Ticks"</dt><dd>{words.support_hours(clock.customer)}</dd>
    <dt>"Promise"</dt>
    <dd>"{words.length(clock.allowance)} from {words.moment(viewing.calendar, starts)}"</dd>
    if starts < 0 {
      <dt>"Used"</dt>
      <dd>"{words.length(clock.used_before(planner.week_number))} before the board"</dd>
    }
  </dl>
  <p class="outlook" class.late={progress.is_late()} class.overdue={progress.is_overdue()}>
    <b>"{words.due(viewing.calendar, progress.deadline)}."</b>" {outlook(progress)}"
    if progress.deadline > week_end {
      share: Text = if progress.assumed() == 0 { "None" } else { words.length(progress.assumed()) }
      " {share} of the work rests on assumed shifts."
    }
  </p>
  <div class="pair">
    <OwnerPicker
      chosen={ticket.owner}
      skill={ticket.skill}
      on.pick={planner.try_out(:reassign(:ticket(id), value))}
    />
    <LengthPicker
      label="Work needed"
      chosen={ticket.effort}
      longest={max_effort}
      on.pick={planner.try_out(:estimate(id, value))}
    />
  </div>
  <PlannedHandover job={:ticket(id)} owner={ticket.owner}/>
  <footer>
    if planner.clashes.first_where(it => it.trouble == :late(id, progress.left())) is some(clash) {
      <button class="small" on.click={selection.choose_clash(clash)}>"Find help"</button>
    }
    <button class="small" on.click={remove(:ticket(id))}>"Close ticket"</button>
  </footer>
}

fn outlook(progress: Progress) -> Text {
  if progress.is_overdue() { return "{words.length(progress.left())} of work is left." }
  if progress.is_late() {
    return "There’s no time for {words.length(progress.left())} of the work."
  }

  finish = progress.worked[progress.worked.size - 1] + 1
  "The work is done by {words.moment(viewing.calendar, finish)}."
}

view BlockDetails(id: Int, block: Block) {
  (from, length) = (block.span.from, block.span.length())
  office = holder_of(planner.week, block).office

  <h2>{words.block_name(planner.week, block)}</h2>
  <p class="muted">
    "{words.period(office.in_week(planner.week_number), block.span)} in {office.city}"
  </p>
  <div class="pair">
    <TimePicker
      label="Starts"
      chosen={from}
      latest={week_end - length}
      on.pick={place(id, value, length)}
    />
    <LengthPicker
      label="Lasts"
      chosen={length}
      longest={week_end - from}
      on.pick={place(id, from, value)}
    />
  </div>
  <OwnerPicker
    chosen={block.owner}
    skill={planner.week.skill_for(:block(id))}
    on.pick={planner.try_out(:reassign(:block(id), value))}
  />
  <PlannedHandover job={:block(id)} owner={block.owner}/>
  <footer><button class="small" on.click={remove(:block(id))}>"Remove"</button></footer>
}

view PlannedHandover(job: Job, owner: Agent) {
  handover = planner.week.handover_of(job) else return
  terms = "to {handover.to.label} on {words.moment(viewing.calendar, handover.at)}"

  <p>
    if attended(planner.week, owner, handover) is none {
      "Stays with {owner.label}, since the handover {terms} would be missed. "
    } else {
      "Goes {terms}. "
    }
    <button class="link" on.click={planner.try_out(:hand_over(job, none))}>
      "Cancel handover"
    </button>
  </p>
}

fn place(block_id: Int, from: Int, length: Int) {
  span = Span { from, to: from + length }
  planner.try_out(:place_block(block_id, span))
  viewing.bring_into_view(span)
}

fn remove(job: Job) {
  selection.clear()
  planner.try_out(:remove(job))
}
