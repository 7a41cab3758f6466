import ../rules/slots { Span, stretches }
import ../rules/team { Agent }
import ../rules/workload { Progress }
import ../state/planner
import ../state/selection
import ../state/viewing
import ../words
import ./bar { Bar }

// A ticket's clock as it appears in one agent's lane. A ticket that's handed over is in both lanes,
// and is faint for the time that it's with the other person.
pub view Ribbon(agent: Agent, progress: Progress) {
  (ticket, due) = (progress.ticket, progress.deadline)
  window = ticket.clock.window(planner.week_number)
  held = window.parts_where(slot => progress.holder_at(slot) == agent)
  is_dated = words.needs_date(viewing.calendar, due)
  shortfall: Text = if progress.is_late() { " · {words.length(progress.left())} short" } else { "" }

  <button
    class="plain line ribbon"
    class.late={progress.is_late()}
    class.overdue={progress.is_overdue()}
    class.chosen={is_chosen(progress.id)}
    on.click={selection.choose_job(:ticket(progress.id))}
    data-ticket={progress.id}
    aria-label="#{progress.id} {ticket.title}, in {agent.label}’s lane"
    data-tip="{ticket.clock.customer.label} · {words.due(viewing.calendar, due)}"
  >
    <span class="name">
      <small>"#{progress.id}"</small><span class="title">{ticket.title}</span>
    </span>
    <span class="track">
      <span class="clock">
        <Bar over={window} class="thread"/>
        for run in ticket.clock.ticking(planner.week_number) key run.from {
          <Bar over={run} class="ticking"/>
          for part in held.filter_map(it => it.overlap(run)) key part.from {
            <Bar over={part} class="held"/>
          }
        }
        for work in stretches(progress.worked.filter(slot => progress.holder_at(slot) == agent))
            key work.from {
          <Bar over={work} class="work"/>
        }
        <Bar over={Span { from: due - 1, to: due }} class="deadline">
          room_needed = if progress.is_late() { 14.0 } else { 4.5 }
          if not is_dated {
            <span
              class="when"
              class.past-middle={viewing.position(due) > 55.0}
              class.inward={viewing.position(due) + room_needed > 100.0}
            >
              "{words.time(viewing.calendar, due)}{shortfall}"
            </span>
          }
        </Bar>
      </span>
      if progress.is_overdue() {
        <span class="caption earlier">
          "{words.due(viewing.calendar, due)} · {words.length(progress.left())} left"
        </span>
      } else if window.from < viewing.visible.to < due {
        <span class="caption later">"{words.due(viewing.calendar, due)}{shortfall}"</span>
      } else if is_dated and viewing.visible.has(due - 1) {
        <span class="caption dated">"{words.due(viewing.calendar, due)}{shortfall}"</span>
      }
    </span>
  </button>
}

fn is_chosen(ticket_id: Int) -> Bool {
  if selection.clash?.trouble is some(:late(id, _)) { return id == ticket_id }
  selection.job == :ticket(ticket_id)
}
