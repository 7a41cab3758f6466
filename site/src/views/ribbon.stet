import ../rules/slots { Span, stretches }
import ../rules/team { Agent }
import ../rules/workload { Progress }
import ../state/planner
import ../state/selection
import ../state/viewing
import ../words
import ./bar { Bar }

// A ticket's clock as it appears in one agent's lane. A ticket that's handed over is in both lanes,
// and is faint for the time that it's with the other person.
pub view Ribbon(agent: Agent, progress: Progress) {
  (ticket, due) = (progress.ticket, progress.deadline)
  window = ticket.clock.window(planner.week_number)
  held = window.parts_where(slot => progress.holder_at(slot) == agent)
  place = deadline_place(progress, window)

  <button
    class="plain line ribbon"
    class.late={progress.is_late()}
    class.overdue={progress.is_overdue()}
    class.chosen={is_chosen(progress.id)}
    on.click={selection.choose_job(:ticket(progress.id))}
    data-ticket={progress.id}
    aria-label="#{progress.id} {ticket.title}, in {agent.label}’s lane"
    data-tip="{ticket.clock.customer.label} · {words.due(viewing.calendar, due)}"
  >
    <span class="name">
      <small>"#{progress.id}"</small><span class="title">{ticket.title}</span>
    </span>
    <span class="track">
      <span class="clock">
        <Bar over={window} class="thread"/>
        for run in ticket.clock.ticking(planner.week_number) key run.from {
          <Bar over={run} class="ticking"/>
          for part in held.filter_map(it => it.overlap(run)) key part.from {
            <Bar over={part} class="held"/>
          }
        }
        for work in stretches(progress.worked.filter(slot => progress.holder_at(slot) == agent))
            key work.from {
          <Bar over={work} class="work"/>
        }
        <Bar over={Span { from: due - 1, to: due }} class="deadline">
          if place == :flag { <Flag progress={progress}/> }
        </Bar>
      </span>
      if place is :earlier | :later | :dated {
        <span class="caption {place.name}">
          "{words.due(viewing.calendar, due)}{undone(progress)}"
        </span>
      }
    </span>
  </button>
}

// Where a deadline is put into words. One that's in view gets a flag, which takes its day from the
// ruler. The others get a caption: at the left edge if it's overdue, at the right if the ribbon
// runs off there, and below the ribbon if it's in view but needs a date.
type Place = flag | earlier | later | dated | nowhere

fn deadline_place(progress: Progress, window: Span) -> Place {
  due = progress.deadline
  if progress.is_overdue() { return :earlier }
  if window.from < viewing.visible.to < due { return :later }
  if not viewing.visible.has(due - 1) { return :nowhere }
  if words.needs_date(viewing.calendar, due) { :dated } else { :flag }
}

// These are percentages of the board's width. A flag goes to the right of its deadline, and turns
// inward if it has no room there. On a phone, so does any flag that's past the middle.
const flag_width = 4.5
const late_flag_width = 14.0
const phone_middle = 55.0

view Flag(progress: Progress) {
  position = viewing.position(progress.deadline)
  width = if progress.is_late() { late_flag_width } else { flag_width }

  <span
    class="when"
    class.past-middle={position > phone_middle}
    class.inward={position + width > 100.0}
  >
    "{words.time(viewing.calendar, progress.deadline)}{undone(progress)}"
  </span>
}

// What follows a deadline if there's work that it leaves undone.
fn undone(progress: Progress) -> Text {
  if progress.is_overdue() { return " · {words.length(progress.left())} left" }
  if progress.is_late() { " · {words.length(progress.left())} short" } else { "" }
}

fn is_chosen(ticket_id: Int) -> Bool {
  if selection.clash?.trouble is some(:late(id, _)) { return id == ticket_id }
  selection.job == :ticket(ticket_id)
}
