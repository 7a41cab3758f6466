import icons { Icon }
import widgets/dialog
import ../clash_words
import ../rules/moving_on { Preview, preview }
import ../rules/slots { last_week }
import ../state/planner
import ../state/viewing
import ../words

pub view NextWeek() {
  var shown: Preview? = none

  task close_when_the_plan_changes {
    restart on planner.plan

    @shown = none
  }

  <div class="next-week">
    <button
      disabled={not planner.plan.can_move_on()}
      aria-describedby="next-week-note"
      on.click={@shown = preview(planner.plan.agreed)}
    >
      <Icon name={icons.calendar_arrow_up}/>"Start next week"
    </button>
    <small id="next-week-note" class="muted">
      if planner.week_number == last_week {
        "This is the planner’s last week."
      } else if planner.plan.is_on_trial() {
        "Keep or abandon the trial first."
      } else {
        "You’ll see a preview first."
      }
    </small>
  </div>
  if @shown is some(shown) { <PreviewDialog shown={shown} on.close={@shown = none}/> }
}

view PreviewDialog(shown: Preview, on.close) {
  calendar = viewing.zone.in_week(shown.next.number)

  fn confirm() {
    planner.move_on(shown)
    on.close()
  }

  <dialog.AlertDialog aria-label="Preview of next week" on.close={on.close()}>
    // The focus starts here, so that a long preview doesn't open at its end.
    <h2 tabindex="-1" autofocus>"Start {words.week_name(shown.next.number)}?"</h2>
    <p class="muted">
      "It has the usual shifts and phone rota. No edits, callbacks or leave carry over."
    </p>
    <Part
      heading={shown.carried.size.with_noun("ticket is carried", "tickets are carried")}
      class="carried"
    >
      for progress in shown.carried {
        ticket = progress.ticket
        <li class.overdue={progress.is_overdue()}>
          <b>"#{progress.id} {ticket.title}"</b>
          <small>{words.due_line(calendar, progress, "{words.length(ticket.effort)} left")}</small>
        </li>
      }
    </Part>
    <Part
      heading="It opens with {shown.clashes.size.with_noun("clash", "clashes")}"
      class="warnings"
    >
      for i, clash in shown.clashes key i {
        <li>
          <b>{clash_words.headline(clash)}</b>
          <small>{clash_words.detail(shown.next, shown.carried, calendar, clash)}</small>
        </li>
      }
    </Part>
    <Part heading={shown.closed.size.with_noun("ticket closes", "tickets close")} class="closed">
      for id in shown.closed.keys().sorted() { <li>"#{id} {shown.closed[id].title}"</li> }
    </Part>
    <footer>
      <button on.click={on.close()}>"Cancel"</button>
      <button class="primary" on.click={confirm()}>"Confirm"</button>
    </footer>
  </dialog.AlertDialog>
}

view Part(heading: Str, children: view(), ...section) {
  <section ...><h3>{heading}</h3><ul>children()</ul></section>
}
