import widgets/dialog
import ../rules/changes { unused_id }
import ../rules/clocks { Allowance, Customer, TicketClock, max_allowance, max_weeks_before }
import ../rules/slots { Span, board_start, slots_per_hour, slots_per_week, week_end }
import ../rules/team { Agent, Skill, qualified }
import ../rules/week { Effort, Ticket, max_effort }
import ../state/planner
import ../state/selection
import ../state/viewing
import ../words
import ./pickers { CustomerPicker, LengthPicker, OwnerPicker, SkillPicker, TimePicker }

pub view TicketForm(on.close) {
  var title = ""
  var skill = Skill.billing
  var wanted_owner = Agent.asha
  var effort: Effort = 2 * slots_per_hour
  var customer = Customer.kranich
  var starts = viewing.visible.from
  var allowance: Allowance = 16 * slots_per_hour

  live owner = qualified(@wanted_owner, @skill)
  live clock = TicketClock {
    customer: @customer,
    starts: board_start(planner.week_number) + @starts,
    allowance: @allowance,
  }

  live window = @clock.window(planner.week_number)
  live weeks_before = -@starts.floor_div(slots_per_week)
  live choices = possible_starts(@weeks_before)

  // The start keeps its place in the week, unless that's a weekend which the board doesn't have.
  fn open_earlier(weeks: Int) {
    Span { from, to } = possible_starts(weeks)
    @starts = min(from + @starts.floor_mod(slots_per_week), to - 1)
  }

  fn add() {
    id = unused_id(planner.week.tickets)
    ticket = Ticket {
      title: @title.trim(),
      skill: @skill,
      clock: @clock,
      effort: @effort,
      owner: @owner,
    }

    planner.try_out(:open_ticket(ticket))

    // An overdue ticket is in its lane whichever day is shown.
    if @window.to > 0 { viewing.bring_into_view(@window) }
    selection.choose_job(:ticket(id))
    on.close()
  }

  <dialog.AlertDialog aria-label="New ticket" on.close={on.close()}>
    <h2>"New ticket"</h2>
    <form on.submit={add()}>
      <label>"Title" <input autofocus maxlength="60" value={edit @title}/></label>
      <div class="pair">
        <CustomerPicker chosen={edit @customer}/>
        <SkillPicker chosen={edit @skill}/>
        <label class="whole-row">
          "Opened"
          <select value={@weeks_before} on.change={open_earlier(value)}>
            <option value="0">"This week"</option>
            for weeks in 1..=max_weeks_before {
              <option value="{weeks}">
                "Week of {words.week_name(planner.week_number - weeks)}"
              </option>
            }
          </select>
        </label>
        <TimePicker
          label="Clock starts"
          chosen={@starts}
          earliest={@choices.from}
          latest={@choices.to - 1}
          on.pick={@starts = value}
        />
        <LengthPicker
          label="Promised within"
          chosen={@allowance}
          longest={max_allowance}
          on.pick={@allowance = value}
        />
        <OwnerPicker chosen={@owner} skill={@skill} on.pick={@wanted_owner = value}/>
        <LengthPicker
          label="Work needed"
          chosen={@effort}
          longest={max_effort}
          on.pick={@effort = value}
        />
      </div>
      <p class="muted" role="status">
        "Ticks: {words.support_hours(@customer)}. "
        <b>"{words.due(viewing.calendar, @window.to)}."</b>
        " The start and the deadline are in {viewing.zone.city} time."
        if @weeks_before > 0 { " The work needed is what’s left as the board starts." }
      </p>
      <footer>
        <button type="button" on.click={on.close()}>"Cancel"</button>
        <button class="primary" disabled={@title.is_blank()}>"Add to trial"</button>
      </footer>
    </form>
  </dialog.AlertDialog>
}

// Starts are listed a week at a time, since all five weeks' would be too many to scroll through.
fn possible_starts(weeks_before: Int) -> Span {
  from = -weeks_before * slots_per_week
  Span { from, to: min(from + slots_per_week, week_end) }
}
