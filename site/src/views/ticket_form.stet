import widgets/dialog
import ../rules/changes { unused_id }
import ../rules/clocks { Allowance, Customer, TicketClock, max_allowance }
import ../rules/slots { board_start, slots_per_hour }
import ../rules/team { Agent, Skill, qualified }
import ../rules/week { Effort, Ticket, max_effort }
import ../state/planner
import ../state/selection
import ../state/viewing
import ../words
import ./pickers { CustomerPicker, LengthPicker, OwnerPicker, SkillPicker, TimePicker }

pub view TicketForm(on.close) {
  var title = ""
  var skill = Skill.billing
  var wanted_owner = Agent.asha
  var effort: Effort = 2 * slots_per_hour
  var customer = Customer.kranich
  var starts = viewing.visible.from
  var allowance: Allowance = 16 * slots_per_hour

  live owner = qualified(@wanted_owner, @skill)
  live clock = TicketClock {
    customer: @customer,
    starts: board_start(planner.week_number) + @starts,
    allowance: @allowance,
  }

  live window = @clock.window(planner.week_number)

  fn add() {
    id = unused_id(planner.week.tickets)
    ticket = Ticket {
      title: @title.trim(),
      skill: @skill,
      clock: @clock,
      effort: @effort,
      owner: @owner,
    }

    planner.try_out(:open_ticket(ticket))
    viewing.bring_into_view(@window)
    selection.choose_job(:ticket(id))
    on.close()
  }

  <dialog.AlertDialog aria-label="New ticket" on.close={on.close()}>
    <h2>"New ticket"</h2>
    <form on.submit={add()}>
      <label>"Title" <input autofocus maxlength="60" value={edit @title}/></label>
      <div class="pair">
        <CustomerPicker chosen={edit @customer}/>
        <SkillPicker chosen={edit @skill}/>
        <TimePicker label="Clock starts" chosen={@starts} on.pick={@starts = value}/>
        <LengthPicker
          label="Promised within"
          chosen={@allowance}
          longest={max_allowance}
          on.pick={@allowance = value}
        />
        <OwnerPicker chosen={@owner} skill={@skill} on.pick={@wanted_owner = value}/>
        <LengthPicker
          label="Work needed"
          chosen={@effort}
          longest={max_effort}
          on.pick={@effort = value}
        />
      </div>
      <p class="muted" role="status">
        "Ticks: {words.support_hours(@customer)}. "
        <b>"{words.due(viewing.calendar, @window.to)}."</b>
        " The start and the deadline are in {viewing.zone.city} time."
      </p>
      <footer>
        <button type="button" on.click={on.close()}>"Cancel"</button>
        <button class="primary" disabled={@title.is_blank()}>"Add to trial"</button>
      </footer>
    </form>
  </dialog.AlertDialog>
}
