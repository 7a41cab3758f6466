import widgets/dialog
import ../rules/changes { unused_id }
import ../rules/clocks { Customer }
import ../rules/slots { Span, slots_per_hour, week_end }
import ../rules/team { Agent, Skill, qualified }
import ../rules/week { Block, Kind }
import ../state/planner
import ../state/selection
import ../state/viewing
import ../words
import ./pickers { CustomerPicker, LengthPicker, OwnerPicker, SkillPicker, TimePicker }

table Choice | label: Str   | usual_hours: Int {
  shift      | "Shift"      | 8
  phones     | "Phone duty" | 3
  rest       | "Break"      | 1
  callback   | "Callback"   | 1
}

pub view BlockForm(on.close) {
  var choice = Choice.callback
  var customer = Customer.kranich
  var skill = Skill.billing
  var wanted_owner = Agent.asha
  var wanted_length: Int? = none
  var from = viewing.visible.from + 10 * slots_per_hour

  live needed: Skill? = if @choice == :callback { @skill } else { none }
  live owner = qualified(@wanted_owner, @needed)
  live length = min(@wanted_length else (@choice.usual_hours * slots_per_hour), week_end - @from)
  live span = Span { from: @from, to: @from + @length }
  live kind: Kind = match @choice {
    :shift => :shift
    :phones => :phones
    :rest => :rest
    :callback => :callback(@customer, @skill)
  }

  fn add() {
    id = unused_id(planner.week.blocks)
    planner.try_out(:add_block(Block { owner: @owner, kind: @kind, span: @span }))
    viewing.bring_into_view(@span)
    selection.choose_job(:block(id))
    on.close()
  }

  <dialog.AlertDialog aria-label="New booking" on.close={on.close()}>
    <h2>"New booking"</h2>
    <form on.submit={add()}>
      <div class="segmented" role="group" aria-label="Kind">
        for option in Choice.all {
          <button type="button" aria-pressed={@choice == option} on.click={@choice = option}>
            {option.label}
          </button>
        }
      </div>
      <div class="pair">
        <TimePicker label="Starts" chosen={@from} on.pick={@from = value}/>
        <LengthPicker
          label="Lasts"
          chosen={@length}
          longest={week_end - @from}
          on.pick={@wanted_length = value}
        />
        if @choice == :callback {
          <CustomerPicker chosen={edit @customer}/>
          <SkillPicker chosen={edit @skill}/>
        }
      </div>
      <OwnerPicker chosen={@owner} skill={@needed} on.pick={@wanted_owner = value}/>
      <p class="muted" role="status">
        "Times are {viewing.zone.city}’s. For {@owner.label}, that’s "
        <b>"{words.period(@owner.office.in_week(planner.week_number), @span)}."</b>
      </p>
      <footer>
        <button type="button" on.click={on.close()}>"Cancel"</button>
        <button class="primary">"Add to trial"</button>
      </footer>
    </form>
  </dialog.AlertDialog>
}
