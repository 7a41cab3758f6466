import icons { Icon }
import widgets/dialog
import ../rules/team { offices }
import ../state/planner
import ../state/viewing
import ../words
import ./block_form { BlockForm }
import ./next_week { NextWeek }
import ./ticket_form { TicketForm }

pub view Masthead() {
  <header class="masthead">
    <span class="logo"><Icon name={icons.calendar_clock}/></span>
    <hgroup>
      <h1>"Shifts and Ticket Clocks"</h1>
      <p>{words.week_name(planner.week_number)}</p>
    </hgroup>
    <NextWeek/>
    <div class="tools">
      <Tool label="Undo" disabled={not planner.can_undo} on.click={planner.step_back()}>
        <Icon name={icons.undo_2}/>
      </Tool>
      <Tool label="Redo" disabled={not planner.can_redo} on.click={planner.step_forward()}>
        <Icon name={icons.redo_2}/>
      </Tool>
      <Tool label="Start over" on.click={await start_over()}><Icon name={icons.eraser}/></Tool>
    </div>
    <AddButtons/>
    <div class="segmented" role="group" aria-label="Time zone shown">
      for office in offices {
        <button aria-pressed={viewing.zone == office} on.click={viewing.show_zone(office)}>
          {office.city}
        </button>
      }
    </div>
  </header>
}

type Form = closed | ticket | block

view AddButtons() {
  var form = Form.closed

  <div class="tools">
    <button on.click={@form = :ticket}><Icon name={icons.ticket_plus}/>"Add ticket"</button>
    <button on.click={@form = :block}><Icon name={icons.calendar_plus}/>"Add booking"</button>
  </div>
  if @form == :ticket { <TicketForm on.close={@form = :closed}/> }
  if @form == :block { <BlockForm on.close={@form = :closed}/> }
}

view Tool(label: Str, children: view(), ...button) {
  <button class="ghost icon" aria-label={label} data-tip={label} ...>children()</button>
}

fn start_over() {
  detail = "The sample week will replace the agreed week and any trial."
  if await dialog.confirm(
    "Start over?",
    detail: detail,
    accept: "Replace my week",
    is_destructive: true,
  ) {
    planner.start_over()
  }
}
