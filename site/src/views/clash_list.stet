import icons { Icon }
import ../clash_words
import ../rules/clashes { Clash }
import ../state/planner
import ../state/selection
import ../state/viewing
import ../words
import ./remedies { Remedies }

pub view ClashList() {
  count = planner.clashes.size

  <section class="panel" aria-label="Clashes" tabindex="-1">
    <h2 aria-live="polite">
      if count == 0 { "No clashes" } else { {count.with_noun("clash", "clashes")} }
    </h2>
    if count == 0 {
      <p class="all-clear">
        <Icon name={icons.party_popper}/>
        if planner.overdue.is_empty() {
          "Every promise is kept, and the phones are covered."
        } else {
          "Apart from what’s overdue, every promise is kept, and the phones are covered."
        }
      </p>
    } else if selection.clash is none {
      <p class="muted">"Select one to see who could help."</p>
    }
    <ul>
      for i, clash in planner.clashes key i { <ClashCard clash={clash}/> }
    </ul>
  </section>
}

view ClashCard(clash: Clash) {
  is_open = selection.clash == clash

  <li class="clash" class.open={is_open} id={if is_open { "open-clash" } else { none }}>
    <button
      class="plain summary"
      aria-expanded={is_open}
      on.click={if is_open { selection.clear() } else { selection.choose_clash(clash) }}
    >
      <span class="symbol">
        match clash.trouble {
          :late(_, _) => <Icon name={icons.alarm_clock}/>
          :double_booked(_, _, _) => <Icon name={icons.layers}/>
          :absent(_, _) | :unbriefed(_, _) => <Icon name={icons.user_x}/>
          :uncovered => <Icon name={icons.phone_missed}/>
        }
      </span>
      <span class="text">
        <b class="headline">{clash_words.headline(clash)}</b>
        <small class="detail">
          {clash_words.detail(planner.week, planner.progress, viewing.calendar, clash)}
        </small>
      </span>
      if clash.is_new(planner.agreed_clashes) {
        <span class="badge danger">{novelty(clash, planner.agreed_clashes)}</span>
      }
    </button>
    if is_open { <Remedies/> }
  </li>
}

fn novelty(clash: Clash, agreed: [Clash]) -> Text {
  if agreed.any(it => it.is_part_of(clash)) { return "Worse" }
  if agreed.any(it => it.overlaps(clash)) { "Moved" } else { "New" }
}

// Nothing on this board can save these tickets, so they're kept apart from the clashes.
pub view OverdueList() {
  if planner.overdue.is_empty() { return }

  <section class="panel" aria-label="Overdue tickets">
    <h2>"{planner.overdue.size} overdue"</h2>
    <ul>
      for progress in planner.overdue {
        (id, ticket) = (progress.id, progress.ticket)
        <li class="overdue-ticket">
          <button class="plain summary" on.click={selection.choose_job(:ticket(id))}>
            <span class="symbol"><Icon name={icons.alarm_clock_off}/></span>
            <span class="text">
              <b>"#{id} has {words.length(progress.left())} of work left"</b>
              <small class="detail">
                {words.due_line(viewing.calendar, progress, ticket.title)}
              </small>
            </span>
          </button>
        </li>
      }
    </ul>
  </section>
}
