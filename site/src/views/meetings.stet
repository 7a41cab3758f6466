import icons { Icon }
import ../clash_words
import ../rules/diaries { diary }
import ../rules/team { Agent }
import ../state/planner
import ../state/selection
import ../state/viewing
import ../words
import ./bar { Bar }

// The handovers that an agent is in, and the stretches in which one is on offer.
pub view Meetings(agent: Agent) {
  for i, booking in diary(planner.week, agent).bookings key i {
    :handover(job) = booking.purpose else continue
    name = clash_words.job_name(planner.week, job)
    label = "{agent.label}’s handover of {name}, {words.period(viewing.calendar, booking.span)}"
    <Bar over={booking.span} class="handover">
      <button
        class="plain"
        aria-label={label}
        data-tip={label}
        on.click={selection.choose_job(job)}
      >
        <Icon name={icons.arrow_up_down}/>
      </button>
    </Bar>
  }
  for i, (colleague, offer) in selection.offers key i {
    stretch = offer.stretch else continue
    is_giver = offer.change is :hand_over(job, _) and planner.week.owner_of(job) == agent
    if is_giver or colleague == agent { <Bar over={stretch} class="offered"/> }
  }
}
