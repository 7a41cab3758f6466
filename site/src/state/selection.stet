import ../rules/clashes { Clash }
import ../rules/offers { find_remedies }
import ../rules/week { Job }
import ./planner
import ./viewing

type Choice = nothing | clash(Clash) | job(Job)

var choice = Choice.nothing

pub live job: Job? = if @choice is :job(chosen) and planner.week.owner_of(chosen) is not none {
  chosen
} else {
  none
}

// The selection follows a clash that shrinks, grows or slides, and lapses once it's settled.
pub live clash: Clash? = if @choice is :clash(chosen) { what_is_left(chosen) } else { none }

// These follow the week, so an offer that's on show is never out of date.
pub live remedies = if @clash is some(clash) { find_remedies(planner.week, clash) } else { [] }
pub live offers = @remedies.flat_map(remedy => remedy.offers())

fn what_is_left(chosen: Clash) -> Clash? {
  planner.clashes.filter(it => it.overlaps(chosen)).max_by(it => (it.is_part_of(chosen), it.size()))
}

pub fn choose_clash(chosen: Clash) {
  @choice = :clash(chosen)
  viewing.bring_into_view(chosen.span)
  Window.scroll_into_view("open-clash")
}

pub fn choose_job(chosen: Job) {
  @choice = :job(chosen)
  Window.scroll_into_view("inspector")
}

pub fn clear() { @choice = :nothing }

// The same id or slot means something else on another week's board.
task clear_when_the_week_changes {
  restart on planner.week_number

  clear()
}
