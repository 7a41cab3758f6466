import ../rules/clashes { Clash }
import ../rules/offers { find_remedies }
import ./planner
import ./viewing

var chosen_clash: Clash? = none

// The selection follows a clash that shrinks, and lapses once it's settled.
pub live clash: Clash? = if @chosen_clash is some(chosen) { what_is_left(chosen) } else { none }

// These follow the week, so an offer that's on show is never out of date.
pub live remedies = if @clash is some(clash) { find_remedies(planner.week, clash) } else { [] }
pub live offers = @remedies.flat_map(remedy => remedy.offers())

fn what_is_left(chosen: Clash) -> Clash? {
  planner.clashes.filter(it => it.is_part_of(chosen)).max_by(it => it.size())
}

pub fn choose_clash(chosen: Clash) {
  @chosen_clash = chosen
  viewing.bring_into_view(chosen.span)
  Window.scroll_into_view("open-clash")
}

pub fn clear() { @chosen_clash = none }
