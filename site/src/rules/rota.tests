import ./clash_finder { find_clashes }
import ./model
import ./slots { last_week }
import ./week { Kind }

// An agent's blocks on a day, in slots from its midnight in UTC.
fn day_in_utc(week: Week, agent: Agent, day: Int) -> List<(Kind, Int, Int)> {
  blocks = week.blocks.values().filter(it => it.owner == agent and it.span.from / 48 == day)
  blocks.map(it => (it.kind, it.span.from - day * 48, it.span.to - day * 48))
}

test "a break is four hours in, or after the phones, or before them if the shift ends too soon" {
  (winter, summer) = (usual_week(10), usual_week(11))
  expect day_in_utc(summer, :tomas, 0) == [(:shift, 15, 31), (:rest, 23, 25)]
  expect day_in_utc(winter, :tomas, 2) == [(:shift, 17, 33), (:phones, 24, 31), (:rest, 31, 33)]
  expect day_in_utc(summer, :tomas, 2) == [(:shift, 15, 31), (:phones, 24, 31), (:rest, 22, 24)]
}

test "every week has January's shifts by the local clock, its phones in UTC, and no clash" {
  january = usual_week(0)
  expect january.blocks.size == 35 + 20 + 35
  for number in 0..=last_week {
    week = usual_week(number)
    expect find_clashes(week) == [] and week.blocks.size == january.blocks.size
    for id, usual in january.blocks {
      office = usual.owner.office
      ahead = model.offset(office, number * 336) - model.offset(office, 0)
      if usual.kind == :phones { expect week.blocks[id] == usual }
      if usual.kind == :shift {
        span = Span { from: usual.span.from - ahead, to: usual.span.to - ahead }
        expect week.blocks[id] == Block { ..usual, span }
      }
    }
  }
}

test "each week is assumed to have just the desk time that it will start with" {
  set_time_limit(120s)
  whole = Span { from: 0, to: slots_per_week }
  for number in 1..=last_week {
    week = usual_week(number)
    for agent in Agent.all {
      own = diary(week, agent)
      real = whole.parts_where(slot => own.is_at_desk(slot))

      // No promise reaches further ahead than this.
      for ahead in 1..=min(number, 3) {
        assumed = whole.parts_where(
          slot => is_assumed_free(number - ahead, agent, ahead * slots_per_week + slot)
        )
        expect assumed == real
      }
    }
  }
}
