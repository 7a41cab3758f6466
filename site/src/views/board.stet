import widgets/tabs
import ../rules/slots { Day, Span, slots_per_hour, workdays }
import ../rules/team { Agent }
import ../state/viewing
import ../words
import ./bar { Bar }
import ./lane { Lane }
import ./legend { Legend }
import ./phone_line { PhoneLine }

const ranges: List<Day?> = [none, 0, 1, 2, 3, 4]

pub view Board() {
  <section class="board" aria-label="Lanes">
    <header><DayTabs/><Legend/></header>
    <tabs.Panel id="range" class="scroller">
      <div class="lanes" class.one-day={viewing.day is not none}>
        <Ruler/>
        <PhoneLine/>
        for agent in Agent.all { <Lane agent={agent}/> }
      </div>
    </tabs.Panel>
  </section>
}

view DayTabs() {
  <tabs.Tabs
    id="range"
    aria-label="Days shown"
    items={ranges}
    selected={viewing.day}
    on.select={viewing.show_day(value)}
  >
    view label(range) {
      if range is some(day) { {words.short_day(day)} } else { "Week" }
    }
  </tabs.Tabs>
}

// Choosing another zone slides the ruler's marks, and leaves everything under them in place.
view Ruler() {
  step = if viewing.day is none { 6 } else { 2 }

  <div class="ruler">
    for day in -1..=workdays {
      local = viewing.zone.day(day)
      <Bar over={local} class="day"><b>{words.short_day(day.floor_mod(7))}</b></Bar>
      for hour in 0..24 by step {
        from = local.from + hour * slots_per_hour
        if viewing.visible.has(from) {
          <Bar over={Span { from, to: from + step * slots_per_hour }} class="hour">
            {hour.zero_pad(2)}
          </Bar>
        }
      }
    }
  </div>
  <div class="line heading"><div class="name muted">"{viewing.zone.city} time"</div></div>
}
