import widgets/tabs
import ../rules/slots { Span, slots_per_hour, workdays }
import ../rules/team { Agent }
import ../state/viewing { Tab }
import ../words
import ./bar { Bar }
import ./lane { Lane }
import ./leave_table { LeaveTable }
import ./legend { Legend }
import ./phone_line { PhoneLine }

const all_tabs: List<Tab> = [:week, :day(0), :day(1), :day(2), :day(3), :day(4), :leave]

pub view Board() {
  <section class="board" aria-label="Board">
    <header>
      <tabs.Tabs
        id="board"
        aria-label="What’s shown"
        items={all_tabs}
        selected={viewing.tab}
        on.select={viewing.show_tab(value)}
      >
        view label(tab) {
          match tab {
            :week => "Week"
            :day(day) => "{words.short_day(day)}"
            :leave => "Who can be off?"
          }
        }
      </tabs.Tabs>
    </header>
    <tabs.Panel id="board" class="scroller">
      if viewing.tab == :leave { <LeaveTable/> } else { <Lanes/> }
    </tabs.Panel>
    if viewing.tab != :leave { <Legend/> }
  </section>
}

view Lanes() {
  <div class="lanes" class.one-day={viewing.day is not none}>
    <Ruler/>
    <PhoneLine/>
    for agent in Agent.all { <Lane agent={agent}/> }
  </div>
}

// Choosing another zone slides the ruler's marks, and leaves everything under them in place.
view Ruler() {
  step = if viewing.day is none { 6 } else { 2 }

  <div class="ruler">
    for day in -1..=workdays {
      <Bar over={viewing.calendar.day(day)} class="day">
        <b>{words.short_day(day.floor_mod(7))}</b>
      </Bar>
      for hour in 0..24 by step {
        from = viewing.calendar.slot_at(day, hour * 100)
        if viewing.visible.has(from) {
          <Bar over={Span { from, to: from + step * slots_per_hour }} class="hour">
            {hour.zero_pad(2)}
          </Bar>
        }
      }
    }
  </div>
  <div class="line heading"><div class="name muted">"{viewing.zone.city} time"</div></div>
}
