// The invented week that the planner opens with. It has three clashes to practice on.
import ./changes { apply }
import ./clocks { Customer, TicketClock }
import ./rota { usual_week }
import ./slots { Span, slots_per_hour }
import ./team { Agent, Skill }
import ./week { Block, Kind, Ticket, Week }

pub fn sample_week() -> Week {
  var week = usual_week(0)
  start_leo_late(edit week)
  add(edit week, :asha, :callback(:orchid, :billing), 1, 1400, 1500)
  add(edit week, :marta, :callback(:kranich, :billing), 1, 1400, 1500)
  add(edit week, :ines, :callback(:azulejo, :devices), 2, 1430, 1530)
  add(edit week, :ravi, :callback(:monsoon, :network), 3, 1600, 1700)
  add(edit week, :leo, :callback(:prairie, :billing), 3, 1100, 1200)
  add(edit week, :tomas, :callback(:maple, :billing), 4, 1500, 1600)
  add_tickets(edit week.tickets)
  week
}

fn start_leo_late(edit week: Week) {
  late = local_span(:leo, 4, 1130, 1800)
  for id, it in copy week.blocks {
    if it.owner == :leo and it.kind == :shift and it.span.meets(late) {
      week.blocks[id].span = late
    }
  }
}

fn add_tickets(edit tickets: Map<Int, Ticket>) {
  tickets[401] = ticket("Scanner won't pair", :devices, :asha, 5, clock(:orchid, 0, 900, 16))
  tickets[402] = ticket("Tax missing on invoices", :billing, :asha, 6, clock(:monsoon, 2, 1000, 20))
  tickets[403] = ticket("Depot VPN drops", :network, :ravi, 8, clock(:orchid, 0, 900, 24))
  tickets[404] = ticket("Move the firewall", :network, :ravi, 4, clock(:kranich, 2, 1300, 16))
  tickets[405] = ticket("Key cards rejected", :devices, :ines, 6, clock(:azulejo, 0, 800, 20))
  tickets[406] = ticket("Shop Wi-Fi is slow", :network, :ines, 6, clock(:kranich, 1, 1300, 16))
  tickets[407] = ticket("Charged twice", :billing, :tomas, 5, clock(:kranich, 0, 900, 24))
  tickets[408] = ticket("Year-end statement", :billing, :tomas, 4, clock(:azulejo, 2, 800, 32))
  tickets[409] = ticket("Mail is bouncing", :network, :marta, 5, clock(:maple, 0, 900, 20))
  tickets[410] = ticket("Change of plan", :billing, :marta, 3, clock(:prairie, 3, 800, 24))
  tickets[411] = ticket("Ward router swap", :network, :noor, 5, clock(:harbor, 2, 1800, 24))
  tickets[412] = ticket("Till printer jams", :devices, :noor, 7, clock(:maple, 0, 900, 16))
  tickets[413] = ticket("Refund is stuck", :billing, :leo, 6, clock(:prairie, 0, 800, 16))
  tickets[414] = ticket("Tablets won't update", :devices, :leo, 7, clock(:maple, 2, 900, 20))
}

fn add(edit week: Week, owner: Agent, kind: Kind, day: Int, from: Int, to: Int) {
  apply(edit week, :add_block(Block { owner, kind, span: local_span(owner, day, from, to) }))
}

fn local_span(agent: Agent, day: Int, from: Int, to: Int) -> Span {
  office = agent.office.in_week(0)
  Span { from: office.slot_at(day, from), to: office.slot_at(day, to) }
}

fn clock(customer: Customer, day: Int, time: Int, hours: Int) -> TicketClock {
  TicketClock {
    customer,
    starts: customer.zone.in_week(0).slot_at(day, time),
    allowance: hours * slots_per_hour,
  }
}

fn ticket(title: Str, skill: Skill, owner: Agent, hours: Int, promise: TicketClock) -> Ticket {
  Ticket { title, skill, owner, effort: hours * slots_per_hour, clock: promise }
}
