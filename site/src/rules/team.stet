import json { Json }
import ./slots { slots_per_day, slots_per_hour }
import ./zones { Zone }

// Tickets and callbacks each need one of these. Anybody can answer the phones.
pub table Skill | label: Str {
  billing       | "Billing"
  network       | "Network"
  devices       | "Devices"
}

pub table Agent | label: Str | office: Zone {
  asha          | "Asha"     | :bengaluru
  ravi          | "Ravi"     | :bengaluru
  ines          | "Inês"     | :lisbon
  tomas         | "Tomás"    | :lisbon
  marta         | "Marta"    | :lisbon
  noor          | "Noor"     | :toronto
  leo           | "Leo"      | :toronto
}

pub const offices: List<Zone> = [:bengaluru, :lisbon, :toronto]

pub table has_skill(agent: Agent, skill: Skill) -> Bool {
  :asha or :tomas or :marta or :leo | :billing => true
  :ravi or :ines or :marta or :noor | :network => true
  :asha or :ines or :noor or :leo   | :devices => true
  _                                 | _        => false
}

// The agent who's wanted if they can do the job, and otherwise the first who can.
pub fn qualified(wanted: Agent, needed: Skill?) -> Agent {
  skill = needed else return wanted
  if has_skill(wanted, skill) { return wanted }
  Agent.all.first_where(agent => has_skill(agent, skill)) else panic("nobody has this skill")
}

// The phone line is open from 05:00 to 19:00 UTC.
pub fn is_line_open(slot: Int) -> Bool {
  5 * slots_per_hour <= slot.floor_mod(slots_per_day) < 19 * slots_per_hour
}

pub Skill is Json
pub Agent is Json
