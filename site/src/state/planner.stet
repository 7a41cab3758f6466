import ../rules/changes { Change, changed }
import ../rules/clashes { find_clashes }
import ../rules/plan { Plan }
import ../rules/sample { sample_week }
import ../rules/workload { forecast }
import ./dragging

pub var plan = Plan(sample_week())

pub live week = match dragging.preview {
  some(change) => changed(@plan.week(), change)
  none => @plan.week()
}

pub live progress = forecast(@week)
pub live clashes = find_clashes(@week)
pub live agreed_clashes = find_clashes(@plan.agreed)

pub fn try_out(change: Change) { @plan.try_out(change) }

pub fn keep() { @plan.keep() }

pub fn abandon() { @plan.abandon() }
