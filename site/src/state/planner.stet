import ../rules/clashes { find_clashes }
import ../rules/plan { Plan }
import ../rules/sample { sample_week }
import ../rules/workload { forecast }

pub var plan = Plan(sample_week())

pub live week = @plan.week()
pub live progress = forecast(@week)
pub live clashes = find_clashes(@week)
