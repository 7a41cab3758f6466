import ../rules/plan { Plan }
import ../rules/sample { sample_week }

pub var plan = Plan(sample_week())

pub live week = @plan.week()
