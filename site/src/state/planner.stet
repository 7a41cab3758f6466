// The saved plan, its history, and all that's worked out from it.
import storage
import extra/undo
import widgets/toasts
import ../rules/answers { Offer }
import ../rules/changes { Change, changed }
import ../rules/clash_finder { find_clashes }
import ../rules/clashes { Clash }
import ../rules/moving_on { Preview }
import ../rules/plan { Plan }
import ../rules/sample { sample_week }
import ../rules/time_off
import ../rules/workload { forecast }
import ./dragging

live saved = storage.slot("plan", Plan(sample_week()), on.outside_change: forget_history())
var history = undo.History<Plan>.new(max_steps: 200)

pub live plan = @saved.value
pub live week_number = @plan.week().number

pub live week = match dragging.preview {
  some(change) => changed(@plan.week(), change)
  none => @plan.week()
}

pub live progress = forecast(@week)
pub live overdue = @progress.filter(it => it.is_overdue())
pub live clashes = find_clashes(@week)
pub live agreed_clashes = find_clashes(@plan.agreed)

// This plays the week out 35 times, so it doesn't follow a drag until that's let go.
pub live leave_costs = time_off.leave_costs(@plan.week())

pub live can_undo = @history.can_undo()
pub live can_redo = @history.can_redo()
pub live is_unreadable = @saved.is_unreadable

pub fn try_out(change: Change) { update(it => it.try_out(change)) }

pub fn accept(clash: Clash, offer: Offer) {
  var is_taken = false
  update(it => is_taken = it.accept(clash, offer))
  if not is_taken {
    toasts.show("That offer doesn’t fit the week as it stands, so it wasn’t taken.")
  }
}

pub fn keep() {
  update(it => it.keep())
  toasts.show("Kept. This is now the agreed week.", kind: :success)
}

pub fn abandon() {
  update(it => it.abandon())
  toasts.show("The week is back as it was.")
}

pub fn move_on(shown: Preview) {
  var has_moved = false
  update(it => has_moved = it.move_on(shown))
  if has_moved {
    toasts.show("The new week has started.", kind: :success)
  } else {
    toasts.show("The plan has changed since that preview, so nothing was started.")
  }
}

pub fn start_over() { update(it => it = Plan(sample_week())) }

pub fn step_back() { save(it => @history.undo(edit it)) }

pub fn step_forward() { save(it => @history.redo(edit it)) }

fn update(make_change: fn(edit Plan)) {
  save(it => {
    @history.change(edit it, make_change)
    true
  })
}

// Another tab may have saved since this one last heard, so every save starts from what's stored.
// `make_change` says whether there's anything to save.
fn save(make_change: fn(edit Plan) -> Bool) {
  @saved.read_again()
  var next = copy @plan
  if make_change(edit next) { @saved.set(next) }
}

// Undo would otherwise erase what another tab has just done.
fn forget_history() { @history.clear() }
