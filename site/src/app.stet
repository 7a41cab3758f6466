import widgets/dialog
import widgets/shortcuts { Command }
import widgets/toasts
import widgets/tooltips
import ./state/dragging
import ./state/planner
import ./state/selection
import ./views/board { Board }
import ./views/clash_list { ClashList, OverdueList }
import ./views/inspector { Inspector }
import ./views/masthead { Masthead }
import ./views/trial_card { TrialCard }

type Shortcut = undo | redo | dismiss

const commands: List<Command<Shortcut>> = [
  Command { id: :undo, label: "Undo", keys: "mod+z" },
  Command { id: :redo, label: "Redo", keys: "mod+shift+z" },
  Command { id: :dismiss, label: "Drop a drag or the selection", keys: "escape" },
]

view Page() {
  var listener = shortcuts.Listener()

  <div
    class="page"
    on.pointerup={dragging.release(event)}
    on.pointercancel={dragging.cancel()}
    on.keydown={if @listener.press(event, commands) is some(shortcut) { run(shortcut) }}
  >
    <Masthead/>
    if planner.is_unreadable {
      <p class="alert warning" role="alert">
        "Your saved week couldn’t be read, so this is the sample week."
      </p>
    }
    <main>
      <Board/>
      <aside><TrialCard/><Inspector/><ClashList/><OverdueList/></aside>
    </main>
    <dialog.ConfirmDialog/>
    <toasts.ToastList/>
    <tooltips.Tooltips/>
  </div>
}

fn run(shortcut: Shortcut) {
  match shortcut {
    :undo => planner.step_back()
    :redo => planner.step_forward()
    :dismiss => if dragging.held_id is none { selection.clear() } else { dragging.cancel() }
  }
}
