// A drag is only a preview until it's let go, so interrupting one leaves nothing to put back.
import page
import ../rules/changes { Change }
import ../rules/slots { Period, week_end }
import ../rules/stretching { Handle, pulled }
import ./planner
import ./selection
import ./viewing

// A click may slip by less than this many pixels, which can be half an hour on the week's board.
const least_drag = 4.0

data Grip {
  pointer: Int,
  block_id: Int,
  handle: Handle,
  origin: Period,
  origin_x: F64,
  span: Period,
}

var grip: Grip? = none

pub live held_id: Int? = @grip?.block_id

pub live preview: Change? = if @grip is some(grip) and grip.span != grip.origin {
  :place_block(grip.block_id, grip.span)
} else {
  none
}

pub fn grab(press: PointerEvent, block_id: Int, handle: Handle) {
  if press.button != 0 or @grip is not none { return }
  origin = planner.week.blocks[block_id].span
  @grip = Grip {
    pointer: press.id,
    block_id,
    handle,
    origin,
    origin_x: press.client_x,
    span: origin,
  }
}

pub fn follow(pointer: PointerEvent) {
  held = @grip else return
  if pointer.id != held.pointer { return }
  track = page.rect(".ruler") else return
  pixels = pointer.client_x - held.origin_x
  if held.span == held.origin and pixels.abs() < least_drag { return }
  slots = pixels / track.width * F64(viewing.visible.length())
  distance = slots.round().to_int_clamped(-week_end, week_end)
  @grip = Grip { ..held, span: pulled(held.origin, held.handle, distance, viewing.visible) }
}

// A block that's let go where it was picked up has been clicked.
pub fn release(pointer: PointerEvent) {
  held = @grip else return
  if pointer.id != held.pointer { return }
  match @preview {
    some(change) => planner.try_out(change)
    none => selection.choose_job(:block(held.block_id))
  }

  cancel()
}

pub fn cancel() { @grip = none }

// The arrow keys slide a block, and with Shift they move its end.
pub fn nudge(key: KeyEvent, block_id: Int) {
  if key.alt or key.ctrl or key.meta or @grip is not none { return }
  distance = match key.key {
    "ArrowLeft" => -1
    "ArrowRight" => 1
    else => return
  }

  key.prevent_default()
  handle: Handle = if key.shift { :end } else { :whole }
  span = pulled(planner.week.blocks[block_id].span, handle, distance, viewing.visible)
  planner.try_out(:place_block(block_id, span))
}

task cancel_when_the_board_changes {
  restart on viewing.tab, planner.plan

  cancel()
}

// A button that's let go in another window is never reported.
task cancel_when_the_window_is_left {
  loop {
    await Window.wait_for(["blur"])
    cancel()
  }
}
