import ../rules/slots { Span }
import ../state/viewing

// A box that's laid along a track, over as much of its span as is in view.
pub view Bar(over: Span, children: view(), ...span) {
  shown = over.overlap(viewing.visible) else return
  left = viewing.position(shown.from)
  <span class="bar" style.left="{left}%" style.width="{viewing.position(shown.to) - left}%" ...>
    children()
  </span>
}
