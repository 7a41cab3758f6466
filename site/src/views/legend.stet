import ../state/viewing

pub view Legend() {
  <ul class="legend agent" aria-label="Key">
    <li><i class="key-shift"></i>"Shift"</li>
    <li><i class="key-phones"></i>"Phones"</li>
    <li><i class="key-rest"></i>"Break"</li>
    <li><i class="key-callback"></i>"Callback"</li>
    <li><i class="key-handover"></i>"Handover"</li>
    <li><i class="key-ticking"></i>"Clock ticking"</li>
    <li><i class="key-paused"></i>"Paused"</li>
    <li><i class="key-work"></i>"Work on it"</li>
    <li><i class="key-deadline"></i>"Deadline"</li>
    <li class="hint">
      if viewing.day is none {
        "Open a day to drag breaks and phone duty."
      } else {
        "Drag an edge to resize. The arrow keys work too."
      }
    </li>
  </ul>
}
