import ../clash_words
import ../rules/clashes { Clash }
import ../state/selection
import ../state/viewing
import ../words
import ./bar { Bar }

// A frame around a clash on the board. Only its badge takes clicks, so that what's under the frame
// can still be dragged.
pub view ClashMark(clash: Clash) {
  label = "{clash_words.headline(clash)}, {words.period(viewing.calendar, clash.span)}"

  <Bar over={clash.span} class="clash-mark" class.chosen={selection.clash == clash}>
    <button
      class="plain"
      aria-label={label}
      data-tip={label}
      on.click={selection.choose_clash(clash)}
    >
      "!"
    </button>
  </Bar>
}
