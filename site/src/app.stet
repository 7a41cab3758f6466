import icons { Icon }
import widgets/tooltips
import ./rules/team { offices }
import ./state/dragging
import ./state/viewing
import ./views/board { Board }
import ./views/clash_list { ClashList }
import ./views/trial_card { TrialCard }

view Page() {
  <div
    class="page"
    on.pointerup={dragging.release(event)}
    on.pointercancel={dragging.cancel()}
    on.keydown.escape={dragging.cancel()}
  >
    <Masthead/>
    <main>
      <Board/>
      <aside><TrialCard/><ClashList/></aside>
    </main>
    <tooltips.Tooltips/>
  </div>
}

view Masthead() {
  <header class="masthead">
    <span class="logo"><Icon name={icons.calendar_clock}/></span>
    <hgroup>
      <h1>"Shifts and Ticket Clocks"</h1>
      <p>"11–15 January 2027"</p>
    </hgroup>
    <div class="segmented" role="group" aria-label="Time zone shown">
      for office in offices {
        <button aria-pressed={viewing.zone == office} on.click={viewing.show_zone(office)}>
          {office.city}
        </button>
      }
    </div>
  </header>
}
