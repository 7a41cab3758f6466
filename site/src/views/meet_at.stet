import ../rules/answers { Offer }
import ./pickers { TimeList }

// The times at which an offer's handover could be held, and a note if any of its stretch is left
// out.
pub view MeetAt(offer: Offer, times: [Int], on.pick: Int) {
  :hand_over(_, some(handover)) = offer.change else return
  stretch = offer.stretch else return

  if times.size > 1 {
    <label>"Meet at"<TimeList chosen={handover.at} times={times} on.pick={on.pick(value)}/></label>
  }
  if 0 < times.size < stretch.length() {
    <small>"The rest of that stretch would cause a clash, or wouldn’t help."</small>
  }
}
