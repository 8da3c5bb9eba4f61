// Deciding the pending proposal, which falls to whichever house or proposer first sees that it can.
import ./show { Show }
import ./store { Store }
import ./timeline { Beat }

// Records a decision if it's time for one, and returns whether it was. `known_begun` is how many
// beats the caller has already seen begin, which is more than the clock says if that was set back.
pub fn record_verdict(store: Store, show: Show, before_look: Moment, known_begun: Beat) -> Bool {
  // The clock is read again, after the folder. So an agreement shows that the proposal was there
  // before its deadline, and that every house will see it before playing that beat.
  claim before Store.record(_, known, decision) {
    last Clock.now returned after_look
      and identical(known, show)
      and show.may_record(show.next_number(), decision, after_look)
      and show.verdict(before_look, max(known_begun, show.timeline.beats_begun(after_look)))
        == decision
  }

  // Even if the clock was set back, it never agrees once the deadline was seen to begin.
  claim before Store.record(_, _, decision) {
    if decision is :agreed(_) and show.pending is :proposal(proposal, _) {
      known_begun <= proposal.deadline
    }
  }

  beats_begun = max(known_begun, show.timeline.beats_begun(Clock.now()))
  decision = show.verdict(before_look, beats_begun) else return false
  store.record(show, decision)
  true
}

// Does the same for a process that has printed no cue, and then reads which decision won.
pub fn settle(store: Store, edit show: Show, before_look: Moment) -> Bool {
  claim before record_verdict(_, known, time, known_begun) {
    identical(known, old show) and time == before_look and known_begun == 0
  }

  if not record_verdict(store, show, before_look, known_begun: 0) { return false }
  store.catch_up(edit show)
  true
}
