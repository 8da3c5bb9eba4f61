// Puts a proposal in the common folder, and stays until it's decided.
import io
import ./agreement { Decision }
import ./show { Show }
import ./store { Store }
import ./timeline { BeatCount, Change }
import ./watcher { Watcher }

// The folder failed once the proposal may have been in it, so the houses may yet agree to it.
pub data LostTrack { number: Int, cause: io.Error }

// Returns the proposal's number and its decision, or none if another proposal is open. Fails with
// a Refusal if the rules don't allow the change.
pub fn propose(folder: Path, change: Change, within: BeatCount) -> (Int, Decision)? {
  // Each decision goes by a time from before the latest look.
  claim before settle(_, _, before_look) {
    last Clock.now returned before_look
      and after Clock.now() returned _ { Store.load returned _ or Store.catch_up returned _ }
  }

  store = Store.open(folder)
  watcher = Watcher.start(folder)
  var before_look = Clock.now()
  var show = store.load()

  // An earlier proposal is left undecided if everyone stopped while it was open.
  _ = settle(store, edit show, before_look)
  if show.pending is not :nothing { return none }
  if show.rules.refusal(change) is some(refusal) { fail refusal }

  number = show.next_number()
  {
    if not store.propose(show, show.proposal_for(change, within, Clock.now())) { return none }

    loop {
      before_look = Clock.now()
      store.catch_up(edit show)
      if show.history.get(number - 1) is some(decision) { return (number, decision) }
      if not settle(store, edit show, before_look) { watcher.wait() }
    }
  } catch io.Error(cause) {
    fail LostTrack { number, cause }
  }
}

// Decides the pending proposal if it's time to, and returns whether it was.
pub fn settle(store: Store, edit show: Show, before_look: Moment) -> Bool {
  // It goes by a time that was read after the folder was.
  claim before Store.record(_, known, decision) {
    last Clock.now returned after_look
      and identical(known, old show)
      and (old show).may_record(known.next_number(), decision, after_look)
      and (old show).verdict(before_look, (old show).timeline.beats_begun(after_look)) == decision
  }

  decision = show.verdict(before_look, show.timeline.beats_begun(Clock.now())) else return false
  store.record(show, decision)
  store.catch_up(edit show)
  true
}
