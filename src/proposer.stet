// Puts a proposal in the common folder, and stays until it's decided.
import io
import ./agreement { Decision }
import ./decider
import ./store { Store }
import ./timeline { BeatCount, Change }
import ./watcher { Watcher }

// The folder failed once the proposal may have been in it, so the houses may yet agree to it.
pub data LostTrack { number: Int, cause: io.Error }

// Returns the proposal's number and its decision, or none if another proposal is open. Fails with
// a Refusal if the rules don't allow the change.
pub fn propose(folder: Path, change: Change, within: BeatCount) -> (Int, Decision)? {
  // Each decision goes by a time from before the latest look.
  claim before decider.settle(_, _, before_look) {
    last Clock.now returned before_look
      and after Clock.now() returned _ { Store.load returned _ or Store.catch_up returned _ }
  }

  store = Store.open(folder)
  watcher = Watcher.start(folder)
  var before_look = Clock.now()
  var show = store.load()

  // An earlier proposal is left undecided if everyone stopped while it was open.
  _ = decider.settle(store, edit show, before_look)
  if show.pending is not :nothing { return none }
  if show.rules.refusal(change) is some(refusal) { fail refusal }

  number = show.next_number()
  {
    if not store.propose(show, show.proposal_for(change, within, Clock.now())) { return none }

    loop {
      before_look = Clock.now()
      store.catch_up(edit show)
      if show.history.get(number - 1) is some(decision) { return (number, decision) }
      if not decider.settle(store, edit show, before_look) { watcher.wait() }
    }
  } catch io.Error(cause) {
    fail LostTrack { number, cause }
  }
}
