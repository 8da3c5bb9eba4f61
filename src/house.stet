// One house's controller. It prints a cue for each beat, and deals with proposals in between.
import io
import system
import tasks
import ./agreement
import ./decider
import ./player { Cue, Lead, Player }
import ./sheet { Sheet }
import ./show { Show }
import ./store { Store }
import ./timeline { Beat, Name }
import ./watcher { Watcher }

pub data AlreadyPlaying { name: Name }
pub data UnsuitableSheet { name: Name }
pub data OutputLost { cause: io.Error }

type House {
  name: Name,
  last_beat: Beat?,
  store: Store,
  show: Show,
  player: Player,
  answered: Int = 0,        // The number of the last proposal that it answered.
  announced: Int,           // How many of the decisions are old news.
  complaint: Text? = none,  // The trouble that it last logged, if that isn't over.
}

// Plays until `last_beat`, or for ever. There's nothing to clean up, so any signal may end it.
pub fn play(folder: Path, name: Name, sheet: Sheet, lead: Lead, last_beat: Beat?) {
  store = Store.open(folder)
  watcher = Watcher.start(folder)
  var show = store.load()
  _lock = store.lock_name(show, name) else fail AlreadyPlaying { name }

  player = join(store, edit show, name, sheet, lead)
  var house = House { name, last_beat, store, show, player, announced: show.history.size }
  for pattern in house.show.timeline.patterns_to_come(Clock.now() + lead) {
    house.warn_if_unknown(pattern)
  }

  loop {
    began = Clock.now()
    next_turn = house.take_turn() catch io.Error(failure) {
      house.complain("trouble with the folder, so trying again: {failure}")
      if house.is_finished() { return }
      house.back_off(began)
      continue
    }

    if house.is_finished() { return }
    watcher.wait(next_turn - Clock.now())
  }
}

// Call this with the name locked. An earlier process of that name may have answered until then.
fn join(store: Store, edit show: Show, name: Name, sheet: Sheet, lead: Lead) -> Player {
  claim before Show.admits(_, _, _, _) { Store.catch_up returned _ }
  claim before Store.catch_up(_, _) { Clock.now called }
  claim before decider.settle(_, _, before_look) { Clock.now.calls[0].result == before_look }
  claim if succeeds {
    result.sheet == sheet
      and result.lead == lead
      and any Clock.now() returned now { show.admits(name, sheet, now) }
  }

  before_look = Clock.now()
  store.catch_up(edit show)
  now = Clock.now()
  if not show.admits(name, sheet, now) {
    // An abandoned proposal would keep this house out for ever, if nobody called it off.
    _ = decider.settle(store, edit show, before_look)
    if not show.admits(name, sheet, now) { fail UnsuitableSheet { name } }
  }

  Player.new(sheet, lead, now)
}

fn House.is_after_last(self, beat: Beat) -> Bool { @last_beat is some(last) and beat > last }
fn House.is_finished(self) -> Bool { @is_after_last(@player.next_to_print) }

// Looks at the folder once, and acts on what's there. Returns the time of the next turn, unless the
// folder changes first.
fn House.take_turn(edit self) -> Moment {
  // The clock is read before the folder. So a proposal that this look misses was made after this
  // beat began, and can only be agreed for one that's beyond the notice. An answer that it misses
  // hadn't come by then either.
  claim before Store.catch_up(_, _) { Clock.now called }
  claim before House.take_part(_, before_look) { Clock.now.calls[0].result == before_look }

  // It prints once, from the show as that look left it, and from where the last turn left off.
  claim before House.print_due_cues(house, before_look, latest_reading) {
    House.print_due_cues never called
      and Clock.now.calls[0].result == before_look
      and last Clock.now returned latest_reading
      and last Store.catch_up(_, seen) returned _
      and identical(house.show, seen)
      and identical(house.player, old @player)
  }

  // So the next turn starts after all the cues of this one and of those before it.
  claim @player.next_to_print >= (old @player).next_to_print and @player.lead == (old @player).lead
  claim every House.print(_, cue) returned _ { cue.beat < @player.next_to_print }

  before_look = Clock.now()
  @store.catch_up(edit @show)

  // Any output may hold the house up, so the clock is read again after each. If it were after the
  // look too, a house whose disk takes longer than a beat to read would never print a cue.
  latest_reading = if @announce_decisions() { Clock.now() } else { before_look }
  @print_due_cues(before_look, latest_reading)

  has_written = @take_part(before_look)
  @check_clock(before_look)
  if has_written { before_look } else { @player.wake_time(@show, before_look) }
}

// This doesn't watch the folder, since the draft of a failed write would end that wait at once.
// It goes by when the failed turn began, since a beat may have come during it.
fn House.back_off(self, turn_began: Moment) {
  _ = tasks.sleep(min(@player.wake_time(@show, turn_began) - Clock.now(), watcher.poll_interval))
}

fn House.print_due_cues(edit self, before_look: Moment, latest_reading: Moment) {
  // Each cue is the one that the player gave, for this show and the clock as it was last read.
  claim before House.print(_, cue) { last Player.take_cue returned some(taken) and taken == cue }
  claim before Player.take_cue(_, show, first, latest) {
    identical(show, old @show)
      and first == before_look
      and if Clock.now called { last Clock.now returned latest } else { latest == latest_reading }
  }

  // No cue is printed more than the lead before its beat.
  claim before House.print(_, cue) { cue.time - before_look <= (old @player).lead }

  // Printing can take any time. So only the first can be for a beat that was over by then.
  claim before House.print(_, cue) {
    after House.print(_, _) returned _ { Clock.now called }
      and (House.print never called
        or (last Clock.now returned time
          and cue.beat + 1 >= (old @show).timeline.beats_begun(time)))
  }

  // Each is for a later beat than any before it.
  claim before House.print(_, cue) {
    cue.beat >= (old @player).next_to_print
      and every House.print(_, earlier) returned _ { earlier.beat < cue.beat }
  }

  var reading = latest_reading
  loop {
    invariant every House.print(_, earlier) returned _ { earlier.beat < @player.next_to_print }
    invariant if Clock.now called {
      last Clock.now returned reading
    } else {
      reading == latest_reading
    }

    first_unprinted = @player.next_to_print
    cue = @player.take_cue(@show, before_look, reading) else return
    @report_skipped_beats(first_unprinted, cue.beat)

    // A lead, or a skip, can take the player past the house's last beat.
    if not @is_after_last(cue.beat) { @print(cue) }
    reading = Clock.now()
  }
}

fn House.print(self, cue: Cue) {
  line = "{cue.time} {@name} {cue.beat} {cue.tempo}bpm {cue.pattern} {cue.lights}\n"
  io.write_stdout(line) catch cause { fail OutputLost { cause } }
}

// A house that has printed nothing yet hasn't skipped the beats from before it joined.
fn House.report_skipped_beats(self, first_unprinted: Beat, next: Beat) {
  if 0 < first_unprinted < next { @say("skipped from beat {first_unprinted - 1} to {next}") }
}

// Decides or answers the pending proposal, and returns whether it wrote anything.
fn House.take_part(edit self, before_look: Moment) -> Bool {
  // It goes by the beats that have begun, so its lead takes no time from the others.
  claim before decider.record_verdict(_, show, time, known_begun) {
    identical(show, old @show)
      and time == before_look
      and known_begun == (old @player).begun_at_last_cue
  }

  decider.record_verdict(@store, @show, before_look, @player.begun_at_last_cue)
    or @answer_proposal()
}

// Returns false if there's no proposal that it has yet to answer.
fn House.answer_proposal(edit self) -> Bool {
  // It answers the pending proposal in its own name, and from the sheet that it's playing.
  claim before Store.answer(_, known, name, answer) {
    spec show = old @show
    identical(known, show)
      and name == old @name
      and show.pending is :proposal(proposal, _)
      and answer == agreement.answer(
        show.rules,
        show.timeline,
        proposal,
        (old @player).sheet,
        old @last_beat,
      )
  }

  // It offers no beat that it has been told not to play.
  claim before Store.answer(_, _, _, answer) {
    if answer is :ready(offered) and old @last_beat is some(last) {
      every beat: Beat {
        if offered.has(beat) { beat <= last }
      }
    }
  }

  :proposal(proposal, _) = @show.pending else return false
  number = @show.next_number()
  if @answered == number { return false }

  answer = agreement.answer(@show.rules, @show.timeline, proposal, @player.sheet, @last_beat)
  @store.answer(@show, @name, answer)
  @answered = number
  true
}

// Returns false if there were no new ones.
fn House.announce_decisions(edit self) -> Bool {
  if @announced >= @show.history.size { return false }

  for index in @announced..@show.history.size {
    decision = @show.history[index]
    @say(decision.describe(index + 1))
    :agreed(agreed) = decision else continue
    if agreed.change.pattern is some(pattern) { @warn_if_unknown(pattern) }
    if agreed.beat < @player.next_to_print {
      @say("beat {agreed.beat} was already played, so the street's clocks must be wrong")
    }
  }

  @announced = @show.history.size
  true
}

fn House.warn_if_unknown(self, pattern: Name) {
  if not @player.sheet.knows(pattern) {
    @say("the sheet doesn't have {pattern}, so the lights are off while it plays")
  }
}

// Complains while the clock is behind the last cue. Otherwise, any earlier trouble is over.
fn House.check_clock(edit self, now: Moment) {
  if @show.timeline.beats_begun(now) < @player.begun_at_last_cue {
    @complain("the clock was set back, so waiting for beat {@player.next_to_print}")
  } else {
    @complaint = none
  }
}

fn House.complain(edit self, message: Str) {
  if @complaint != message { @say(message) }
  @complaint = message
}

fn House.say(self, message: Str) { Log.line(system.unquoted_line("{@name}: {message}")) }
