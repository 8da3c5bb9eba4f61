// Which cue a house plays when.
import ./sheet { Sheet }
import ./show { Show }
import ./timeline {
  Beat, Name, Tempo, Timeline, a_beat_that_has_begun_is_counted, beats_come_in_order,
  the_count_never_runs_backward,
}

pub data Cue { beat: Beat, time: Moment, tempo: Tempo, pattern: Name, lights: Text }

// How long before its beat a house prints a cue, if it can.
pub type Lead = Duration where 0s <= it <= 5s, "must be from 0s to 5s"

// With a lead, the next beat to print runs ahead of the beats that have begun. Deadlines and the
// notice go only by those that have begun.
pub type Player {
  pub readonly sheet: Sheet,
  pub readonly lead: Lead,
  joined: Moment,
  pub readonly next_to_print: Beat = 0,      // The beat after that of the last cue.
  pub readonly begun_at_last_cue: Beat = 0,  // How many beats had begun when that cue was taken.
}
  claim if @lead == 0s { @begun_at_last_cue == @next_to_print }

pub fn Player.new(sheet: Sheet, lead: Lead, joined: Moment) -> Player {
  Player { sheet, lead, joined }
}

// Returns the next cue that's due, once. Several may be due at a time. Only `before_look` can
// say what's due and safe to print. The house may have been held up since then, so
// the `latest_reading` of the clock says which beats are over.
pub fn Player.take_cue(edit self, show: Show, before_look: Moment, latest_reading: Moment) -> Cue? {
  spec later = max(before_look, latest_reading)

  // No beat is played twice, out of order, more than the lead early, when it's over, or while a
  // decision could still affect it.
  claim if result is some(cue) {
    old @next_to_print <= cue.beat < @next_to_print
      and cue.time - before_look <= @lead
      and cue.beat + 1 >= show.timeline.beats_begun(before_look)
      and cue.beat + 1 >= show.timeline.beats_begun(latest_reading)
      and show.is_settled(cue.beat, before_look)
  } else {
    identical(self, old self)
  }

  // Nor is one that was less than the lead away when the house joined.
  claim if result is some(cue) { cue.time.ms() >= (@joined + @lead).ms() }

  // Any other beat is played as soon as it's within the lead, and none is passed over.
  claim every beat: Beat {
    if (old self).wants(show.timeline, beat, later) {
      beat + 1 >= @next_to_print
        and if show.timeline.time_of(beat) <= (before_look + @lead).ms()
            and show.is_settled(beat, before_look) {
              result is not none
            }
    }
  }

  // A cue depends only on the history and the sheet, and not on the lead or when the house joined.
  claim if result is some(cue) { cue == cue_for(show.timeline, @sheet, cue.beat) }

  // Playing early doesn't bring a deadline any nearer.
  claim if result is not none {
    @begun_at_last_cue == max(old @begun_at_last_cue, show.timeline.beats_begun(before_look))
  }

  beat = @upcoming(show.timeline, max(before_look, latest_reading))
  if show.timeline.time_of(beat) > (before_look + @lead).ms()
      or not show.is_settled(beat, before_look) {
    return none
  }

  proof a_beat_that_has_begun_is_counted(show.timeline, beat, before_look + @lead)
  proof the_count_never_runs_backward(show.timeline, min(before_look, latest_reading), later)
  (@next_to_print, @begun_at_last_cue) = (beat + 1, @beats_begun(show, before_look))
  cue_for(show.timeline, @sheet, beat)
}

// Returns the beat to play next. A house that was held up skips the beats that are over, and one
// that has just joined skips those that are nearer than its lead.
fn Player.upcoming(self, timeline: Timeline, now: Moment) -> Beat {
  claim @wants(timeline, result, now)
  claim every other: Beat {
    if @wants(timeline, other, now) {
      result <= other and timeline.time_of(result) <= timeline.time_of(other)
    }
  } by {
    if other < timeline.beats_begun(@joined + @lead - 1ms) {
      beats_come_in_order(timeline, other, timeline.beats_begun(@joined + @lead - 1ms) - 1)
    }

    if result <= other { beats_come_in_order(timeline, result, other) }
  }

  beat = max(@next_to_print, timeline.beats_begun(now) - 1)
  earliest = @joined + @lead
  if timeline.time_of(beat) >= earliest.ms() { return beat }

  proof a_beat_that_has_begun_is_counted(timeline, beat, earliest - 1ms)
  timeline.beats_begun(earliest - 1ms)
}

// Whether this beat is after those that were played, isn't over, and was at least the lead away
// when the house joined.
spec fn Player.wants(self, timeline: Timeline, beat: Beat, now: Moment) -> Bool {
  beat >= @next_to_print
    and beat + 1 >= timeline.beats_begun(now)
    and timeline.time_of(beat) >= (@joined + @lead).ms()
}

fn cue_for(timeline: Timeline, sheet: Sheet, beat: Beat) -> Cue {
  spec playing = timeline.section_of(beat)
  claim result.beat == beat and result.time.ms() == timeline.time_of(beat)
  claim result.tempo == playing.tempo and result.pattern == playing.pattern
  claim result.lights == sheet.lights_at(playing, beat)

  section = timeline.section_of(beat)
  Cue {
    beat,
    time: Moment.from_ms(timeline.time_of(beat)),
    tempo: section.tempo,
    pattern: section.pattern,
    lights: sheet.cue(section, beat),
  }
}

// Returns how many beats have begun, whatever the lead. If the clock is set back, that's still as
// many as when the last cue was played.
fn Player.beats_begun(self, show: Show, now: Moment) -> Beat {
  max(@begun_at_last_cue, show.timeline.beats_begun(now))
}

// Returns when the next cue is due, or the next beat begins if that's sooner. That beat may be a
// deadline, or may settle a cue that's due already.
pub fn Player.wake_time(self, show: Show, now: Moment) -> Moment {
  next_begins = moment_of(show.timeline, @beats_begun(show, now))
  due = moment_of(show.timeline, @upcoming(show.timeline, now)) - @lead
  if now < due < next_begins { due } else { next_begins }
}

fn moment_of(timeline: Timeline, beat: Beat) -> Moment {
  Moment.epoch() + Duration.from_ms(timeline.time_of(beat))
}
