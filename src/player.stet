// Which cue a house plays when.
import ./sheet { Sheet }
import ./show { Show }
import ./timeline { Beat, Name, Tempo, Timeline }

pub data Cue { beat: Beat, time: Moment, tempo: Tempo, pattern: Name, lights: Text }

pub type Player {
  pub readonly sheet: Sheet,
  joined: Moment,
  pub readonly next_beat: Beat = 0,  // The beat after the last one that was played.
}

pub fn Player.new(sheet: Sheet, joined: Moment) -> Player { Player { sheet, joined } }

// Returns the cue of the beat in progress, once. A house that was held up skips the beats that are
// over. The folder has to have been read after `now` was, or a proposal could be missed.
pub fn Player.take_cue(edit self, show: Show, now: Moment) -> Cue? {
  // No beat is played twice, out of order, early, or while a decision could still affect it.
  claim if result is some(cue) {
    old @next_beat <= cue.beat < @next_beat
      and cue.beat + 1 == show.timeline.next_beat(now)
      and show.is_settled(cue.beat, now)
  } else {
    @next_beat == old @next_beat
  }

  // Any other beat that has begun since the house joined is played.
  claim every beat: Beat {
    if beat + 1 == show.timeline.next_beat(now)
        and beat >= old @next_beat
        and show.timeline.time_of(beat) >= @joined.ms()
        and show.is_settled(beat, now) {
      result is not none
    }
  }

  // A cue depends only on the history and the sheet, and not on when the house joined.
  claim if result is some(cue) { cue == cue_for(show.timeline, @sheet, cue.beat) }

  upcoming = show.timeline.next_beat(now)
  if upcoming <= @next_beat { return none }

  beat = upcoming - 1
  if show.timeline.time_of(beat) < @joined.ms() or not show.is_settled(beat, now) { return none }

  @next_beat = upcoming
  cue_for(show.timeline, @sheet, beat)
}

fn cue_for(timeline: Timeline, sheet: Sheet, beat: Beat) -> Cue {
  spec playing = timeline.section_of(beat)
  claim result.beat == beat and result.time.ms() == timeline.time_of(beat)
  claim result.tempo == playing.tempo and result.pattern == playing.pattern
  claim result.lights == sheet.lights_at(playing, beat)

  section = timeline.section_of(beat)
  Cue {
    beat,
    time: Moment.from_ms(timeline.time_of(beat)),
    tempo: section.tempo,
    pattern: section.pattern,
    lights: sheet.cue(section, beat),
  }
}

// Returns how far the show has got. If the clock is set back, that's still past what was played.
pub fn Player.position(self, show: Show, now: Moment) -> Beat {
  max(@next_beat, show.timeline.next_beat(now))
}

pub fn Player.wake_time(self, show: Show, now: Moment) -> Moment {
  Moment.epoch() + Duration.from_ms(show.timeline.time_of(@position(show, now)))
}
