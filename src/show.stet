// What one process knows of the show. It all comes from the settings and the numbered decisions, so
// a process that has just started knows as much as one that was there from the first beat.
import json { Json }
import time
import ./agreement { Decision, Rules }
import ./timeline { Name, Tempo, Timeline }

// No change can come sooner than this after it's proposed, and others have to wait for it.
pub type AnswerTime = time.Milliseconds where 1ms <= it <= 10m

pub data Settings {
  start: Moment,
  tempo: Tempo,
  pattern: Name,
  rules: Rules,
  answer_time: AnswerTime,
}

pub Settings is Json { is_saved = true }

pub type Show {
  pub readonly settings: Settings,
  pub readonly timeline: Timeline,
  pub readonly history: List<Decision> = [],
}

pub fn Show.new(settings: Settings) -> Show {
  Show { settings, timeline: Timeline.new(settings.start, settings.tempo, settings.pattern) }
}

// Proposals are numbered from 1. This is the first that has no decision.
pub fn Show.next_number(self) -> Int { @history.size + 1 }

// Returns false for a decision that would rewrite the show's past, as only a damaged one can.
pub fn Show.adopt(edit self, decision: Decision) -> Bool {
  claim if decision is :called_off(_) { result and @timeline == old @timeline }
  claim if decision is :agreed(agreed) {
    result == (agreed.beat > (old @timeline).latest().first_beat)
      and if result { @timeline.latest().first_beat == agreed.beat }
  }

  if decision is :agreed(agreed) {
    if agreed.beat <= @timeline.latest().first_beat { return false }
    @timeline.change_at(agreed.beat, agreed.change)
  }

  @history.push(decision)
  true
}
