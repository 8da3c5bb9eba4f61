// When each numbered beat falls, and which pattern it belongs to. Times are whole milliseconds
// since 1970, so every house works out exactly the same ones.
import json { Json }

// Names become parts of file names, so they're short and have only one spelling.
pub type Name = Text
  where is_name(it), "must be 1 to 64 lower-case letters, digits, dashes or underscores"

fn is_name(text: Str) -> Bool {
  1 <= text.size <= 64 and text.bytes.all(c => c is 'a'..='z' | '0'..='9' | '-' | '_')
}

pub type Tempo = Int where 1 <= it <= 6000  // In beats a minute.

// The fastest show doesn't reach the last of these before the clock itself runs out.
pub type Beat = Int where 0 <= it <= 140_000_000_000_000

// An answer may list every beat of such a stretch, so this also limits the size of its file.
pub type BeatCount = Int where 1 <= it <= 10_000

const minute = 60_000
const clock_limit = 576_460_752_303_424  // No Moment is further than this from 1970.

// If a change names no pattern, the current one carries on from where it is. A house that's
// repeated in a list counts once.
pub data Change {
  pattern: Name? = none,
  tempo: Tempo? = none,
  newcomers: List<Name> = [],
  released: List<Name> = [],
  notice: BeatCount? = none,
}

// A change of pattern or tempo alone is written just as it was before there were other kinds.
pub Change is Json {
  newcomers as "require"
  released as "release"
  omits_defaults = true
}

pub fn Change.alters_cues(self) -> Bool { @pattern is not none or @tempo is not none }

pub fn Change.names_houses(self) -> Bool { not @newcomers.is_empty() or not @released.is_empty() }

pub fn Change.is_empty(self) -> Bool {
  not @alters_cues() and not @names_houses() and @notice is none
}

pub fn Change.describe(self) -> Text {
  var parts = List<Text>()
  pattern = @pattern else "the same pattern"
  if @alters_cues() {
    parts.push(if @tempo is some(tempo) { "{pattern} at {tempo} bpm" } else { pattern })
  }

  for house in Set.of(@newcomers) { parts.push("require {house}") }
  for house in Set.of(@released) { parts.push("release {house}") }
  if @notice is some(notice) { parts.push("notice {notice.with_noun("beat", "beats")}") }
  if parts.is_empty() { pattern } else { parts.join(", ") }
}

// A stretch of the show between two changes of pattern or tempo.
pub data Section {
  first_beat: Beat,
  starts_at: Int,
  tempo: Tempo,
  pattern: Name,
  pattern_began: Beat,
}

// Each time is measured from the section's start, so rounding errors don't add up.
fn Section.time_of(self, beat: Beat) -> Int { @starts_at + (beat - @first_beat) * minute / @tempo }

spec fn follows(earlier: Section, later: Section) -> Bool {
  earlier.first_beat < later.first_beat
    and later.starts_at
      == earlier.starts_at + (later.first_beat - earlier.first_beat) * minute / earlier.tempo
}

// Whether `later` is what this change, on this beat, makes of the section before it.
pub spec fn Section.leads_to(self, later: Section, beat: Beat, change: Change) -> Bool {
  later.first_beat == beat
    and follows(self, later)
    and later.tempo == (change.tempo else @tempo)
    and if change.pattern is some(pattern) {
      later.pattern == pattern and later.pattern_began == beat
    } else {
      later.pattern == @pattern and later.pattern_began == @pattern_began
    }
}

pub type Timeline {
  pub readonly sections: List<Section>,
  pub readonly last_change: Beat = 0,  // The latest change's beat, even if it began no section.
}
  claim @sections.size > 0 and @sections[0].first_beat == 0
  claim @sections[@sections.size - 1].first_beat <= @last_change
  claim every section in @sections { section.pattern_began <= section.first_beat }
  claim every section in @sections {
    -clock_limit + section.first_beat * 10
      <= section.starts_at
      <= clock_limit + section.first_beat * minute
  }

  // Each section starts at the very time that the one before it would have played that beat.
  claim every i in 1..@sections.size { follows(@sections[i - 1], @sections[i]) }
  claim every i in 0..@sections.size {
    every j in i + 1..@sections.size {
      @sections[i].first_beat < @sections[j].first_beat
        and @sections[i].starts_at < @sections[j].starts_at
    }
  }

pub fn Timeline.new(start: Moment, tempo: Tempo, pattern: Name) -> Timeline {
  opening = Section { first_beat: 0, starts_at: start.ms(), tempo, pattern, pattern_began: 0 }
  Timeline { sections: [opening] }
}

// Returns the last section, which may still be in the future.
pub fn Timeline.latest(self) -> read Section { @sections[@sections.size - 1] }

pub fn Timeline.section_of(self, beat: Beat) -> read Section {
  // A section lasts from its own first beat until the next one's.
  claim every i in 0..@sections.size {
    if @sections[i].first_beat <= beat
        and (i == @sections.size - 1 or beat < @sections[i + 1].first_beat) {
      result == @sections[i]
    }
  }

  @sections[@sections.partition_point(section => section.first_beat <= beat) - 1]
}

pub fn Timeline.time_of(self, beat: Beat) -> Int {
  claim never panics

  @section_of(beat).time_of(beat)
}

// Returns how many beats have begun. They're numbered from 0, so that's also the first that's still
// to come, and one more than the beat in progress.
pub fn Timeline.beats_begun(self, now: Moment) -> Beat {
  claim never panics
  claim now.ms() < @time_of(result)
  claim if result > 0 { @time_of(result - 1) <= now.ms() }

  time = now.ms()
  started = @sections.partition_point(section => section.starts_at <= time)
  if started == 0 { return 0 }

  section = @sections[started - 1]
  section.first_beat + ((time - section.starts_at + 1) * section.tempo - 1) / minute + 1
}

// Returns the next beat's pattern, and any others that are agreed for later.
pub fn Timeline.patterns_to_come(self, now: Moment) -> Set<Name> {
  current = @section_of(@beats_begun(now))
  Set.of(
    @sections
      .filter(section => section.first_beat >= current.first_beat)
      .map(section => section.pattern)
  )
}

pub fn Timeline.change_at(edit self, beat: Beat, change: Change) {
  require beat > @last_change

  // The past stays as it was, and the beat of the change doesn't move either.
  claim every earlier: Beat {
    if earlier < beat { @section_of(earlier) == (old self).section_of(earlier) }
  }

  claim @time_of(beat) == (old self).time_of(beat)
  claim @last_change == beat
  claim if change.pattern is not none or change.tempo is not none {
    @sections == old @sections + [@latest()]
      and (old self).latest().leads_to(@latest(), beat, change)
  } else {
    @sections == old @sections
  }

  @last_change = beat

  // A new section rounds its times afresh, so a change of rules alone mustn't begin one.
  if not change.alters_cues() { return }

  before = @latest()
  section = Section {
    first_beat: beat,
    starts_at: before.time_of(beat),
    tempo: change.tempo else before.tempo,
    pattern: change.pattern else before.pattern,
    pattern_began: if change.pattern is none { before.pattern_began } else { beat },
  }

  @sections.push(section)
}

// Every beat lasts as long as its tempo says, to the millisecond, even the last before a change.
pub proof fn no_beat_is_rushed_or_dragged(timeline: Timeline, beat: Beat, next: Beat) {
  require next == beat + 1

  spec length = minute / timeline.section_of(beat).tempo
  claim length <= timeline.time_of(next) - timeline.time_of(beat) <= length + 1
}

pub proof fn the_count_never_runs_backward(timeline: Timeline, earlier: Moment, later: Moment) {
  require earlier <= later

  claim timeline.beats_begun(earlier) <= timeline.beats_begun(later)
}

pub proof fn a_beat_that_has_begun_is_counted(timeline: Timeline, beat: Beat, now: Moment) {
  require timeline.time_of(beat) <= now.ms()

  claim beat < timeline.beats_begun(now)
}

// Two timelines that agree on the beat in progress and the next one have the same count.
pub proof fn two_beats_fix_the_count(one: Timeline, other: Timeline, beat: Beat, now: Moment) {
  require beat + 1 == one.beats_begun(now)
  require other.section_of(beat) == one.section_of(beat)
  require other.section_of(one.beats_begun(now)) == one.section_of(one.beats_begun(now))

  claim other.beats_begun(now) == beat + 1
  claim every later: Moment {
    if later >= now { other.beats_begun(later) > beat }
  } by {
    if later >= now { the_count_never_runs_backward(other, now, later) }
  }

  a_beat_that_has_begun_is_counted(other, beat, now)
  if other.beats_begun(now) > beat + 1 {
    beats_come_in_order(other, beat + 1, other.beats_begun(now) - 1)
  }
}

pub proof fn beats_come_in_order(timeline: Timeline, earlier: Beat, later: Beat) {
  require earlier <= later

  claim timeline.time_of(earlier) <= timeline.time_of(later)

  decreases later

  if earlier < later {
    beats_come_in_order(timeline, earlier, later - 1)
    no_beat_is_rushed_or_dragged(timeline, later - 1, later)
  }
}
