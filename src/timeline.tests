fn at(ms: Int) -> Moment { Moment.from_ms(ms) }

test "a new tempo starts from the time that the old one gave its first beat" {
  var timeline = Timeline.new(at(1000), 120, "twinkle")
  timeline.change_at(4, Change { tempo: 60 })
  expect [0, 3, 4, 5].map(beat => timeline.time_of(beat)) == [1000, 2500, 3000, 4000]
  expect [999, 1000, 2999, 3000, 3999, 4000].map(ms => timeline.beats_begun(at(ms)))
    == [0, 1, 4, 5, 5, 6]
}

test "a tempo that doesn't divide a minute doesn't drift" {
  expect Timeline.new(at(0), 7, "twinkle").time_of(7 * 60 * 24) == 24h.ms()
}

test "a change of rules alone moves no beat by a millisecond" (tempo: Tempo, beat: u8) {
  unchanged = Timeline.new(at(0), tempo, "twinkle")
  var timeline = copy unchanged
  timeline.change_at(Int(beat) + 1, Change { notice: 9 })
  for later in 0..300 { expect timeline.time_of(later) == unchanged.time_of(later) }
}

test "only a change that names a pattern starts it from the top" {
  var timeline = Timeline.new(at(0), 120, "twinkle")
  timeline.change_at(4, Change { tempo: 60 })
  timeline.change_at(8, Change { pattern: "twinkle" })
  expect timeline.section_of(7).pattern_began == 0
  expect timeline.section_of(8).pattern_began == 8 and timeline.section_of(8).tempo == 60
}

test "the extremes of the clock and the tempo fit" {
  (earliest, latest) = (Moment.epoch() - forever, Moment.epoch() + forever)
  timeline = Timeline.new(earliest, each(1, 6000), "twinkle")
  expect timeline.time_of(timeline.beats_begun(latest)) > latest.ms()
  expect timeline.time_of(140_000_000_000_000) > latest.ms()
}

test "the count rises by one at each beat, through any changes" (changes: List<(u8, Tempo)>) {
  var timeline = Timeline.new(at(0), 120, "twinkle")
  for (gap, tempo) in changes {
    timeline.change_at(timeline.latest().first_beat + 1 + Int(gap) % 8, Change { tempo })
  }

  for beat in 0..timeline.latest().first_beat + 8 {
    time = timeline.time_of(beat)
    expect timeline.beats_begun(at(time - 1)) == beat and timeline.beats_begun(at(time)) == beat + 1
  }
}
