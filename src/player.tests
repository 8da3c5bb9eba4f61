import ./agreement { Agreed, Proposal, Rules }
import ./show { Settings }
import ./timeline { Change }

fn second(n: Int) -> Moment { Moment.from_seconds(n) }

fn one_beat_a_second() -> Show {
  rules = Rules { required: ["elm"], notice: 4 }
  Show.new(Settings { start: second(0), tempo: 60, pattern: "twinkle", rules, answer_time: 2s })
}

fn joined_at(time: Moment, lead: Lead = 0s) -> Player {
  Player.new(sheet.parse("twinkle: red green blue"), lead, time)
}

fn Player.cue_at(edit self, show: Show, now: Moment) -> Cue? { @take_cue(show, now, now) }

test "a late joiner waits for the next beat, and comes in at its place in the pattern" {
  var player = joined_at(second(3) + 1ms)
  expect player.cue_at(one_beat_a_second(), second(4) - 1ms) is none
  expect player.cue_at(one_beat_a_second(), second(4) + 5ms)
    == Cue { beat: 4, time: second(4), tempo: 60, pattern: "twinkle", lights: "green" }
}

test "beats are skipped when the clock jumps forward, and not repeated when it jumps back" {
  var player = joined_at(second(-5))
  beats = [-1, 0, 0, 7, 3, 7, 8].map(n => player.cue_at(one_beat_a_second(), second(n))?.beat)
  expect beats == [none, 0, none, 7, none, none, 8]
  expect player.beats_begun(one_beat_a_second(), second(2)) == 9
}

test "a house doesn't play a proposal's deadline until it knows the decision" {
  var show = one_beat_a_second(), player = joined_at(second(0))
  show.pending = :proposal(Proposal { change: Change { tempo: 90 }, deadline: 5, within: 8 }, Map())
  expect player.cue_at(show, second(4))?.beat == 4
  expect player.cue_at(show, second(5)) is none
  expect show.adopt(:called_off(:too_late))
  expect player.cue_at(show, second(5))?.beat == 5
}

fn last_settled(show: Show, now: Moment) -> Int? {
  List.filled_by(30, i => i).find_last_where(beat => show.is_settled(beat, now))
}

test "a beat is settled once the notice, or a change that's agreed, rules out another for it" {
  var show = one_beat_a_second()
  times = [second(-9), second(0), second(5) - 1us, second(5), second(20)]
  expect times.map(now => last_settled(show, now)) == [3, 4, 8, 9, 24]

  show.pending = :proposal(Proposal { change: Change { notice: 1 }, deadline: 5, within: 8 }, Map())
  expect times.map(now => last_settled(show, now)) == [3, 4, 8, none, none]

  expect show.adopt(:agreed(Agreed { beat: 12, change: Change { notice: 1 } }))
  expect times.map(now => last_settled(show, now)) == [12, 12, 12, 12, 21]
}

fn Player.take_beats(edit self, show: Show, now: Moment) -> List<Int> {
  var beats = List<Int>()
  while @cue_at(show, now) is some(cue) { beats.push(cue.beat) }
  beats
}

test "a cue is due just its lead before its beat, to the microsecond" {
  show = one_beat_a_second()
  lead = each(1us, 1500us, 300ms, 1s, 2.5s, 4s)
  var player = joined_at(second(-9), lead)
  for beat in 0..9 {
    due = second(beat) - lead
    expect player.take_beats(show, due - 1us) == []
    expect player.wake_time(show, due - 1us) == due
    expect player.take_beats(show, due) == [beat]
  }
}

test "a house starts with the first beat that's at least its lead away" {
  (joined, first) = each((second(3), 5), (second(3) + 1ms, 6), (second(-2), 0), (second(-1), 1))
  var player = joined_at(joined, lead: 2s)
  expect player.take_beats(one_beat_a_second(), second(first) - 2s - 1ms) == []
  expect player.take_beats(one_beat_a_second(), second(first) - 2s) == [first]
}

test "a house with a lead skips only the beats that are over, and repeats none" {
  show = one_beat_a_second()
  var player = joined_at(second(-9), lead: 2s)
  beats = [-2, 1, 9, 3, 9, 10].map(n => player.take_beats(show, second(n)))
  expect beats == [[0], [1, 2, 3], [9, 10, 11], [], [], [12]]
  expect player.beats_begun(show, second(2)) == 11
}

test "a house that's held up after its look skips what's over, and plays no more than was due" {
  show = one_beat_a_second()
  var player = joined_at(second(-9), lead: 3s)
  beats = [0, 2, -5, 2].map(n => player.take_cue(show, second(0), second(n))?.beat)
  expect beats == [0, 2, 3, none]
}
