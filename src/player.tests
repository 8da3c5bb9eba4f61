import ./agreement { Agreed, Proposal, Rules }
import ./show { Settings }
import ./timeline { Change }

fn second(n: Int) -> Moment { Moment.from_seconds(n) }

fn one_beat_a_second() -> Show {
  rules = Rules { required: ["elm"], notice: 4 }
  Show.new(Settings { start: second(0), tempo: 60, pattern: "twinkle", rules, answer_time: 2s })
}

fn joined_at(time: Moment) -> Player { Player.new(sheet.parse("twinkle: red green blue"), time) }

test "a late joiner waits for the next beat, and comes in at its place in the pattern" {
  var player = joined_at(second(3) + 1ms)
  expect player.take_cue(one_beat_a_second(), second(4) - 1ms) is none
  expect player.take_cue(one_beat_a_second(), second(4) + 5ms)
    == Cue { beat: 4, time: second(4), tempo: 60, pattern: "twinkle", lights: "green" }
}

test "beats are skipped when the clock jumps forward, and not repeated when it jumps back" {
  var player = joined_at(second(-5))
  beats = [-1, 0, 0, 7, 3, 7, 8].map(n => player.take_cue(one_beat_a_second(), second(n))?.beat)
  expect beats == [none, 0, none, 7, none, none, 8]
  expect player.position(one_beat_a_second(), second(2)) == 9
}

test "a house doesn't play a proposal's deadline until it knows the decision" {
  var show = one_beat_a_second(), player = joined_at(second(0))
  show.pending = :proposal(Proposal { change: Change { tempo: 90 }, deadline: 5, within: 8 }, Map())
  expect player.take_cue(show, second(4))?.beat == 4
  expect player.take_cue(show, second(5)) is none
  expect show.adopt(:called_off(:too_late))
  expect player.take_cue(show, second(5))?.beat == 5
}

fn last_settled(show: Show, now: Moment) -> Int? {
  List.filled_by(30, i => i).find_last_where(beat => show.is_settled(beat, now))
}

test "a beat is settled once the notice, or a change that's agreed, rules out another for it" {
  var show = one_beat_a_second()
  times = [second(-9), second(0), second(5) - 1us, second(5), second(20)]
  expect times.map(now => last_settled(show, now)) == [3, 4, 8, 9, 24]

  show.pending = :proposal(Proposal { change: Change { notice: 1 }, deadline: 5, within: 8 }, Map())
  expect times.map(now => last_settled(show, now)) == [3, 4, 8, none, none]

  expect show.adopt(:agreed(Agreed { beat: 12, change: Change { notice: 1 } }))
  expect times.map(now => last_settled(show, now)) == [12, 12, 12, 12, 21]
}
