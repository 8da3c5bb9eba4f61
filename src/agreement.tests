const street = Rules { required: ["elm", "oak"], notice: 4 }
const chase = Proposal { change: Change { pattern: "chase" }, deadline: 10, within: 12 }

fn opening() -> Timeline { Timeline.new(Moment.epoch(), 120, "twinkle") }
fn ready(beats: [Beat]) -> Answer { :ready(Set.of(beats)) }
fn agreed_for(beat: Beat) -> Decision { :agreed(Agreed { beat, change: chase.change }) }

fn decision(answers: [(Name, Answer)], beats_begun: Beat = 8) -> Decision? {
  decide(street, opening(), chase, Map.of_pairs(answers), Moment.epoch(), beats_begun)
}

test "a house offers the ends of its phrases, from the notice after the deadline" {
  cues = sheet.parse("twinkle: a b c | d\nchase: x")
  expect answer(street, opening(), chase, cues, none) == ready([15, 16, 19, 20, 23, 24])
  expect answer(street, opening(), chase, sheet.parse("twinkle: a"), none) == :lacks_pattern
}

test "behind a change that's still to come, a house offers the ends of that pattern's phrases" {
  var queued = opening()
  queued.change_at(20, Change { pattern: "waltz" })
  cues = sheet.parse("twinkle: a b\nwaltz: a b c d e\nchase: x")
  expect answer(street, queued, chase, cues, none) == ready([25, 30])
}

test "for a change of rules alone, a house offers every choice up to its last beat" {
  cues = sheet.parse("twinkle: a b c d e")
  proposal = Proposal { change: Change { notice: 1 }, deadline: 10, within: 4 }
  expect answer(street, opening(), proposal, cues, none) == ready([14, 15, 16, 17])
  expect answer(street, opening(), proposal, cues, 15) == ready([14, 15])

  var queued = opening()
  queued.change_at(20, Change { notice: 4 })
  expect answer(street, queued, proposal, cues, none) == ready([21, 22, 23, 24])
}

test "the earliest beat that suits every required house is chosen" {
  expect decision([("elm", ready([24, 16, 20])), ("oak", ready([15, 24, 20]))]) == agreed_for(20)
}

test "a beat that leaves too little notice isn't chosen, even if everyone offers it" {
  expect decision([("elm", ready([13, 14])), ("oak", ready([13, 14]))]) == agreed_for(14)
}

test "a house that isn't required has no say" {
  guest: (Name, Answer) = ("ash", each(Answer.lacks_pattern, ready([15]), ready([16])))
  expect decision([guest, ("elm", ready([16])), ("oak", ready([16]))]) == agreed_for(16)
  expect decision([guest, ("elm", ready([16]))]) is none
}

test "a newcomer has the same say as any required house, and is listed last" {
  change = Change { pattern: "chase", newcomers: ["fir", "ash", "fir"] }
  (answers, expected): (List<(Name, Answer)>, Decision) = each(
    ([("elm", ready([16]))], :called_off(:no_answer(["oak", "fir", "ash"]))),
    ([("ash", :lacks_pattern)], :called_off(:lacks_pattern("ash"))),
  )
  proposal = Proposal { ..chase, change }
  expect decide(street, opening(), proposal, Map.of_pairs(answers), Moment.epoch(), 11) == expected
}

test "a released house's answer or silence counts for nothing" {
  proposal = Proposal { ..chase, change: Change { released: ["oak"] } }
  var answers = Map<Name, Answer>()
  if each(none, some(Answer.lacks_pattern), some(ready([15]))) is some(oak) { answers["oak"] = oak }
  expect decide(street, opening(), proposal, answers, Moment.epoch(), 11)
    == :called_off(:no_answer(["elm"]))

  answers["elm"] = ready([16])
  expect decide(street, opening(), proposal, answers, Moment.epoch(), 8)
    == :agreed(Agreed { beat: 16, change: proposal.change })
}

test "a silent house is waited for until the deadline's beat begins" {
  expect decision([("elm", ready([16]))], beats_begun: 10) is none
  expect decision([("elm", ready([16]))], beats_begun: 11) == :called_off(:no_answer(["oak"]))
}

test "a change that can't work is called off" {
  expect decision([("oak", :lacks_pattern)]) == :called_off(:lacks_pattern("oak"))
  expect decision([("elm", ready([16])), ("oak", ready([15]))]) == :called_off(:no_common_beat)
  expect decision([("elm", ready([])), ("oak", ready([]))]) == :called_off(:no_common_beat)
  expect decision([("elm", ready([16])), ("oak", ready([16]))], 11) == :called_off(:too_late)
}

test "a deadline at the end of time has no beats to offer" {
  far = Proposal { ..chase, deadline: 140_000_000_000_000 }
  expect answer(street, opening(), far, sheet.parse("chase: x"), none) == ready([])
}
