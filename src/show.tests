test "an older show's change that names nothing still times the later beats from its own" {
  rules = Rules { required: ["elm"], notice: 4 }
  var show = Show.new(Settings {
    start: Moment.epoch(),
    tempo: 7,
    pattern: "twinkle",
    rules,
    answer_time: 2s,
  })

  expect show.timeline.time_of(3) == 25_714
  expect show.adopt(:agreed(Agreed { beat: 1, change: Change {} }))
  expect show.timeline.time_of(3) == 25_713
}
