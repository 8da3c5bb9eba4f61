// Changing the required houses and the notice (rules 2, 3, 5 and 10 in NOTES.md).
import server/scenarios { read_file, run_command, wait, write_file }
import ./helpers/commands { failure, printed, start_house, usual, with_show, without_show }
import ./helpers/folder { far_start, write_agreement, write_answer, write_far_show, write_proposal }
import ./helpers/output { cues }

with scenarios

// A change that elm and oak's rules don't allow, as `propose` takes it and as a file holds it.
data Misfit { options: Text, change: Text, reason: Text }

const misfits: List<Misfit> = [
  Misfit {
    options: "--require ash --require oak",
    change: `{"require":["ash","oak"]}`,
    reason: "oak is already required",
  },
  Misfit {
    options: "--release oak --release ash",
    change: `{"release":["oak","ash"]}`,
    reason: "ash isn't required",
  },
  Misfit {
    options: "--release oak --release elm --notice 2",
    change: `{"release":["oak","elm"],"notice":2}`,
    reason: "at least one house has to be required",
  },
]

// Proposes by hand, with every house ready, and expects a house to call it off.
fn check_called_off(change: Str, reason: Str) {
  write_proposal(1, change, deadline: 5, within: 8)
  for name in ["elm", "oak", "ash"] { write_answer(1, name, [9]) }
  expect run_command("play street --house ash --sheet ash --until 0").stderr
    == "ash: change 1 called off: {reason}\n"
  expect run_command("status street").stdout.starts_with("required: elm, oak\n")
}

test "a change of notice comes with the old notice, and the next change with the new one" {
  with_show(usual, () => {
    _ = (start_house("elm", 99), start_house("oak", 99))

    // The deadline is beat 2 for all of these, and no phrase has to end for the first or the last.
    expect run_command("propose street --notice 30")
      == printed(0, "change 1 agreed: notice 30 beats from beat 6")
    expect run_command("status street").stdout.contains("\nnotice: 30 beats\n")
    expect run_command("propose street --notice 1 --tempo 90")
      == printed(0, "change 2 agreed: the same pattern at 90 bpm, notice 1 beat from beat 36")
    expect run_command("propose street --notice 1")
      == printed(0, "change 3 agreed: notice 1 beat from beat 37")
  })
}

test "a house becomes required by its own answer, and is needed from the next proposal on" {
  with_show(usual, () => {
    _ = (start_house("elm", 99), start_house("oak", 99))
    expect run_command("propose street --require ash --notice 50")
      == printed(1, "change 1 called off: no answer from ash")
    expect run_command("status street").stdout.starts_with("required: elm, oak\nnotice: 4 beats\n")

    ash = start_house("ash", 99)
    expect run_command("propose street --require ash --require ash")
      == printed(0, "change 2 agreed: require ash from beat 9")
    expect run_command("status street").stdout.starts_with("required: elm, oak, ash\n")

    // Beat 9 hasn't come yet.
    expect run_command("propose street --pattern chase")
      == printed(0, "change 3 agreed: chase from beat 60")
    ash.signal(:kill)
    expect run_command("propose street --tempo 90")
      == printed(1, "change 4 called off: no answer from ash")
  })
}

test "a street carries on without a house that's gone, and takes it back when it returns" {
  with_show(usual, () => {
    elm = start_house("elm", 99)
    expect run_command("propose street --release oak")
      == printed(0, "change 1 agreed: release oak from beat 6")
    expect run_command("propose street --pattern chase")
      == printed(0, "change 2 agreed: chase from beat 8")

    oak = start_house("oak", 99)
    expect run_command("propose street --require oak --require ash --release elm")
      == printed(1, "change 3 called off: no answer from ash")
    expect run_command("propose street --require oak --release elm")
      == printed(0, "change 4 agreed: require oak, release elm from beat 9")
    expect run_command("propose street --tempo 120")
      == printed(0, "change 5 agreed: the same pattern at 120 bpm from beat 11")
    wait(12s)
    expect cues(oak, 10, 11) == ["10 10 60bpm chase O2", "11 11 120bpm chase O0"]
    expect cues(elm, 10, 11) == ["10 10 60bpm chase E0", "11 11 120bpm chase E1"]
  })
}

test "before the show, each proposal goes by the houses and the notice that the earlier ones leave" {
  without_show(() => {
    write_far_show(["elm", "oak"], answer_time: 500ms)
    write_answer(1, "elm", [4, 5, 6, 7])
    write_answer(2, "elm", [4, 8, 12])
    write_answer(2, "oak", [6, 9, 12])
    write_answer(3, "elm", [9, 10, 11])
    write_answer(4, "elm", [12, 16, 20, 24])
    write_answer(4, "ash", [10, 15, 20, 25])
    write_answer(5, "ash", [21, 29, 30, 31, 32])
    write_answer(5, "oak", [21, 29, 31, 32])
    write_answer(5, "elm", [32])

    decisions = [
      "change 1 agreed: release oak from beat 4",
      "change 2 agreed: the same pattern at 90 bpm from beat 8",
      "change 3 called off: no answer from ash",
      "change 4 agreed: chase, require ash, notice 30 beats from beat 20",
      "change 5 agreed: require oak, release elm, notice 1 beat from beat 31",
    ]
    expect run_command("propose street --release oak") == printed(0, decisions[0])
    expect run_command("propose street --tempo 90") == printed(0, decisions[1])
    expect run_command("propose street --require ash --notice 50") == printed(1, decisions[2])
    expect run_command("propose street --notice 30 --require ash --pattern chase")
      == printed(0, decisions[3])
    expect run_command("propose street --release elm --release ash")
      == failure(1, "at least one house has to be required")
    expect run_command("propose street --release elm --tempo 60").exit_code == 2
    expect run_command("propose street --release elm --notice 1 --require oak --release elm")
      == printed(0, decisions[4])
    expect run_command("status street") == printed(0, """
      required: ash, oak
      notice: 1 beat
      {decisions.join("\n")}
      now: waiting for beat 0, at {far_start}
      """)
  })
}

test "a proposal is checked against the rules that an abandoned one leaves" {
  with_show(usual, () => {
    write_proposal(1, `{"release":["oak"]}`, deadline: 5, within: 8)
    write_answer(1, "elm", [9])
    expect run_command("propose street --release elm")
      == failure(1, "at least one house has to be required")
    expect read_file("street/000002.proposal") is none
  })
}

test "a notice that's out of range is refused" {
  with_show(usual, () => {
    expect run_command("propose street --notice {each(0, 10_001)}").exit_code == 2
    expect read_file("street/000001.proposal") is none
  })
}

test "a change that the rules don't allow is refused, and uses no number" {
  with_show(usual, () => {
    misfit = misfits[each(0..misfits.size)]
    expect run_command("propose street {misfit.options}") == failure(1, misfit.reason)
    expect read_file("street/000001.proposal") is none
    expect run_command("propose street --tempo 90").stdout.starts_with("change 1 called off")
  })
}

test "a change that the rules don't allow is called off if it's proposed by hand" {
  with_show(usual, () => {
    misfit = misfits[each(0..misfits.size)]
    check_called_off(misfit.change, misfit.reason)
  })
}

test "a decision for a change that the rules don't allow is damaged" {
  with_show(usual, () => {
    misfit = misfits[each(0..misfits.size)]
    write_agreement(1, misfit.change, beat: 9)
    expect run_command("status street") == failure(2, "000001.decision is damaged: {misfit.reason}")
  })
}

test "a release with a pattern or a tempo, or of a newcomer, is refused however it's proposed" {
  with_show(usual, () => {
    with_cues = "a release can't go with a pattern or a tempo"
    (options, change, reason) = each(
      ("--release oak --tempo 90", `{"tempo":90,"release":["oak"]}`, with_cues),
      ("--release ash --pattern chase", `{"pattern":"chase","release":["ash"]}`, with_cues),
      (
        "--require oak --release oak",
        `{"require":["oak"],"release":["oak"]}`,
        "oak can't be both required and released",
      ),
    )
    result = run_command("propose street {options}")
    expect result.exit_code == 2 and result.stdout == "" and result.stderr.contains("release")
    expect read_file("street/000001.proposal") is none
    check_called_off(change, reason)
  })
}

test "a hand-written proposal that names nothing is called off" {
  with_show(usual, () => {
    change = each("\{}", `{"require":[],"release":[]}`)
    check_called_off(change, "the proposal names nothing to change")
  })
}

test "an older show's history sets the notice for the next proposal, even past one that's rubbish" {
  without_show(() => {
    write_far_show(["elm", "oak"], answer_time: 2s)
    write_agreement(1, `{}`, beat: 9)
    write_agreement(2, `{"notice":10000}`, beat: 13)
    write_file("street/000003.proposal", "faster!")
    for number in [4, 5] {
      write_answer(number, "elm", [9999, 10_000, 10_001, 10_002, 10_003])
      write_answer(number, "oak", [9999, 10_002, 10_003])
    }

    expect run_command("status street") == printed(0, """
      required: elm, oak
      notice: 10,000 beats
      change 1 agreed: the same pattern from beat 9
      change 2 agreed: notice 10,000 beats from beat 13
      change 3 is undecided, and can't be read
      now: waiting for beat 0, at {far_start}
      """)
    expect run_command("propose street --tempo 90 --within 2")
      == printed(1, "change 4 called off: no beat suits every required house")
    expect run_command("propose street --tempo 90 --within 3")
      == printed(0, "change 5 agreed: the same pattern at 90 bpm from beat 10002")
  })
}

test "a proposer calls off a hand-written proposal that the rules refuse, and then makes its own" {
  without_show(() => {
    write_far_show(["elm", "oak"], answer_time: 2s)
    write_proposal(1, `{"tempo":90,"release":["oak"]}`, deadline: 0, within: 8)
    write_answer(1, "elm", [4, 8])
    write_file("street/000002.answer.oak", `"lacks_pattern"`)
    expect run_command("propose street --pattern chase")
      == printed(1, "change 2 called off: oak doesn't have that pattern")
    expect run_command("status street") == printed(0, """
      required: elm, oak
      notice: 4 beats
      change 1 called off: a release can't go with a pattern or a tempo
      change 2 called off: oak doesn't have that pattern
      now: waiting for beat 0, at {far_start}
      """)
  })
}

test "options that no street would allow are a mistake in the command, with or without a show" {
  without_show(() => {
    if each(false, true) { expect usual.start().exit_code == 0 }
    (options, message) = each(
      ("", "give a --pattern, a --tempo, a --require, a --release or a --notice"),
      ("--require oak --release oak --tempo 90", "--release can't go with --pattern or --tempo"),
      ("--require oak --release oak", "a house can't be both required and released"),
    )
    result = run_command("propose street {options}")
    expect result.exit_code == 2 and result.stderr.contains(message)
  })
}
