// Which sheets a house may join with, once it has offered or agreed to a change (rule 2 in
// NOTES.md).
import server/scenarios { CommandResult, HostProcess, run_command, start_command, wait, write_file }
import ./helpers/commands { failure, printed, start_house, usual, with_show, without_show }
import ./helpers/folder {
  time_of_beat_0, write_agreement, write_answer, write_far_show, write_proposal,
}
import ./helpers/output { cues }

with scenarios

const unsuitable_sheet = failure(
  1,
  "this sheet doesn't suit a change that elm is committed to, so use the old one until that's over",
)

type Stage = answered | abandoned | agreed | queued_twice | over

// Takes a change to chase this far, with elm's usual sheet, and leaves no process running.
fn stop_street_at(stage: Stage) {
  var processes: List<HostProcess> = [
    start_house("elm"),
    start_command("propose street --pattern chase"),
  ]
  if stage is not :answered | :abandoned { processes.push(start_house("oak")) }
  wait(500ms)
  if stage is :queued_twice {
    expect run_command("propose street --tempo 90").stdout.ends_with("from beat 18\n")
  }

  for process in processes { process.signal(:kill) }
  wait(if stage is :abandoned | :over { 13s } else { 100ms })
}

test "a house's answer stands if it restarts, so it can't bring a sheet that ends phrases elsewhere" {
  with_show(usual, () => {
    elm = start_house("elm")
    proposer = start_command("propose street --pattern chase")
    wait(500ms)
    elm.signal(:kill)
    wait(100ms)
    edited = start_house("elm", until: none, sheet: "ash")
    wait(500ms)
    _ = start_house("oak")
    wait(2s)
    expect proposer.stdout() == "change 1 agreed: chase from beat 12\n"

    // Beat 12 would be two beats into a phrase of five.
    expect edited.exit_code() == 1 and edited.stdout() == ""
    expect edited.stderr() == unsuitable_sheet.stderr

    returned = start_house("elm")
    wait(20s)
    expect cues(returned, 11, 12) == ["11 11 60bpm twinkle e3", "12 12 60bpm chase E0"]
  })
}

test "a required house can bring just the sheets that suit what it's committed to" {
  with_show(usual, () => {
    stage = each(Stage.all)
    stop_street_at(stage)

    // These are the lengths of its phrases, and 0 leaves the pattern out.
    (twinkle, chase) = (each(2, 3, 5), each(0, 3, 4))
    write_file(
      "edited",
      "twinkle: {"t ".repeat(twinkle)}\n"
        + if chase > 0 { "chase: {"c ".repeat(chase)}" } else { "" },
    )

    // Elm offered every fourth beat. The change is agreed for beat 12, and the next for 6 later.
    is_suitable = match stage {
      :answered => chase > 0 and 4 % twinkle == 0
      :agreed => chase > 0 and 12 % twinkle == 0
      :queued_twice => chase > 0 and 12 % twinkle == 0 and 6 % chase == 0
      :abandoned | :over => true
    }

    result = run_command("play street --house elm --sheet edited --until 14")
    if is_suitable { expect result.exit_code == 0 } else { expect result == unsuitable_sheet }

    // A house that isn't required has promised nothing, and the old sheet always suits.
    houses = [start_house("fir", until: none, sheet: "edited"), start_house("elm")]
    wait(2s)
    expect houses.all(house => house.stdout() != "")
  })
}

test "no sheet is held to a change of rules alone, whether it's answered or agreed" {
  with_show(usual, () => {
    write_proposal(1, `{"notice":9}`, deadline: 5, within: 8)
    write_answer(1, "elm", [7, 9, 10, 11])
    if each(false, true) { write_agreement(1, `{"notice":9}`, beat: 9) }

    expect run_command("play street --house elm --sheet ash --until 2").exit_code == 0
  })
}

test "a newcomer's sheet is held to a change that needed it, and not to an earlier one" {
  with_show(usual, () => {
    write_agreement(1, `{"pattern":"waltz"}`, beat: 12)
    change = `{"pattern":"chase","require":["ash"]}`
    write_proposal(2, change, deadline: 5, within: 8)
    write_answer(2, "ash", [18])
    if each(false, true) { write_agreement(2, change, beat: 18) }

    // None of these suits the first change.
    (cue_sheet, exit_code) = each(
      ("chase: c", 0),
      ("chase: c\nwaltz: w w w", 0),
      ("chase: c\nwaltz: w w w w", 1),
      ("waltz: w w w", 1),
    )
    write_file("edited", "twinkle: t t t t t\n{cue_sheet}")
    expect run_command("play street --house ash --sheet edited --until 2").exit_code == exit_code
  })
}

test "a released house's sheet is held to an earlier change, and not to a later one" {
  with_show(usual, () => {
    write_agreement(1, `{"tempo":90}`, beat: 12)
    write_agreement(2, `{"release":["elm"]}`, beat: 13)
    write_agreement(3, `{"pattern":"holly"}`, beat: 15)
    write_proposal(4, `{"pattern":"ivy"}`, deadline: 50, within: 8)
    write_answer(4, "elm", [54])
    expect run_command("play street --house elm --sheet ash --until 2") == unsuitable_sheet
    expect run_command("play street --house elm --sheet elm --until 2").exit_code == 0
    wait(12s)
    expect run_command("play street --house elm --sheet ash --until 16").exit_code == 0
  })
}

test "a house with a lead is held to its sheet, and leaves no trace in status" {
  with_show(usual, () => {
    write_file("fir", "twinkle: red green red green")
    write_proposal(1, `{"pattern":"chase"}`, deadline: 0, within: 64)
    write_agreement(1, `{"pattern":"chase"}`, beat: 12)
    expect run_command("play street --house elm --sheet fir --lead 300ms") == unsuitable_sheet
    expect run_command("status street") == printed(0, """
      required: elm, oak
      notice: 4 beats
      change 1 agreed: chase from beat 12
      now: waiting for beat 0, at {time_of_beat_0()}
      """)
  })
}

test "a sheet is judged by its cues, whatever its comments, spaces and line endings" {
  with_show(usual, () => {
    write_agreement(1, `{"pattern":"chase"}`, beat: 500000000)
    wait(1m)
    (text, result) = each(
      ("twinkle: red green red green # four beats\nchase: porch eaves\n", CommandResult {}),
      ("twinkle: red green red # waltz\nchase: porch eaves\n", unsuitable_sheet),
      (
        "twinkle: red green red #00ff00 red green #note off # eight | beats |\nchase: porch eaves\n",
        CommandResult {},
      ),
      ("# Elm\rtwinkle: red green red green\rchase: porch eaves\r", CommandResult {}),
      (
        "# Elm\r\ntwinkle: red green\rchase: # to do\n",
        failure(2, "edited, line 3: a phrase needs at least one cue"),
      ),
      (
        "twinkle: red\u{a0}green red\u{3000}green red green red green\nchase: porch eaves\n",
        CommandResult {},
      ),
    )
    write_file("edited", text)
    expect run_command("play street --house elm --sheet edited --until 6") == result
  })
}

test "a newcomer is held to each beat that it has offered, and each has to be one of the choices" {
  without_show(() => {
    write_far_show(["elm", "oak"], answer_time: 2s)
    write_proposal(1, `{"pattern":"chase","require":["ash"]}`, deadline: 0, within: 8)
    write_file("ash", "twinkle: red green red green | blue silver off\nchase: gate path\n")

    // The choices are beats 4 to 11, and phrases end at 4, 7, 11 and 14.
    (offered, is_admitted): (List<Int>, Bool) =
      each(([4, 8], false), ([4, 7, 11], true), ([4, 14], false), ([0, 4], false), ([], true))
    write_answer(1, "ash", offered)
    ash = start_house("ash", until: 6)
    expect ash.wait_for_exit(1s) == if is_admitted { none } else { some(1) }
    expect ash.stderr().contains("doesn't suit") == not is_admitted
  })
}
