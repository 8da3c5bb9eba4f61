// Decisions that are damaged, missing or altered (rules 5 and 6 in NOTES.md).
import server/scenarios {
  HostProcess, main_host, remove_file, run_command, start_command, wait, write_file,
}
import ./helpers/commands {
  elm_alone, failure, printed, start_house, usual, with_show, without_show,
}
import ./helpers/folder {
  names_in_folder, numbered, write_agreement, write_call_off, write_far_show, write_proposal,
}
import ./helpers/output { check_plays_again, cues }
import ./helpers/pauses { each_operation, hold_up, resume_and_hold_up }

with scenarios

const chase_decision = `{"agreed":{"beat":20,"change":{"pattern":"chase"}}}`

// All that may be found in place of that decision, other than what it said.
fn lose_decision(name: Str) {
  replacement = each(
    none,
    `{"called_off":"too_late"}`,
    `{"agreed":{"beat":22,"change":{"pattern":"chase"}}}`,
    `{"agreed":{"beat":20,"change":{"pattern":"chase","tempo":60}}}`,
    "",
  )
  if replacement is some(text) {
    write_file("street/{name}", text)
  } else {
    remove_file("street/{name}")
  }
}

fn check_stops_for(name: Str, process: HostProcess) {
  expect process.wait_for_exit(150ms) == 2
  expect (process.stderr().lines().last() else "").starts_with("lights: {name} ")
}

test "a damaged history is reported, and not guessed at" {
  with_show(usual, () => {
    write_file("street/000001.decision", each("", `{"agreed":{"beat":0,"change":{}}}`))
    result = run_command("status street")
    expect result.exit_code == 2 and result.stderr.starts_with("lights: 000001.decision is damaged")
  })
}

test "a decision has to come after a change of rules, like any other" {
  with_show(usual, () => {
    write_agreement(1, `{"notice":2}`, beat: 9)
    write_agreement(2, `{"tempo":90}`, beat: 9)
    expect run_command("status street")
      == failure(2, "000002.decision is damaged: its beat isn't after the last change")
  })
}

test "an older show that agreed to a change that names nothing still opens" {
  with_show(usual, () => {
    write_agreement(1, `{}`, beat: 9)
    expect run_command("status street").stdout
      .contains("change 1 agreed: the same pattern from beat 9\n")
  })
}

test "nobody joins a show whose history has a gap" {
  with_show(usual, () => {
    write_agreement(each(2, 3), `{"tempo":120}`, beat: 10)
    expect run_command("play street --house elm --sheet elm")
      == failure(2, "000001.decision is missing from the history")
  })
}

test "decisions that are recorded while a house is joining aren't missed, or taken for a gap" {
  with_show(usual, () => {
    (result, interruption) = hold_up(
      each_operation(45),
      () => run_command("play street --house elm --sheet elm --until 6"),
      _ => {
        write_agreement(1, `{"pattern":"chase"}`, beat: 4)
        write_agreement(2, `{"tempo":120}`, beat: 6)
      },
    )
    expect interruption is not none
    expect result.exit_code == 0 and result.stdout.ends_with("elm 6 120bpm chase E0\n")
  })
}

test "a house stops if the latest decision is lost, and goes by the folder once it's restarted" {
  with_show(usual, () => {
    (elm, oak) = (start_house("elm"), start_house("oak"))
    expect run_command("propose street --pattern chase")
      == printed(0, "change 1 agreed: chase from beat 12")
    wait(5s)
    oak.signal(:stop)
    remove_file("street/000001.decision")
    expect elm.wait_for_exit(150ms) == 2
    expect elm.stderr().ends_with("lights: 000001.decision is missing from the history\n")

    // Oak doesn't look until ash has called the change off.
    ash = start_house("ash")
    wait(1s)
    oak.signal(:cont)
    expect oak.wait_for_exit(150ms) == 2
    expect oak.stderr().ends_with("lights: 000001.decision has changed since it was read\n")

    returned = start_house("elm")
    wait(12s)
    expect cues(returned, 16, 16) == ["16 16 60bpm twinkle e0"]
    expect cues(ash, 16, 16) == ["16 16 60bpm twinkle a1"]
  })
}

test "however the latest decision is lost, a process that has read it goes no further" {
  with_show(elm_alone, () => {
    latest = each(1, 2)
    if latest == 2 { write_call_off(1) }

    write_file(numbered(latest, "decision"), chase_decision)
    process =
      start_command(each("play street --house elm --sheet elm", "propose street --tempo 60"))
    wait(1.1s)
    process.signal(:stop)
    played = process.stdout()
    lose_decision("00000{latest}.decision")

    // The street may have gone on meanwhile.
    if each(false, true) { write_call_off(latest + 1) }

    wait(1s)
    process.signal(:cont)
    check_stops_for("00000{latest}.decision", process)
    expect process.stdout() == played
  })
}

test "wherever a house is held up as the latest decision is lost, it stops at its next look" {
  with_show(elm_alone, () => {
    write_file("street/000001.decision", chase_decision)
    elm = start_house("elm", until: none)
    wait(1.1s)
    elm.signal(:stop)
    write_proposal(2, `{"tempo":60}`, deadline: 6, within: 8)
    (is_drafted, is_decided) = resume_and_hold_up(elm, each_operation(60), 1s, _ => {
      remove_file("street/000001.decision")
      names = names_in_folder()
      (names.any(name => name.contains(".draft-")), names.has("000002.decision"))
    }) else panic("elm is still running")

    // Once it has read a later decision, that's the one that it watches.
    if is_decided and elm.stderr().contains("change 2") { return }
    check_stops_for("000001.decision", elm)

    // It begins no decision that would leave a gap in the history.
    if not is_drafted {
      expect names_in_folder().has("000002.decision") == is_decided
    }
  })
}

test "a latest decision that's only written anew, or can't be read for a while, stops no house" {
  with_show(elm_alone, () => {
    write_file("street/000001.decision", chase_decision)
    elm = start_house("elm", until: none)
    wait(1.1s)
    if each(false, true) {
      write_file("street/000001.decision", chase_decision.replace(":", ": "))
    } else {
      main_host().edit_disk(disk => disk.denied.push("street/000001.decision"))
      wait(2s)
      main_host().edit_disk(disk => disk.denied.clear())
    }

    check_plays_again(elm, "street")
  })
}

test "status reports a gap in the history" {
  without_show(() => {
    write_far_show(["elm", "oak"], answer_time: 2s)
    write_agreement(2, `{"pattern":"chase"}`, beat: 12)
    expect run_command("status street") == failure(2, "000001.decision is missing from the history")
  })
}
