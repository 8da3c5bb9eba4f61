// Houses that print their cues early (rules 1, 11 and 12 in NOTES.md).
import server/scenarios { CommandResult, move_clock, read_file, run_command, wait, write_file }
import ./helpers/commands { Setup, printed, start_house, usual, with_show }
import ./helpers/folder { write_agreement, write_answer, write_proposal }
import ./helpers/model { Neighbor, check_house, modeled, neighbors }
import ./helpers/output { beats_played, cues, expect_printed, turn_and_look, wait_until }
import ./helpers/pauses { each_operation, hold_up }

with scenarios

fn elms_twinkle(first: Int, last: Int) -> List<Text> {
  List.filled_by(last + 1, beat => "{beat} {beat} 60bpm twinkle e{beat % 4}")[first..]
}

test "a lead is from 0s to 5s" {
  with_show(usual, () => {
    wait(1m)
    command = "play street --house elm --sheet elm --until 6 --lead"
    for lead in ["0s", "300ms", "5s"] { expect run_command("{command} {lead}") == CommandResult {} }
    for lead in ["5001ms", "soon", "-1ms", "300", ""] {
      result = run_command("{command} {lead}")
      expect result.exit_code == 2 and result.stdout == "" and result.stderr.contains("--lead")
    }
  })
}

test "a house with a lead prints the same lines early, whatever the tempo, and exits after its last" {
  with_show(Setup { options: "--tempo 120 --require elm --require oak --in 1s" }, () => {
    (elm, oak) = (start_house("elm", until: 13, lead: 300ms), start_house("oak"))
    expect run_command("propose street --pattern chase --tempo 180")
      == printed(0, "change 1 agreed: chase at 180 bpm from beat 12")

    for beat in 0..=12 {
      expect_printed(elm, 500ms * beat - 300ms, [beat])
      if beat < 12 { expect_printed(oak, 500ms * beat, [beat]) }
    }

    expect_printed(elm, 6033ms, [13])
    expect elm.exit_code() == 0
    expect cues(elm, 11, 30)
      == ["5.5 11 120bpm twinkle e3", "6 12 180bpm chase E0", "6.333 13 180bpm chase E1"]
    expect elm.stderr() == "elm: change 1 agreed: chase at 180 bpm from beat 12\n"
  })
}

test "a lead gives way to the notice, so even the nearest change is in time for it" {
  with_show(usual, () => {
    wait(500ms)
    ash = start_house("ash", lead: 5s)

    // It joins half a second before beat 0, so it starts with beat 5, four beats ahead.
    expect_printed(ash, 1s, [5])
    expect_printed(ash, 2s, [6])
    wait_until(2.8s)
    write_proposal(1, `{"pattern":"chase"}`, deadline: 3, within: 1)
    for name in ["elm", "oak"] { write_answer(1, name, [7]) }
    wait_until(2.99s)
    expect cues(ash, 0, 30)
      == ["5 5 60bpm twinkle a0", "6 6 60bpm twinkle a1", "7 7 60bpm chase A0"]
    expect ash.stderr() == "ash: change 1 agreed: chase from beat 7\n"
  })
}

test "a house has its whole lead up to a change that's agreed, and then goes by the new notice" {
  with_show(usual, () => {
    write_agreement(1, `{"notice":1}`, beat: 9)
    wait(500ms)
    ash = start_house("ash", lead: 5s)
    for beat in 5..=9 { expect_printed(ash, 1s * beat - 5s, [beat]) }
    expect_printed(ash, 8s, [])
    for beat in 10..=12 { expect_printed(ash, 1s * beat - 1s, [beat]) }
    expect ash.stderr() == ""
  })
}

test "a house with a lead gives the others until the deadline, and stays ahead meanwhile" {
  with_show(usual, () => {
    elm = start_house("elm", lead: 900ms)
    write_proposal(1, `{"pattern":"chase"}`, deadline: 4, within: 8)
    for beat in 0..=4 { expect_printed(elm, 1s * beat - 900ms, [beat]) }

    wait_until(3.9s)
    expect read_file("street/000001.decision") is none
    is_answered = each(false, true)
    if is_answered { write_answer(1, "oak", [8]) }
    wait_until(4.05s)
    expect elm.stderr()
      == if is_answered {
        "elm: change 1 agreed: chase from beat 8\n"
      } else {
        "elm: change 1 called off: no answer from oak\n"
      }

    for beat in 5..=9 { expect_printed(elm, 1s * beat - 900ms, [beat]) }
  })
}

test "a house that has printed its first cues can still agree to a change before the show" {
  with_show(Setup { options: "--tempo 240 --require elm --in 6s" }, () => {
    elm = start_house("elm", lead: 5s)
    for beat in 0..4 { expect_printed(elm, 250ms * beat - 5s, [beat]) }
    wait_until(-3s)
    expect run_command("propose street --pattern chase")
      == printed(0, "change 1 agreed: chase from beat 4")
    wait(100ms)
    expect cues(elm, 3, 30) == ["0.75 3 240bpm twinkle e3", "1 4 240bpm chase E0"]
  })
}

test "a house isn't warned of a pattern that's over before its lead lets it start" {
  with_show(usual, () => {
    write_file("fir", "chase: f")
    write_agreement(1, `{"pattern":"chase"}`, beat: 2)
    fir = start_house("fir", until: 3, lead: 3.5s)
    expect fir.wait_for_exit(1s) == 0 and fir.stderr() == ""
    expect cues(fir, 0, 30) == ["3 3 60bpm chase f"]
  })
}

test "a house with a lead that was held up prints all that's due, and stops at its last beat" {
  with_show(usual, () => {
    elm = start_house("elm", until: 8, lead: 2.5s)
    expect_printed(elm, -500ms, [2])
    elm.signal(:stop)
    (woken, first, last, log) =
      each((3.7s, 3, 6, ""), (7.7s, 7, 8, "elm: skipped from beat 2 to 7\n"))
    wait_until(woken)
    elm.signal(:cont)
    wait(turn_and_look)
    expect cues(elm, 3, 30) == elms_twinkle(first, last)
    expect elm.wait_for_exit(2s) == 0 and elm.stderr() == log
  })
}

test "after the clock is set back, a house with a lead repeats no cue, and has none changed" {
  with_show(usual, () => {
    (elm, _) = (start_house("elm", until: 40, lead: each(300ms, 5s)), start_house("oak", 40))
    wait(21.5s)
    move_clock(-20s)
    expect run_command("propose street --pattern chase").exit_code == 1
    first = beats_played(elm).first() else panic("elm has played")
    next = first + elm.stdout().lines().size
    expect elm.wait_for_exit(1m) == 0
    expect cues(elm, 0, 40) == elms_twinkle(first, 40)
    expect elm.stderr().count("the clock was set back, so waiting for beat {next}") == 1
  })
}

test "wherever a proposer is held up, its change spares the cues that were printed early" {
  with_show(modeled(), () => {
    // Every beat ends a phrase, so the change comes as soon as the rules allow.
    write_file("brief", "twinkle: 0\nchase: 0")
    houses = [("elm", 0s), ("oak", 5s), ("ash", 5s)].map(((name, lead)) => {
      start_house(name, until: none, lead: lead, sheet: "brief")
    })

    // Its deadline is beat 8, so a pause of 1.5 s uses up all the answer time, and leaves 0.4 s.
    wait(6.1s)
    operation = each_operation(40)
    (result, some(had_proposed)) = hold_up(
      operation,
      () => run_command("propose street --pattern chase"),
      _ => {
        wait(1.5s)
        read_file("street/000001.proposal") is not none
      },
    ) else panic("the proposer is still running")

    operation.expect_to_span(had_proposed)
    expect result.exit_code == 0
    wait(5s)
    for index, house in houses {
      check_house(Neighbor { ..neighbors[index], twinkle: 1, chase: 1 }, house)
      expect house.stdout().contains("chase") and house.stderr().lines().size == 1
    }
  })
}
