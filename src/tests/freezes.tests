// Processes that freeze or die, wherever they've got to (rules 1, 3, 7 and 13 in NOTES.md).
import sim
import server/scenarios { HostProcess, read_file, run_command, start_command, wait, write_file }
import ./helpers/commands { elm_alone, start_house, usual, with_show }
import ./helpers/folder { write_agreement, write_answer, write_proposal }
import ./helpers/model { check_against_model, check_house, modeled, neighbors, stopped_houses }
import ./helpers/output { beats_played, cues, printed_cues }
import ./helpers/pauses { each_operation, resume_and_hold_up }

with scenarios

fn write_early_proposal() {
  write_proposal(1, `{"pattern":"chase"}`, deadline: 1, within: 8)
}

// Leaves the victim, which is running alone, frozen or dead just before one of its file operations.
// The others wake meanwhile, and have to settle any proposal without it and miss no beat.
fn strand(victim: HostProcess, last_write: Str, others: [HostProcess], meanwhile: concurrent fn()) {
  printed = victim.stdout()
  operation = each_operation(35)
  interruption = resume_and_hold_up(victim, operation, 10s, caller => {
    operation.expect_to_span(read_file("street/{last_write}") is not none)
    if each(false, true) { sim.kill(caller) }
    for process in others { process.signal(:cont) }
    wait(7s)

    expect victim.stdout() == printed
    for process in others { expect beats_played(process) == [1, 2, 3, 4, 5, 6, 7, 8] }
    expect (read_file("street/000001.proposal") is none)
      == (read_file("street/000001.decision") is none)
    meanwhile()
  })

  expect interruption is not none
}

test "a house that freezes or dies as it answers or decides costs the others no beat" {
  with_show(modeled(), () => {
    houses = stopped_houses()
    write_proposal(1, `{"pattern":"chase"}`, deadline: 3, within: 8)
    write_answer(1, "oak", [4, 5, 6, 7, 8, 9, 10, 11])
    strand(houses[0], "000001.decision", houses[1..], () => {
      write_file("decided", read_file("street/000001.decision") else "")
    })

    // It may wake with a decision of its own half written, which mustn't replace the street's.
    wait(2s)
    expect read_file("street/000001.decision") == read_file("decided")
    check_against_model(houses)
  })
}

test "a proposer that freezes or dies costs no beat, and doesn't block the next" {
  with_show(modeled(), () => {
    houses = stopped_houses()
    proposer = start_command("propose street --pattern chase")
    proposer.signal(:stop)
    strand(proposer, "000001.proposal", houses, () => {
      expect run_command("propose street --tempo 120").exit_code == 0
    })

    wait(5s)
    check_against_model(houses)

    // If it lived, it reports on its own proposal, and not on the one that came after.
    if proposer.exit_code() == 0 { expect proposer.stdout().contains("agreed: chase from beat") }
  })
}

test "a house that wakes after the deadline still agrees with a decider that's even slower" {
  with_show(modeled(), () => {
    ash = start_house("ash", until: none)
    wait(500ms)
    ash.signal(:stop)
    write_early_proposal()
    wait(5s)
    interruption = resume_and_hold_up(ash, each_operation(80), 10s, _ => {
      if read_file("street/000001.decision") is none {
        write_agreement(1, `{"pattern":"chase"}`, beat: 2)
      }
    })

    expect interruption is not none
    expect beats_played(ash).size >= 10
    check_house(neighbors[2], ash)
  })
}

test "a house that's held up doesn't agree to a proposal whose deadline passed meanwhile" {
  with_show(modeled(), () => {
    ash = start_house("ash", until: none)
    wait(50ms)
    ash.signal(:stop)
    interruption = resume_and_hold_up(ash, each_operation(80), 10s, _ => {
      wait(5s)
      write_early_proposal()
      for name in ["elm", "oak"] { write_answer(1, name, [2]) }
    })

    expect interruption is not none
    expect read_file("street/000001.decision") == "\{\"called_off\":\"too_late\"}\n"
  })
}

test "a house that's held up past its last beat prints no later one" {
  with_show(usual, () => {
    elm = start_house("elm", until: 3)
    wait(2.5s)
    elm.signal(:stop)
    wait(5s)
    elm.signal(:cont)
    expect elm.wait_for_exit(100ms) == 0 and cues(elm, 0, 30).size == 2
  })
}

test "wherever a house is held up, it prints at most one cue that's over, whatever its lead" {
  with_show(elm_alone, () => {
    elm = start_house("elm", until: none, lead: each(0s, 300ms, 2s, 5s))
    wait(4.1s)
    elm.signal(:stop)
    write_agreement(1, `{"pattern":"chase"}`, beat: 100)
    wait(2s)
    (printed, resumed) = resume_and_hold_up(elm, each_operation(20), 11s, _ => {
      wait(each(1.2s, 10s))
      (elm.stdout().lines().size, Clock.now())
    }) else panic("elm is still running")

    times = printed_cues(elm)[printed..].map(cue => cue.time)
    expect times.count(begins => begins + 500ms <= resumed) <= 1
    expect times.any(begins => begins > resumed)
  })
}
