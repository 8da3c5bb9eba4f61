// How a proposal is made, answered and decided (rules 1 to 3, 5 and 9 in NOTES.md).
import sim
import tasks
import server/scenarios { CommandResult, read_file, run_command, start_command, wait, write_file }
import ./helpers/commands { Setup, failure, printed, start_house, usual, with_show }
import ./helpers/folder { answer_json, write_answer, write_proposal }
import ./helpers/output { cues }

with scenarios

test "all the houses change together, where the required ones' phrases end" {
  with_show(usual, () => {
    (elm, oak, ash) = (start_house("elm"), start_house("oak"), start_house("ash"))
    expect run_command("propose street --pattern chase --tempo 120")
      == printed(0, "change 1 agreed: chase at 120 bpm from beat 12")
    wait(20s)
    expect cues(elm, 11, 13)
      == ["11 11 60bpm twinkle e3", "12 12 120bpm chase E0", "12.5 13 120bpm chase E1"]
    expect cues(oak, 11, 12) == ["11 11 60bpm twinkle o2", "12 12 120bpm chase O0"]
    expect cues(ash, 11, 12) == ["11 11 60bpm twinkle a1", "12 12 120bpm chase A0"]
    expect ash.stderr() == "ash: change 1 agreed: chase at 120 bpm from beat 12\n"
  })
}

test "nobody changes, or misses a beat, if a required house isn't ready" {
  with_show(usual, () => {
    (elm, ash) = (start_house("elm"), start_house("ash"))
    expect run_command("propose street --pattern chase")
      == printed(1, "change 1 called off: no answer from oak")
    _ = start_house("oak")
    expect run_command("propose street --pattern waltz")
      == printed(1, "change 2 called off: oak doesn't have that pattern")
    expect run_command("propose street --pattern chase --within 2")
      == printed(1, "change 3 called off: no beat suits every required house")
    wait(40s)
    for process in [elm, ash] {
      expect cues(process, 0, 30).count(cue => cue.contains("60bpm twinkle")) == 31
    }
  })
}

test "a late joiner plays what it would have played all along" {
  with_show(usual, () => {
    _ = (start_house("elm", 99), start_house("oak", 99))
    early = start_house("ash", 60)
    for change in ["--tempo 90", "--pattern chase", "--tempo 77"] {
      expect run_command("propose street {change}").exit_code == 0
    }

    wait(each(15s, 25s))
    late = start_house("fir", 60, sheet: "ash")
    expect late.wait_for_exit(1m) == 0
    count = cues(late, 0, 60).size
    expect count > 25 and cues(late, 0, 60) == cues(early, 61 - count, 60)
  })
}

test "a proposal has to change something" {
  with_show(usual, () => { expect run_command("propose street").exit_code == 2 })
}

test "the answer time sets the deadline" {
  with_show(Setup { options: "{usual.options} --answer-time 7.5s" }, () => {
    _ = start_command("propose street --tempo 90")
    wait(1s)
    expect run_command("status street").stdout.contains("a deadline of beat 7")
  })
}

test "the proposer records an agreement if it's the first to see one" {
  with_show(usual, () => {
    proposer = start_command("propose street --pattern chase --tempo 90")
    wait(500ms)
    write_answer(1, "elm", [8, 12, 16])
    expect run_command("status street").stdout
      .contains("change 1 is undecided: chase at 90 bpm, with 1 required answer so far")
    write_answer(1, "oak", [6, 9, 12])
    expect proposer.wait_for_exit(200ms) == 0
    expect proposer.stdout() == "change 1 agreed: chase at 90 bpm from beat 12\n"
  })
}

test "the proposer agrees until the deadline's beat begins, and not after" {
  with_show(usual, () => {
    proposer = start_command("propose street --tempo 90")
    wait(500ms)
    expect run_command("status street").stdout.contains("a deadline of beat 2")
    proposer.signal(:stop)
    for name in ["elm", "oak"] { write_answer(1, name, [6]) }

    // Beat 2 is 3 s after the start.
    is_late = each(false, true)
    wait(if is_late { 2.55s } else { 2.35s })
    proposer.signal(:cont)
    expect proposer.wait_for_exit(1s) == if is_late { 1 } else { 0 }
    expect proposer.stdout()
      == if is_late {
        "change 1 called off: the deadline passed before anyone recorded an agreement\n"
      } else {
        "change 1 agreed: the same pattern at 90 bpm from beat 6\n"
      }
  })
}

test "a proposal that nobody answers is called off, and a damaged answer doesn't count" {
  with_show(usual, () => {
    write_file("street/000001.answer.elm", `{"ready":[8,`)
    expect run_command("propose street --tempo 90")
      == printed(1, "change 1 called off: no answer from elm, oak")
  })
}

test "only one proposal is open at a time" {
  with_show(usual, () => {
    sim.set_max_delay(10ms)
    results = simulate(only: [], () => {
      tasks.map_index(2, i => run_command("propose street --tempo {90 + i}"))
    })

    expect results.has(printed(1, "change 1 called off: no answer from elm, oak"))
    expect results.has(failure(1, "another proposal is still open, so try again when it's decided"))
  })
}

test "a proposal that was abandoned, or can't be read, doesn't block the next" {
  with_show(usual, () => {
    write_file(
      "street/000001.proposal",
      each(
        `{"change":{"tempo":90},"deadline":2,"within":8}`,
        `{"change":{},"deadline":2,"within":8}`,
        "faster!",
      ),
    )
    wait(5s)
    expect run_command("propose street --tempo 90").stdout.starts_with("change 2 called off")
    expect run_command("status street").stdout.contains("change 1 called off")
  })
}

test "a change isn't agreed for a beat at which a required house will have stopped" {
  with_show(Setup { options: "--tempo 240 --require elm --require oak" }, () => {
    until = each(6, 23, 24)
    (elm, _) = (start_house("elm", until), start_house("oak"))
    result = run_command("propose street --pattern chase")
    if until < 24 {
      expect result == printed(1, "change 1 called off: no beat suits every required house")
    } else {
      expect result == printed(0, "change 1 agreed: chase from beat 24")
      expect elm.wait_for_exit(10s) == 0 and cues(elm, 24, 30) == ["6 24 240bpm chase E0"]
    }
  })
}

test "a house whose last beat is long past offers nothing, and calls the change off" {
  with_show(Setup { options: "--tempo 20 --require elm" }, () => {
    wait(61s)
    write_proposal(1, `{"tempo":60}`, deadline: 500000000, within: 64)
    expect run_command("play street --house elm --sheet elm --until 6")
      == CommandResult { stderr: "elm: change 1 called off: no beat suits every required house\n" }
  })
}

test "a house offers just the ends of phrases that it will reach, and that stands if it restarts" {
  with_show(usual, () => {
    (name, phrase) = each(("elm", 4), ("ash", 5))
    (until, next_until) = (each(8..=21), each(3, 30))
    write_proposal(1, `{"pattern":"chase"}`, deadline: 5, within: 12)
    first = start_house(name, until)
    wait(500ms)
    first.signal(:kill)
    wait(100ms)
    expect start_house(name, next_until).wait_for_exit(1m) == 0

    choices = List.filled_by(12, i => 9 + i)
    offered = choices.filter(beat => beat % phrase == 0 and beat <= until)
    expect read_file("street/000001.answer.{name}") == "{answer_json(offered)}\n"
  })
}
