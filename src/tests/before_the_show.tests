// Proposals that are made before beat 0, when no beat marks the end of the answer time (rules 1 and
// 7 in NOTES.md).
import server/scenarios { HostProcess, read_file, run_command, start_command, wait }
import ./helpers/commands { Setup, failure, start_house, with_show }
import ./helpers/folder { write_answer, write_proposal }
import ./helpers/model { check_against_model, modeled }
import ./helpers/output { cues }
import ./helpers/pauses { each_operation, hold_up, resume_and_hold_up }

with scenarios

const in_an_hour = Setup { options: "--tempo 120 --require elm --in 1h" }

type Attendant = its_proposer | a_house | nobody

// Returns a proposer of chase, stopped just after it has proposed, with oak's answer in.
fn stopped_proposer() -> HostProcess {
  proposer = start_command("propose street --pattern chase")
  wait(100ms)
  proposer.signal(:stop)
  write_answer(1, "oak", [2])
  proposer
}

test "before the show, a proposal that nobody answers is called off after the answer time" {
  with_show(Setup { options: "{in_an_hour.options} --answer-time 200ms" }, () => {
    for index, change in ["--tempo 90", "--pattern chase"] {
      proposer = start_command("propose street {change}")
      expect proposer.wait_for_exit(500ms) == 1
      expect proposer.stdout() == "change {index + 1} called off: no answer from elm\n"
    }

    expect run_command("status street").stdout.starts_with("""
      required: elm
      notice: 4 beats
      change 1 called off: no answer from elm
      change 2 called off: no answer from elm
      now: waiting for beat 0, at
      """)
  })
}

test "before the show, a proposal that has only a deadline stays open until that beat" {
  with_show(in_an_hour, () => {
    write_proposal(1, `{"tempo":60}`, deadline: 0, within: 64)
    wait(59m)
    expect run_command("propose street --tempo 90")
      == failure(1, "another proposal is still open, so try again when it's decided")
    expect run_command("status street").stdout
      .contains("with 0 required answers so far, and a deadline of beat 0\nnow: waiting for beat 0")
  })
}

test "whenever an unanswered proposal is made, it keeps out others for just as long as it should" {
  // The answer time is 2 s. If that ends after beat 0, the deadline is beat 1, which is 3 s later.
  (delay, open_for) = each(("8760h", 2s), ("2.5s", 2s), ("1.5s", 4.5s), ("0s", 3s))
  with_show(Setup { options: "--tempo 20 --require elm --in {delay}" }, () => {
    closes = Clock.now() + open_for
    proposer = start_command("propose street --tempo 90")
    wait(200ms)

    attendant = each(Attendant.all)
    if attendant is not :its_proposer { proposer.signal(:kill) }
    if attendant is :a_house { _ = start_house("ash") }

    wait(closes - 200ms - Clock.now())
    expect run_command("propose street --tempo 80").stderr.contains("still open")
    wait(closes + 200ms - Clock.now())
    expect (read_file("street/000001.decision") is none) == (attendant is :nobody)
    if attendant is :its_proposer { expect proposer.exit_code() == 1 }

    next = start_command("propose street --tempo 80")
    expect next.wait_for_exit(6s) == 1
    expect next.stdout() == "change 2 called off: no answer from elm\n"
    expect run_command("status street").stdout.contains("change 1 called off: no answer from elm\n")
  })
}

test "before the show, an answer counts just if it's given in time, however late anyone looks" {
  with_show(Setup { options: "--tempo 60 --require elm --in 20s" }, () => {
    proposer = start_command("propose street --pattern chase")
    wait(200ms)
    proposer.signal(:stop)

    is_in_time = each(true, false)
    wait(if is_in_time { 1.6s } else { 2s })
    if each(false, true) { write_answer(1, "elm", [4, 8]) } else { _ = start_house("elm") }

    wait(10s)
    proposer.signal(:cont)
    expect proposer.wait_for_exit(200ms) == if is_in_time { 0 } else { 1 }
    expect proposer.stdout().trim()
      == if is_in_time {
        "change 1 agreed: chase from beat 4"
      } else {
        "change 1 called off: no answer from elm"
      }

    ash = start_house("ash", until: 4)
    expect ash.wait_for_exit(1m) == 0
    expect cues(ash, 4, 4)
      == [if is_in_time { "4 4 60bpm chase A0" } else { "4 4 60bpm twinkle a4" }]
  })
}

test "before the show, wherever a house freezes, all play what its proposer was told in time" {
  with_show(modeled(delay: 10s), () => {
    elm = start_house("elm", until: none)
    wait(100ms)
    elm.signal(:stop)
    wait(10ms)
    proposer = stopped_proposer()
    operation = each_operation(40)
    had_answered = resume_and_hold_up(elm, operation, 3s, _ => {
      proposer.signal(:cont)
      expect proposer.wait_for_exit(1.2s) is not none
      read_file("street/000001.answer.elm") is not none
    }) else panic("elm is still running")

    operation.expect_to_span(had_answered)
    expect proposer.stdout().trim()
      == if had_answered {
        "change 1 agreed: chase from beat 2"
      } else {
        "change 1 called off: no answer from elm"
      }

    houses = [elm, start_house("oak", until: none)]
    wait(12s)
    check_against_model(houses)
    expect houses.all(house => house.stdout().contains("chase") == had_answered)
  })
}

test "before the show, an answer that's in time is agreed to, wherever the decider is held up" {
  with_show(modeled(delay: 10s), () => {
    var decider = stopped_proposer()
    command = each("", "propose street --tempo 120", "play street --house ash --sheet ash")
    if command != "" {
      decider = start_command(command)
      decider.signal(:stop)
    }

    // The answer time is 1 s, so the answer comes in time, and the decider wakes after that's over.
    _ = hold_up(
      each_operation(35),
      () => {
        decider.signal(:cont)
        wait(600ms)
        write_answer(1, "elm", [2])
        wait(3s)
      },
      _ => wait(2s),
    )

    // A second proposer may have been refused, and left the decision to the next.
    _ = run_command("propose street --tempo 120")
    expect run_command("status street").stdout.contains("change 1 agreed: chase from beat 2")
  })
}
