// What `status` prints, and that no later decision contradicts it (rule 8 in NOTES.md).
import server/scenarios {
  HostProcess, main_host, read_file, run_command, start_command, wait, write_file,
}
import ./helpers/commands { Setup, printed, start_house, usual, with_show }
import ./helpers/folder { write_agreement, write_answer, write_proposal }
import ./helpers/model { expected_lines, modeled, neighbors, stopped_houses }
import ./helpers/output { parse_cue }
import ./helpers/pauses { each_operation, hold_up, resume_and_hold_up }

with scenarios

// The last line of one run of `status`, and when that run began and ended.
data Sighting { line: Text, began: Moment, ended: Moment }

fn look() -> Sighting {
  began = Clock.now()
  line = run_command("status street").stdout.lines().last() else panic("status printed nothing")
  Sighting { line, began, ended: Clock.now() }
}

fn watch(seconds: Int) -> List<Sighting> {
  List.filled_by(seconds, _ => {
    wait(1s)
    look()
  })
}

// Each place that was given has to be where the show really was, by all that has been decided
// since. So the count can't have run backward. Returns the lines that gave no count.
fn check_places(sightings: [Sighting]) -> List<Text> {
  places = expected_lines(neighbors[2], 100).map(parse_cue).map(cue => {
    (cue.time, "now: beat {cue.beat}, {cue.pattern} at {cue.tempo} bpm")
  })

  sightings.filter_map(sighting => {
    if not sighting.line.starts_with("now: beat") { return sighting.line }
    beat = places.find_where(place => place.1 == sighting.line)
      else panic("the show never had this place: {sighting.line}")
    expect places[beat].0 <= sighting.ended and sighting.began < places[beat + 1].0
    none
  })
}

// Returns elm, stopped just after beat 1, with a proposal that only lacks its answer.
fn elm_with_proposal(change: Str) -> HostProcess {
  elm = start_house("elm", until: none)
  wait(1.1s)
  elm.signal(:stop)
  write_proposal(1, change, deadline: 3, within: 8)
  write_answer(1, "oak", [4])
  elm
}

test "status works out the show's place from its history" {
  with_show(usual, () => {
    expect run_command("status street").stdout.contains("now: waiting for beat 0")
    write_file("street/000001.decision", `{"called_off":{"no_answer":["oak"]}}`)
    write_agreement(2, `{"tempo":120}`, beat: 10)
    wait(21.2s)
    expect run_command("status street").stdout == """
      required: elm, oak
      notice: 4 beats
      change 1 called off: no answer from oak
      change 2 agreed: the same pattern at 120 bpm from beat 10
      now: beat 30, twinkle at 120 bpm

      """
  })
}

test "status counts the answers of the houses that a proposal needs" {
  with_show(usual, () => {
    _ = start_command("propose street --require ash")
    for name in ["elm", "ash", "fir"] { write_answer(1, name, [6]) }
    wait(500ms)
    expect run_command("status street").stdout
      .contains("change 1 is undecided: require ash, with 2 required answers so far")
  })
}

test "status gives no count while a decision is overdue, since an agreement may yet be recorded" {
  with_show(Setup { options: "--tempo 600 --require elm" }, () => {
    write_proposal(1, `{"tempo":60}`, deadline: 20, within: 64)
    write_answer(1, "elm", [24, 28, 32])
    wait(9s)
    expect run_command("status street") == printed(0, """
      required: elm
      notice: 4 beats
      change 1 is undecided: the same pattern at 60 bpm, with 1 required answer so far, and a deadline of beat 20
      now: waiting at beat 20 for the decision on change 1
      """)
    expect read_file("street/000001.decision") is none

    // Elm had frozen as it recorded this.
    write_agreement(1, `{"tempo":60}`, beat: 24)
    expect run_command("status street").stdout.ends_with("now: beat 30, twinkle at 60 bpm\n")
  })
}

test "status counts until the deadline's beat begins, and past a proposal that's rubbish to everyone" {
  with_show(usual, () => {
    is_rubbish = each(false, true)
    proposal = if is_rubbish {
      "faster!"
    } else {
      `{"change":{"tempo":90},"deadline":2,"within":8}`
    }

    write_file("street/000001.proposal", proposal)
    expect run_command("status street").stdout.contains("now: waiting for beat 0")

    // Beat 2 is 3 s after the start.
    wait(2.85s)
    expect run_command("status street").stdout.ends_with("now: beat 1, twinkle at 60 bpm\n")
    wait(200ms)
    expect run_command("status street").stdout.lines().last()
      == if is_rubbish {
        "now: beat 2, twinkle at 60 bpm"
      } else {
        "now: waiting at beat 2 for the decision on change 1"
      }
  })
}

test "status gives no count while a proposal is open that only others may read" {
  with_show(modeled(), () => {
    _ = elm_with_proposal(`{"tempo":20}`)
    main_host().edit_disk(disk => disk.denied.push("street/000001.proposal"))
    meanwhile = watch(6)
    main_host().edit_disk(disk => disk.denied.clear())
    write_agreement(1, `{"tempo":20}`, beat: 4)
    expect check_places(meanwhile + watch(2))
      == List<Text>.filled(6, "now: waiting for the decision on change 1")
  })
}

test "wherever a decider freezes, status gives the show's true place, or waits at the deadline" {
  with_show(modeled(), () => {
    elm = elm_with_proposal(each(`{"tempo":20}`, `{"pattern":"chase","tempo":200}`))
    operation = each_operation(35)
    (meanwhile, is_decided) = resume_and_hold_up(elm, operation, 10s, _ => {
      (watch(6), read_file("street/000001.decision") is not none)
    }) else panic("elm is still running")

    operation.expect_to_span(is_decided)

    // Of the six looks, the last five come after the deadline.
    waits = if is_decided { 0 } else { 5 }
    expect check_places(meanwhile + watch(2))
      == List<Text>.filled(waits, "now: waiting at beat 3 for the decision on change 1")
  })
}

test "wherever status itself is held up while the show changes, it gives a true place" {
  with_show(modeled(), () => {
    houses = stopped_houses()
    wait(100ms)
    operation = each_operation(30)
    (sighting, interruption) = hold_up(
      operation,
      () => look(),
      _ => {
        for house in houses { house.signal(:cont) }
        expect run_command("propose street --tempo 20").exit_code == 0
        wait(10s)
      },
    )

    has_ended = interruption is none
    operation.expect_to_span(has_ended)
    expect check_places([sighting, look()]).is_empty()
  })
}
