// What one house prints, when it prints it, and when it stops (rule 12 in NOTES.md).
import server/scenarios { main_host, move_clock, run_command, set_disk_fault, wait, write_file }
import ./helpers/commands { Setup, failure, start_house, usual, with_show, without_show }
import ./helpers/folder { write_agreement, write_proposal }
import ./helpers/output { call_off_and_look, cues, one_look, parse_cue, turn_and_look, wait_until }

with scenarios

// Plays 30 beats with a proposal open, and expects each cue soon after its beat.
fn check_punctual(tempo: Int, is_disk_full: Bool) {
  with_show(Setup { options: "--tempo {tempo} --require oak --in 1s" }, () => {
    elm = start_house("elm")
    wait(500ms)
    write_proposal(1, `{"tempo":90}`, deadline: 50, within: 64)
    if is_disk_full { set_disk_fault(:full) }

    for beat in 0..30 {
      wait_until(1m * beat / tempo + turn_and_look)
      expect elm.stdout().lines().size == beat + 1
    }
  })
}

test "a house prints each cue on its beat, and stops after the last" {
  with_show(usual, () => {
    elm = start_house("elm", until: 2)
    wait(1.95s)
    expect cues(elm, 0, 9) == ["0 0 60bpm twinkle e0"]
    wait(100ms)
    expect cues(elm, 0, 9) == ["0 0 60bpm twinkle e0", "1 1 60bpm twinkle e1"]
    expect elm.wait_for_exit(1s) == 0 and cues(elm, 0, 9).size == 3 and elm.stderr() == ""
  })
}

test "cues come on time through a deadline and a change of tempo, with or without inotify" {
  without_show(() => {
    if each(false, true) {
      main_host().edit_disk(disk => { disk.max_watches = 0 })
    }

    expect Setup { options: "--tempo 80 --require elm --notice 1 --in 1s" }.start().exit_code == 0
    ash = start_house("ash")
    write_agreement(1, `{"tempo":250}`, beat: 3)
    write_proposal(2, `{"tempo":90}`, deadline: 6, within: 8)

    // Before beat 6, ash has to call the second change off itself.
    for beat in 0..9 {
      wait_until(750ms * min(beat, 3) + 240ms * max(beat - 3, 0) - 1ms)
      expect cues(ash, 0, 30).size == beat
      wait(1ms + if beat == 6 { call_off_and_look } else { one_look })
      expect cues(ash, 0, 30).size == beat + 1
    }

    expect ash.stderr().contains("change 2 called off: no answer from elm")
  })
}

// These beats last from 100 to 150 ms, so that some begin during a turn.
test "cues come on time wherever in a turn their beats begin, whether or not the turn fails" {
  check_punctual(400 + 10 * each(0..=20), is_disk_full: each(false, true))
}

test "a house that can't write its answer still plays each beat on time" {
  check_punctual(530, is_disk_full: true)
}

test "a house's name is taken only while it's playing" {
  with_show(usual, () => {
    first = start_house("elm")
    wait(1s)
    command = "play street --house elm --sheet elm --until 3"
    expect run_command(command) == failure(1, "elm is already playing in that folder")
    first.signal(:kill)
    expect run_command(command).exit_code == 0
  })
}

test "a house stops at a bad sheet, or when nobody reads its cues" {
  with_show(usual, () => {
    write_file("fir", "twinkle: a | | b")
    expect run_command("play street --house fir --sheet fir")
      == failure(2, "fir, line 1: a phrase needs at least one cue")
    elm = start_house("elm")
    elm.close_output()
    expect elm.wait_for_exit(5s) == 3
  })
}

test "a house that isn't required goes dark for a pattern that it lacks" {
  with_show(usual, () => {
    write_file("fir", "twinkle: f")
    (fir, _, _) = (start_house("fir"), start_house("elm"), start_house("oak"))
    expect run_command("propose street --pattern chase").exit_code == 0
    wait(20s)
    expect cues(fir, 11, 12) == ["11 11 60bpm twinkle f", "12 12 60bpm chase off"]
    expect fir.stderr().contains("the sheet doesn't have chase")
  })
}

test "a house that joins ahead of a change is told that it lacks the pattern that's playing" {
  with_show(usual, () => {
    write_file("fir", "chase: f")
    write_agreement(1, `{"pattern":"chase"}`, beat: 10)
    expect run_command("play street --house fir --sheet fir --until 0").stderr
      == "fir: the sheet doesn't have twinkle, so the lights are off while it plays\n"
  })
}

test "whenever a house joins, it's told once of each pattern that it will be dark for" {
  with_show(usual, () => {
    write_file("fir", each("", "twinkle: f", "chase: f", "waltz: f"))
    for index, change in [`{"pattern":"chase"}`, `{"tempo":60}`, `{"pattern":"waltz"}`] {
      write_agreement(index + 1, change, beat: 2 * index + 2)
    }

    wait(500ms + 1s * each(0..8))
    result = run_command("play street --house fir --sheet fir --until 9")
    var dark = List<Text>()
    for cue in result.stdout.lines().map(parse_cue) {
      if cue.lights == "off" { dark.push_unique(cue.pattern) }
    }

    warnings = dark.map(pattern => {
      "fir: the sheet doesn't have {pattern}, so the lights are off while it plays\n"
    })

    expect result.stderr == warnings.join("")
  })
}

test "after the clock is set back, no beat is played twice or changed afterward" {
  with_show(usual, () => {
    (elm, _) = (start_house("elm"), start_house("oak"))
    wait(21.5s)
    move_clock(-20s)
    expect run_command("propose street --pattern chase").exit_code == 1
    expect elm.wait_for_exit(1m) == 0
    expect cues(elm, 0, 30).count(cue => cue.contains("twinkle")) == 31
    expect elm.stderr().count("the clock was set back, so waiting for beat 21") == 1
  })
}

test "a house that learns of a change too late says so, and falls in with the street" {
  with_show(usual, () => {
    elm = start_house("elm")
    wait(6.5s)
    write_agreement(1, `{"pattern":"chase"}`, beat: 5)
    wait(1s)
    expect cues(elm, 5, 30) == ["5 5 60bpm twinkle e1", "6 6 60bpm chase E1"]
    expect elm.stderr().contains("beat 5 was already played")
  })
}
