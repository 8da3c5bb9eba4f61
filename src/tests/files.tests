// What the program writes in a file, who may read it, and what it makes of one that it can't read.
import file_details
import server/scenarios {
  main_host, read_file, run_command, set_disk_fault, start_command, wait, write_file,
}
import ./helpers/commands { start_house, usual, with_show, without_show }
import ./helpers/folder { write_agreement, write_answer, write_proposal }
import ./helpers/output { cues }

with scenarios

fn mode_of(path: Path) -> Int? {
  main_host().run_function(() => file_details.metadata(path, follow: false)?.mode catch _ { none })
}

test "a change of pattern or tempo is written as it always was" {
  with_show(usual, () => {
    for name in ["elm", "oak"] { write_answer(1, name, [6]) }
    expect run_command("propose street --tempo 90").exit_code == 0
    expect read_file("street/000001.proposal")?.trim()
      == `{"change":{"tempo":90},"deadline":2,"within":64}`
    expect read_file("street/000001.decision")?.trim()
      == `{"agreed":{"beat":6,"change":{"tempo":90}}}`
  })
}

test "the longest answer that a house can write is read" {
  with_show(usual, () => {
    write_file("fir", "twinkle: f")
    for name in ["elm", "oak"] { _ = start_house(name, until: none, sheet: "fir") }
    write_proposal(1, `{"tempo":90}`, deadline: 100000000000000, within: 10000)
    wait(1s)
    expect run_command("status street").stdout.contains("from beat 100000000000004")
  })
}

test "a house with a private umask records a decision that its neighbors can read" {
  with_show(usual, () => {
    main_host().edit_disk(disk => { disk.default_umask = 0o077 })
    write_proposal(1, `{"tempo":90}`, deadline: 2, within: 8)
    expect start_house("ash", until: 3).wait_for_exit(10s) == 0
    expect mode_of("street/000001.decision") == 0o644
  })
}

test "whoever can read a show's settings can read all that's published, whatever each one's umask" (
  umasks: [u8; 3],
) {
  without_show(() => {
    for index, command in [
      "start street --pattern twinkle --tempo 60 --require elm",
      "play street --house elm --sheet elm",
      "propose street --pattern chase",
    ] {
      main_host().edit_disk(disk => { disk.default_umask = Int(umasks[index] & 0o077) })
      _ = start_command(command)
      wait(500ms)
    }

    readers = (mode_of("street/show.json") else 0) & 0o444
    for kind in ["proposal", "answer.elm", "decision"] {
      expect mode_of("street/000001.{kind}").map(mode => mode & 0o444) == readers
    }
  })
}

test "damaged settings are reported" {
  with_show(usual, () => {
    write_file("street/show.json", `{"tempo":60}`)
    result = run_command("play street --house elm --sheet elm")
    expect result.exit_code == 2 and result.stderr.starts_with("lights: show.json is damaged")
  })
}

test "rubbish in place of a proposal is called off, and costs no beat" {
  with_show(usual, () => {
    elm = start_house("elm", until: 9)
    wait(3.5s)
    write_file(each("street/000001.proposal", "street/000001.proposal/note"), "faster!")
    expect elm.wait_for_exit(10s) == 0 and cues(elm, 0, 9).size == 10
    expect elm.stderr() == "elm: change 1 called off: the proposal can't be read\n"
  })
}

test "a proposal or an answer that's too large, or forbidden, is called off and costs no beat" {
  with_show(usual, () => {
    elm = start_house("elm", until: 9)
    wait(1.5s)
    elm.signal(:stop)
    write_proposal(1, `{"tempo":90}`, deadline: 5, within: 64)
    write_answer(1, "oak", [12])

    (file, reason) = each(
      ("street/000001.proposal", "the proposal can't be read"),
      ("street/000001.answer.oak", "no answer from oak"),
    )
    if each(false, true) {
      write_file(file, ((read_file(file) else "").bytes) + " ".repeat(1 << 20))
    } else {
      main_host().edit_disk(disk => disk.denied.push(file))
    }

    elm.signal(:cont)
    expect elm.wait_for_exit(10s) == 0 and cues(elm, 0, 9).size == 10
    expect elm.stderr() == "elm: change 1 called off: {reason}\n"
  })
}

test "a house that can't read a proposal plays nothing until it knows the decision" {
  with_show(usual, () => {
    elm = start_house("elm")
    wait(2.5s)
    write_file("street/000001.proposal", "faster!")
    set_disk_fault(:full)  // So elm can't call it off.
    wait(6s)
    expect cues(elm, 0, 30) == ["0 0 60bpm twinkle e0", "1 1 60bpm twinkle e1"]
    expect run_command("status street").stdout.contains("change 1 is undecided, and can't be read")

    // The rest of the street could read it, and agreed.
    write_agreement(1, `{"pattern":"chase"}`, beat: 6)
    wait(1s)
    expect cues(elm, 2, 30) == ["7 7 60bpm chase E1", "8 8 60bpm chase E0"]
  })
}
