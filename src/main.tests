// These tests run the real main, as several processes on a simulated machine.
import file_details
import server/scenarios {
  main_host, read_file, remove_file, run_command, set_disk_fault, start_command, wait, write_file,
}
import ./tests/helpers/commands { start_house, usual, with_show, without_show }
import ./tests/helpers/folder { on_disk, rename, write_agreement, write_answer, write_proposal }
import ./tests/helpers/output { cues }

with scenarios

test "damaged settings are reported" {
  with_show(usual, () => {
    write_file("street/show.json", `{"tempo":60}`)
    result = run_command("play street --house elm --sheet elm")
    expect result.exit_code == 2 and result.stderr.starts_with("lights: show.json is damaged")
  })
}

test "rubbish in place of a proposal is called off, and costs no beat" {
  with_show(usual, () => {
    elm = start_house("elm", until: 9)
    wait(3.5s)
    write_file(each("street/000001.proposal", "street/000001.proposal/note"), "faster!")
    expect elm.wait_for_exit(10s) == 0 and cues(elm, 0, 9).size == 10
    expect elm.stderr() == "elm: change 1 called off: the proposal can't be read\n"
  })
}

test "a proposal or an answer that's too large, or forbidden, is called off and costs no beat" {
  with_show(usual, () => {
    elm = start_house("elm", until: 9)
    wait(1.5s)
    elm.signal(:stop)
    write_proposal(1, `{"tempo":90}`, deadline: 5, within: 64)
    write_answer(1, "oak", [12])

    (file, reason) = each(
      ("street/000001.proposal", "the proposal can't be read"),
      ("street/000001.answer.oak", "no answer from oak"),
    )
    if each(false, true) {
      write_file(file, ((read_file(file) else "").bytes) + " ".repeat(1 << 20))
    } else {
      main_host().edit_disk(disk => disk.denied.push(file))
    }

    elm.signal(:cont)
    expect elm.wait_for_exit(10s) == 0 and cues(elm, 0, 9).size == 10
    expect elm.stderr() == "elm: change 1 called off: {reason}\n"
  })
}

test "the longest answer that a house can write is read" {
  with_show(usual, () => {
    write_file("fir", "twinkle: f")
    for name in ["elm", "oak"] { _ = start_house(name, until: none, sheet: "fir") }
    write_proposal(1, `{"tempo":90}`, deadline: 100000000000000, within: 10000)
    wait(1s)
    expect run_command("status street").stdout.contains("from beat 100000000000004")
  })
}

test "a house that can't read a proposal plays nothing until it knows the decision" {
  with_show(usual, () => {
    elm = start_house("elm")
    wait(2.5s)
    write_file("street/000001.proposal", "faster!")
    set_disk_fault(:full)  // So elm can't call it off.
    wait(6s)
    expect cues(elm, 0, 30) == ["0 0 60bpm twinkle e0", "1 1 60bpm twinkle e1"]
    expect run_command("status street").stdout.contains("change 1 is undecided, and can't be read")

    // The rest of the street could read it, and agreed.
    write_agreement(1, `{"pattern":"chase"}`, beat: 6)
    wait(1s)
    expect cues(elm, 2, 30) == ["7 7 60bpm chase E1", "8 8 60bpm chase E0"]
  })
}

test "a house stops if its show is removed or replaced" {
  with_show(usual, () => {
    elm = start_house("elm")
    wait(2s)
    elm.signal(:stop)
    remove_file("street/show.json")
    is_replaced = each(false, true)
    if is_replaced { expect usual.start().exit_code == 0 }
    elm.signal(:cont)
    expect elm.wait_for_exit(1s) == 2
    expect elm.stderr().contains(if is_replaced { "a different show" } else { "has no show" })
  })
}

test "a house stops if its folder is put aside, and a new show is started in its place" {
  with_show(usual, () => {
    elm = start_house("elm")
    wait(2s)
    rename("street", "last-year")
    expect usual.start().exit_code == 0
    expect elm.wait_for_exit(1s) == 2
    expect elm.stderr() == "lights: that folder now has a different show\n"
  })
}

type Move = of_the_folder | of_its_parent | of_a_link

// Moves town/street, or makes the link that's named `link` lead elsewhere. Returns the path that
// the show goes by afterward.
fn move_show(move: Move) -> Path {
  match move {
    :of_the_folder => {
      rename("town/street", "town/lane")
      "town/lane"
    }
    :of_its_parent => {
      rename("town", "city")
      "city/street"
    }
    :of_a_link => {
      rename("link", "old-link")
      "old-link"
    }
  }
}

test "however a show is moved, its processes carry on until its old path has another folder" {
  without_show(() => {
    move = each(Move.all)
    rules = "--pattern twinkle --tempo 60 --require oak --answer-time 1m"
    expect run_command("start town/street {rules}").exit_code == 0
    on_disk(() => file_details.make_symlink("town/street", "link"))
    path = if move is :of_a_link { "link" } else { "town/street" }
    settings = read_file("town/street/show.json") else panic("the show was started")
    elm = start_command("play {path} --house elm --sheet elm")
    proposer = start_command("propose {path} --tempo 90")
    wait(1.5s)

    moved = move_show(move)
    wait(2s)
    expect elm.stdout().lines().size == 3 and proposer.exit_code() is none
    expect run_command("status {moved}").stdout.contains("change 1 is undecided")

    // Even a copy of the show would have decisions of its own from now on.
    is_copy = each(false, true)
    if is_copy {
      write_file("{path}/show.json", settings)
    } else {
      expect run_command("start {path} {rules}").exit_code == 0
    }

    for process in [elm, proposer] {
      expect process.wait_for_exit(200ms) == 2
      expect process.stderr() == "lights: that folder now has a different show\n"
    }

    expect elm.stdout().lines().size == 3
  })
}

fn mode_of(path: Path) -> Int? {
  main_host().run_function(() => file_details.metadata(path, follow: false)?.mode catch _ { none })
}

test "a house with a private umask records a decision that its neighbors can read" {
  with_show(usual, () => {
    main_host().edit_disk(disk => { disk.default_umask = 0o077 })
    write_proposal(1, `{"tempo":90}`, deadline: 2, within: 8)
    expect start_house("ash", until: 3).wait_for_exit(10s) == 0
    expect mode_of("street/000001.decision") == 0o644
  })
}

test "whoever can read a show's settings can read all that's published, whatever each one's umask" (
  umasks: [u8; 3],
) {
  without_show(() => {
    for index, command in [
      "start street --pattern twinkle --tempo 60 --require elm",
      "play street --house elm --sheet elm",
      "propose street --pattern chase",
    ] {
      main_host().edit_disk(disk => { disk.default_umask = Int(umasks[index] & 0o077) })
      _ = start_command(command)
      wait(500ms)
    }

    readers = (mode_of("street/show.json") else 0) & 0o444
    for kind in ["proposal", "answer.elm", "decision"] {
      expect mode_of("street/000001.{kind}").map(mode => mode & 0o444) == readers
    }
  })
}

test "a change of pattern or tempo is written as it always was" {
  with_show(usual, () => {
    for name in ["elm", "oak"] { write_answer(1, name, [6]) }
    expect run_command("propose street --tempo 90").exit_code == 0
    expect read_file("street/000001.proposal")?.trim()
      == `{"change":{"tempo":90},"deadline":2,"within":64}`
    expect read_file("street/000001.decision")?.trim()
      == `{"agreed":{"beat":6,"change":{"tempo":90}}}`
  })
}
