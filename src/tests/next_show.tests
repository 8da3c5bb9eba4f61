// A show that's moved, removed or replaced while its processes run (rule 14 in NOTES.md).
import file_details
import sim
import server/scenarios {
  HostProcess, read_file, remove_file, run_command, set_disk_fault, start_command, wait, write_file,
}
import ./helpers/commands { Setup, elm_alone, start_house, usual, with_show, without_show }
import ./helpers/folder {
  names_in_folder, on_disk, rename, write_agreement, write_answer, write_call_off, write_far_show,
  write_proposal,
}
import ./helpers/pauses { Operation, each_operation, hold_up, resume_and_hold_up }

with scenarios

const new_show = Setup { options: "--tempo 120 --require ash" }

// Does what `rm street/*` does, which leaves hidden files alone.
fn empty_the_folder() {
  for name in names_in_folder() {
    if not name.starts_with(".") { remove_file("street/{name}") }
  }
}

type Move = of_the_folder | of_its_parent | of_a_link

// Moves town/street, or makes the link that's named `link` lead elsewhere. Returns the path that
// the show goes by afterward.
fn move_show(move: Move) -> Path {
  match move {
    :of_the_folder => {
      rename("town/street", "town/lane")
      "town/lane"
    }
    :of_its_parent => {
      rename("town", "city")
      "city/street"
    }
    :of_a_link => {
      rename("link", "old-link")
      "old-link"
    }
  }
}

// Expects the process to stop, and to leave the folder with nothing but the settings and locks.
fn check_leaves_no_trace(process: HostProcess) {
  expect process.wait_for_exit(5s) == 2
  expect process.stderr().ends_with("lights: that folder now has a different show\n")
  expect names_in_folder().filter(name => not name.ends_with(".lock")) == ["show.json"]
}

// Returns a process that has read the show's settings, and is stopped before its first decision.
fn stopped_as_it_joins(command: Str) -> HostProcess {
  write_call_off(1)
  set_disk_fault(:stalled("street/000001.decision"))
  process = start_command(command)
  wait(100ms)
  process.signal(:stop)
  set_disk_fault(:ok)
  wait(10ms)
  process
}

fn show_files() -> List<(Text, Text?)> {
  names = names_in_folder().filter(name => not name.ends_with(".lock"))
  names.map(name => (name, read_file("street/{name}")))
}

// Puts another show in the folder, and returns its files. A busy one has the same numbers in use as
// the old one, and its own elm.
fn replace_show(is_busy: Bool) -> List<(Text, Text?)> {
  empty_the_folder()
  if is_busy {
    expect new_show.start().exit_code == 0
    write_agreement(1, `{"tempo":90}`, beat: 3)
    write_proposal(2, `{"tempo":30}`, deadline: 99, within: 8)
    rival = start_house("elm", until: none)
    wait(200ms)
    rival.signal(:stop)
  } else {
    write_far_show(["ash"], answer_time: 2s)
  }

  show_files().filter(((name, _)) => not name.starts_with("."))
}

// Lets a stopped process go on, and replaces its show just before one of its file operations.
// Returns false if it ended sooner.
fn check_replaced_at(operation: Operation, process: HostProcess) -> Bool {
  (files, counted) = resume_and_hold_up(process, operation, 2s, _ => {
    (replace_show(is_busy: each(false, true)), sim.file_operations())
  }) else return false

  // In its very last operation, a command already has the old settings open.
  if process.wait_for_exit(1s) != 0 or sim.file_operations() > counted {
    expect process.exit_code() == 2
    expect process.stderr().ends_with("lights: that folder now has a different show\n")
    expect not process.stderr().contains("trying again")
  }

  expect show_files() == files
  true
}

test "a house stops if its show is removed or replaced" {
  with_show(usual, () => {
    elm = start_house("elm")
    wait(2s)
    elm.signal(:stop)
    remove_file("street/show.json")
    is_replaced = each(false, true)
    if is_replaced { expect usual.start().exit_code == 0 }
    elm.signal(:cont)
    expect elm.wait_for_exit(1s) == 2
    expect elm.stderr().contains(if is_replaced { "a different show" } else { "has no show" })
  })
}

test "a house stops if its folder is put aside, and a new show is started in its place" {
  with_show(usual, () => {
    elm = start_house("elm")
    wait(2s)
    rename("street", "last-year")
    expect usual.start().exit_code == 0
    expect elm.wait_for_exit(1s) == 2
    expect elm.stderr() == "lights: that folder now has a different show\n"
  })
}

test "however a show is moved, its processes carry on until its old path has another folder" {
  without_show(() => {
    move = each(Move.all)
    rules = "--pattern twinkle --tempo 60 --require oak --answer-time 1m"
    expect run_command("start town/street {rules}").exit_code == 0
    on_disk(() => file_details.make_symlink("town/street", "link"))
    path = if move is :of_a_link { "link" } else { "town/street" }
    settings = read_file("town/street/show.json") else panic("the show was started")
    elm = start_command("play {path} --house elm --sheet elm")
    proposer = start_command("propose {path} --tempo 90")
    wait(1.5s)

    moved = move_show(move)
    wait(2s)
    expect elm.stdout().lines().size == 3 and proposer.exit_code() is none
    expect run_command("status {moved}").stdout.contains("change 1 is undecided")

    // Even a copy of the show would have decisions of its own from now on.
    is_copy = each(false, true)
    if is_copy {
      write_file("{path}/show.json", settings)
    } else {
      expect run_command("start {path} {rules}").exit_code == 0
    }

    for process in [elm, proposer] {
      expect process.wait_for_exit(200ms) == 2
      expect process.stderr() == "lights: that folder now has a different show\n"
    }

    expect elm.stdout().lines().size == 3
  })
}

test "an agreement that's delayed by a slow sync stays out of the next show" {
  with_show(elm_alone, () => {
    elm = start_house("elm", until: none)
    wait(100ms)
    write_proposal(1, `{"tempo":60}`, deadline: 20, within: 8)
    while read_file("street/000001.answer.elm") is none { wait(1ms) }
    set_disk_fault(:slow(3s))
    wait(1s)
    set_disk_fault(:ok)

    empty_the_folder()
    expect new_show.start().exit_code == 0
    check_leaves_no_trace(elm)
  })
}

test "a proposal that's delayed by a slow sync stays out of the next show" {
  with_show(elm_alone, () => {
    set_disk_fault(:slow(3s))
    proposer = start_command("propose street --tempo 60")
    wait(1s)
    set_disk_fault(:ok)

    empty_the_folder()
    expect new_show.start().exit_code == 0
    check_leaves_no_trace(proposer)
  })
}

test "wherever a house is held up as it joins, answers or decides, it leaves the next show alone" {
  set_time_limit(120s)
  with_show(elm_alone, () => {
    write_proposal(2, `{"pattern":"chase"}`, deadline: 6, within: 8)
    elm = stopped_as_it_joins("play street --house elm --sheet elm")
    operation = each_operation(90)
    expect check_replaced_at(operation, elm)
    operation.expect_to_span(elm.stderr().contains("change 2 agreed"))
  })
}

test "wherever propose or status is held up, it leaves the next show alone" {
  set_time_limit(120s)
  with_show(elm_alone, () => {
    write_answer(2, "elm", [10])
    (command, operations) = each(("propose street --tempo 60", 90), ("status street", 40))
    operation = each_operation(operations)
    was_running = check_replaced_at(operation, stopped_as_it_joins(command))
    operation.expect_to_span(not was_running)
  })
}

test "wherever a proposer is held up, it leaves nothing in a folder that's emptied meanwhile" {
  with_show(elm_alone, () => {
    write_answer(2, "elm", [10])
    proposer = stopped_as_it_joins("propose street --tempo 60")
    if resume_and_hold_up(proposer, each_operation(90), 2s, _ => empty_the_folder()) is none {
      return
    }

    expect names_in_folder() == []
    expect new_show.start().exit_code == 0
  })
}

test "no show is started while a file that was drafted for the last one could still get its name" {
  with_show(elm_alone, () => {
    set_disk_fault(:slow(3s))
    proposer = start_command("propose street --tempo 60")
    wait(1s)
    set_disk_fault(:ok)
    remove_file("street/show.json")
    expect new_show.start().exit_code == 1
    expect proposer.wait_for_exit(5s) == 2
    expect new_show.start().exit_code == 0
  })
}

test "wherever start is held up, it doesn't take the next show for its own" {
  with_show(elm_alone, () => {
    empty_the_folder()
    (result, some((has_written, files, counted))) = hold_up(
      each_operation(40),
      () => run_command("start street --pattern chase --tempo 60 --require elm"),
      _ => (not names_in_folder().is_empty(), replace_show(is_busy: false), sim.file_operations()),
    ) else return

    if result.exit_code != 0 or sim.file_operations() > counted {
      expect result.exit_code == if has_written { 2 } else { 1 }
    }

    expect show_files() == files
  })
}
