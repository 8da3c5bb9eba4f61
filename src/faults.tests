// Whole streets under pauses, kills and power cuts. Whatever happens, each cue that any house
// printed has to be the one that a plain model works out from the recorded decisions.
import sim
import server/scenarios {
  HostProcess, read_file, remove_file, run_command, set_disk_fault, start_command, wait,
}
import ./tests/helpers/commands { Setup, elm_alone, start_house, with_show }
import ./tests/helpers/folder {
  names_in_folder, write_agreement, write_answer, write_call_off, write_far_show, write_proposal,
}
import ./tests/helpers/pauses { Operation, each_operation, hold_up, resume_and_hold_up }

with scenarios

// Does what `rm street/*` does, which leaves hidden files alone.
fn empty_the_folder() {
  for name in names_in_folder() {
    if not name.starts_with(".") { remove_file("street/{name}") }
  }
}

const new_show = Setup { options: "--tempo 120 --require ash" }

// Expects the process to stop, and to leave the folder with nothing but the settings and locks.
fn check_leaves_no_trace(process: HostProcess) {
  expect process.wait_for_exit(5s) == 2
  expect process.stderr().ends_with("lights: that folder now has a different show\n")
  expect names_in_folder().filter(name => not name.ends_with(".lock")) == ["show.json"]
}

test "an agreement that's delayed by a slow sync stays out of the next show" {
  with_show(elm_alone, () => {
    elm = start_house("elm", until: none)
    wait(100ms)
    write_proposal(1, `{"tempo":60}`, deadline: 20, within: 8)
    while read_file("street/000001.answer.elm") is none { wait(1ms) }
    set_disk_fault(:slow(3s))
    wait(1s)
    set_disk_fault(:ok)

    empty_the_folder()
    expect new_show.start().exit_code == 0
    check_leaves_no_trace(elm)
  })
}

test "a proposal that's delayed by a slow sync stays out of the next show" {
  with_show(elm_alone, () => {
    set_disk_fault(:slow(3s))
    proposer = start_command("propose street --tempo 60")
    wait(1s)
    set_disk_fault(:ok)

    empty_the_folder()
    expect new_show.start().exit_code == 0
    check_leaves_no_trace(proposer)
  })
}

// Returns a process that has read the show's settings, and is stopped before its first decision.
fn stopped_as_it_joins(command: Str) -> HostProcess {
  write_call_off(1)
  set_disk_fault(:stalled("street/000001.decision"))
  process = start_command(command)
  wait(100ms)
  process.signal(:stop)
  set_disk_fault(:ok)
  wait(10ms)
  process
}

fn show_files() -> List<(Text, Text?)> {
  names = names_in_folder().filter(name => not name.ends_with(".lock"))
  names.map(name => (name, read_file("street/{name}")))
}

// Puts another show in the folder, and returns its files. A busy one has the same numbers in use as
// the old one, and its own elm.
fn replace_show(is_busy: Bool) -> List<(Text, Text?)> {
  empty_the_folder()
  if is_busy {
    expect new_show.start().exit_code == 0
    write_agreement(1, `{"tempo":90}`, beat: 3)
    write_proposal(2, `{"tempo":30}`, deadline: 99, within: 8)
    rival = start_house("elm", until: none)
    wait(200ms)
    rival.signal(:stop)
  } else {
    write_far_show(["ash"], answer_time: 2s)
  }

  show_files().filter(((name, _)) => not name.starts_with("."))
}

// Lets a stopped process go on, and replaces its show just before one of its file operations.
// Returns false if it ended sooner.
fn check_replaced_at(operation: Operation, process: HostProcess) -> Bool {
  (files, counted) = resume_and_hold_up(process, operation, 2s, _ => {
    (replace_show(is_busy: each(false, true)), sim.file_operations())
  }) else return false

  // In its very last operation, a command already has the old settings open.
  if process.wait_for_exit(1s) != 0 or sim.file_operations() > counted {
    expect process.exit_code() == 2
    expect process.stderr().ends_with("lights: that folder now has a different show\n")
    expect not process.stderr().contains("trying again")
  }

  expect show_files() == files
  true
}

test "wherever a house is held up as it joins, answers or decides, it leaves the next show alone" {
  set_time_limit(120s)
  with_show(elm_alone, () => {
    write_proposal(2, `{"pattern":"chase"}`, deadline: 6, within: 8)
    elm = stopped_as_it_joins("play street --house elm --sheet elm")
    operation = each_operation(90)
    expect check_replaced_at(operation, elm)
    operation.expect_to_span(elm.stderr().contains("change 2 agreed"))
  })
}

test "wherever propose or status is held up, it leaves the next show alone" {
  set_time_limit(120s)
  with_show(elm_alone, () => {
    write_answer(2, "elm", [10])
    (command, operations) = each(("propose street --tempo 60", 90), ("status street", 40))
    operation = each_operation(operations)
    was_running = check_replaced_at(operation, stopped_as_it_joins(command))
    operation.expect_to_span(not was_running)
  })
}

test "wherever a proposer is held up, it leaves nothing in a folder that's emptied meanwhile" {
  with_show(elm_alone, () => {
    write_answer(2, "elm", [10])
    proposer = stopped_as_it_joins("propose street --tempo 60")
    if resume_and_hold_up(proposer, each_operation(90), 2s, _ => empty_the_folder()) is none {
      return
    }

    expect names_in_folder() == []
    expect new_show.start().exit_code == 0
  })
}

test "no show is started while a file that was drafted for the last one could still get its name" {
  with_show(elm_alone, () => {
    set_disk_fault(:slow(3s))
    proposer = start_command("propose street --tempo 60")
    wait(1s)
    set_disk_fault(:ok)
    remove_file("street/show.json")
    expect new_show.start().exit_code == 1
    expect proposer.wait_for_exit(5s) == 2
    expect new_show.start().exit_code == 0
  })
}

test "wherever start is held up, it doesn't take the next show for its own" {
  with_show(elm_alone, () => {
    empty_the_folder()
    (result, some((has_written, files, counted))) = hold_up(
      each_operation(40),
      () => run_command("start street --pattern chase --tempo 60 --require elm"),
      _ => (not names_in_folder().is_empty(), replace_show(is_busy: false), sim.file_operations()),
    ) else return

    if result.exit_code != 0 or sim.file_operations() > counted {
      expect result.exit_code == if has_written { 2 } else { 1 }
    }

    expect show_files() == files
  })
}
