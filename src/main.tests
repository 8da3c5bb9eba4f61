// These tests run the real main, as several processes on a simulated machine.
import sim
import tasks
import server/scenarios {
  CommandResult, read_file, remove_file, run_command, start_command, wait, write_file,
}

with scenarios

const start_show = "start street --pattern twinkle --tempo 60 --require elm --require oak --in 1s"

fn on_street(scene: fn()) { scenarios.run(main, autostart: false, scene) }

fn with_show(scene: fn()) {
  on_street(() => {
    expect run_command(start_show).exit_code == 0
    scene()
  })
}

fn failure(exit_code: Int, message: Str) -> CommandResult {
  CommandResult { exit_code, stderr: "lights: {message}\n" }
}

test "status works out the show's place from its history" {
  with_show(() => {
    expect run_command("status street").stdout.contains("now: waiting for beat 0")
    write_file("street/000001.decision", `{"called_off":{"no_answer":["oak"]}}`)
    write_file("street/000002.decision", `{"agreed":{"beat":10,"change":{"tempo":120}}}`)
    wait(21.2s)
    expect run_command("status street").stdout == """
      required: elm, oak
      notice: 4 beats
      change 1 called off: no answer from oak
      change 2 agreed: the same pattern at 120 bpm from beat 10
      now: beat 30, twinkle at 120 bpm

      """
  })
}

test "a show isn't started over another, or over what's left of one" {
  with_show(() => {
    expect run_command(start_show) == failure(1, "that folder already has a show")
    write_file("street/000001.decision", `{"called_off":"too_late"}`)
    remove_file("street/show.json")
    expect run_command(start_show) == failure(1, "that folder already has a show")
    expect run_command("status street") == failure(2, "that folder has no show")
  })
}

test "of two people who start a show at once, one succeeds" {
  on_street(() => {
    results = simulate(only: [], () => tasks.map_index(2, _ => run_command(start_show)))
    expect results.map(result => result.exit_code).sorted() == [0, 1]
  })
}

test "a damaged history is reported, and not guessed at" {
  with_show(() => {
    write_file("street/000001.decision", each("", `{"agreed":{"beat":0,"change":{}}}`))
    result = run_command("status street")
    expect result.exit_code == 2 and result.stderr.starts_with("lights: 000001.decision is damaged")
  })
}

test "settings that make no sense are refused" {
  on_street(() => {
    options = each(
      "--pattern a --tempo 60",
      "--pattern a --tempo 0 --require elm",
      "--pattern a --tempo 60 --require ../elm",
      "--pattern a --tempo 60 --require elm --notice 0",
      "--pattern a --tempo 60 --require elm --answer-time 0s",
    )
    expect run_command("start street {options}").exit_code == 2
    expect read_file("street/show.json") is none
  })
}

fn printed(exit_code: Int, line: Str) -> CommandResult {
  CommandResult { exit_code, stdout: "{line}\n" }
}

test "the proposer records an agreement if it's the first to see one" {
  with_show(() => {
    proposer = start_command("propose street --pattern chase --tempo 90")
    wait(500ms)
    write_file("street/000001.answer.elm", `{"ready":[8,12,16]}`)
    expect run_command("status street").stdout
      .contains("change 1 is undecided: chase at 90 bpm, with 1 required answer so far")
    write_file("street/000001.answer.oak", `{"ready":[6,9,12]}`)
    expect proposer.wait_for_exit(200ms) == 0
    expect proposer.stdout() == "change 1 agreed: chase at 90 bpm from beat 12\n"
  })
}

test "a proposal that nobody answers is called off, and a damaged answer doesn't count" {
  with_show(() => {
    write_file("street/000001.answer.elm", `{"ready":[8,`)
    expect run_command("propose street --tempo 90")
      == printed(1, "change 1 called off: no answer from elm, oak")
  })
}

test "only one proposal is open at a time" {
  with_show(() => {
    sim.set_max_delay(10ms)
    results = simulate(only: [], () => {
      tasks.map_index(2, i => run_command("propose street --tempo {90 + i}"))
    })

    expect results.has(printed(1, "change 1 called off: no answer from elm, oak"))
    expect results.has(failure(1, "another proposal is still open, so try again when it's decided"))
  })
}

test "a proposal that was abandoned, or can't be read, doesn't block the next" {
  with_show(() => {
    write_file("street/000001.proposal", each(`{"change":{},"deadline":2,"within":8}`, "faster!"))
    wait(5s)
    expect run_command("propose street --tempo 90").stdout.starts_with("change 2 called off")
    expect run_command("status street").stdout.contains("change 1 called off")
  })
}

test "a proposal has to change something" {
  with_show(() => { expect run_command("propose street").exit_code == 2 })
}
