// Starting a show.
import tasks
import server/scenarios { read_file, remove_file, run_command, wait, write_file }
import ./helpers/commands { Setup, failure, printed, start_house, usual, with_show, without_show }
import ./helpers/folder { write_call_off }
import ./helpers/output { cues }

with scenarios

test "a show keeps the houses, the notice and the delay that it was started with" {
  rules = "--require elm --require oak --require ash --notice 20"
  with_show(Setup { options: "--tempo 60 {rules} --in 1m" }, () => {
    (elm, _) = (start_house("elm"), start_house("oak"))
    expect run_command("propose street --pattern chase")
      == printed(1, "change 1 called off: no answer from ash")
    wait(57.5s)
    expect elm.stdout() == ""
    wait(500ms)
    expect cues(elm, 0, 30) == ["0 0 60bpm twinkle e0"]

    // All three end a phrase every 60 beats, and beat 60 is now too near.
    _ = start_house("ash", until: 200)
    wait(39s)
    _ = (start_house("elm", until: 200), start_house("oak", until: 200))
    expect run_command("propose street --pattern chase")
      == printed(0, "change 2 agreed: chase from beat 120")
  })
}

test "a house that's required twice is listed once" {
  with_show(Setup { options: "{usual.options} --require elm" }, () => {
    expect run_command("status street").stdout.starts_with("required: elm, oak\n")
  })
}

test "settings that make no sense are refused" {
  without_show(() => {
    options = each(
      "--pattern a --tempo 60",
      "--pattern a --tempo 0 --require elm",
      "--pattern a --tempo 60 --require ../elm",
      "--pattern a --tempo 60 --require elm --notice 0",
      "--pattern a --tempo 60 --require elm --answer-time 0s",
    )
    expect run_command("start street {options}").exit_code == 2
    expect read_file("street/show.json") is none
  })
}

test "a show isn't started over another, or over what's left of one" {
  with_show(usual, () => {
    expect usual.start() == failure(1, "that folder already has a show")
    write_call_off(1)
    remove_file("street/show.json")
    expect usual.start() == failure(1, "that folder already has a show")
    expect run_command("status street") == failure(2, "that folder has no show")
  })
}

test "a show can be started in a folder that has a dated file" {
  without_show(() => {
    write_file("street/20261225.jpg", "last year's lights")
    expect usual.start().exit_code == 0
  })
}

test "only a show's own kinds of file keep another from starting" {
  without_show(() => {
    (stem, is_numbered) =
      each(("000001", true), ("20261225", true), ("2026", false), ("elm", false))
    (kind, is_ours) = each(
      ("proposal", true),
      ("answer.elm", true),
      ("decision", true),
      ("cues", false),
      ("lock", false),
      ("answers", false),
      ("decision.txt", false),
    )
    write_file("street/{stem}.{kind}", "")
    exit_codes = [usual.start().exit_code, run_command("status street").exit_code]
    expect exit_codes == if is_numbered and is_ours { [1, 2] } else { [0, 0] }
  })
}

test "of two people who start a show at once, one succeeds" {
  without_show(() => {
    results = simulate(only: [], () => tasks.map_index(2, _ => usual.start()))
    expect results.map(result => result.exit_code).sorted() == [0, 1]
  })
}

test "a show isn't started beside a draft from another" {
  without_show(() => {
    write_file("street/000001.draft-0123456789abcdef01234567", `{"called_off":"too_late"}`)
    expect usual.start() == failure(1, "that folder already has a show")
  })
}
