// A disk that fills up or fails, and power cuts (rules 6 and 13 in NOTES.md).
import server/scenarios {
  main_host, power_loss, read_file, run_command, set_disk_fault, start_command, wait, write_file,
}
import ./helpers/commands { elm_alone, start_house, usual, with_show }
import ./helpers/folder { rename, write_proposal }
import ./helpers/model { agreed_changes, check_against_model, kill_all, modeled, start_houses }
import ./helpers/output { beats_played, check_plays_again, cues, expect_printed, wait_until }

with scenarios

fn check_recovery(replay: Str = "") {
  with_show(modeled(), () => {
    houses = start_houses()
    wait(500ms)
    proposed =
      simulate(replay: replay, () => run_command("propose street --pattern chase --tempo 120"))
    wait(4s)
    kill_all(houses)
    power_loss()
    main_host().start()

    if proposed.exit_code == 0 { expect agreed_changes().size == 1 }
    if proposed.exit_code == 1 { expect agreed_changes().is_empty() }

    returned = start_houses()
    expect run_command("propose street --tempo 100").exit_code == 0
    wait(2s)
    check_against_model(houses)
    check_against_model(returned)
  })
}

test "a house plays on through a full disk, up to a deadline that it can't settle" {
  with_show(usual, () => {
    elm = start_house("elm")
    wait(1.5s)
    write_proposal(1, `{"tempo":90}`, deadline: 5, within: 64)
    set_disk_fault(:full)
    wait(7s)
    expect cues(elm, 0, 30).size == 5
    set_disk_fault(:ok)
    wait(1s)
    expect cues(elm, 4, 30)
      == ["4 4 60bpm twinkle e0", "7 7 60bpm twinkle e3", "8 8 60bpm twinkle e0"]
    expect elm.stderr().count("trouble with the folder") == 2
    expect elm.stderr().count("000001.answer.elm") == 1
      and elm.stderr().count("000001.decision") == 1
    expect elm.stderr().contains("change 1 called off")
    expect elm.stderr().contains("skipped from beat 4 to 7")
  })
}

test "a house with a lead plays on through a full disk, until a deadline that it can't settle begins" {
  with_show(usual, () => {
    elm = start_house("elm", lead: 1.5s)
    wait(100ms)
    write_proposal(1, `{"tempo":90}`, deadline: 5, within: 64)
    set_disk_fault(:full)
    for beat in 1..=6 { expect_printed(elm, 1s * beat - 1.5s, [beat]) }
    wait_until(7.6s)
    expect cues(elm, 0, 30).size == 6
    set_disk_fault(:ok)
    wait(200ms)
    expect cues(elm, 0, 30).size == 9 and not elm.stderr().contains("skipped")
  })
}

test "a house stops after its last beat, even if it can't write its answer" {
  with_show(usual, () => {
    elm = start_house("elm", until: 3)
    wait(1.5s)
    write_proposal(1, `{"tempo":90}`, deadline: 50, within: 64)
    set_disk_fault(:full)
    expect elm.wait_for_exit(3s) == 0 and cues(elm, 0, 30).size == 4
  })
}

test "a house plays and answers again after a sync fails" {
  with_show(elm_alone, () => {
    elm = start_house("elm", until: 20)
    wait(1.1s)
    elm.signal(:stop)
    write_proposal(1, `{"pattern":"chase"}`, deadline: 6, within: 8)

    // It syncs the folder for the proposal, then its decision, and then the folder for that.
    good_syncs = each(0, 1, 2)
    set_disk_fault(:error_after(good_syncs))
    elm.signal(:cont)
    wait(50ms)
    expect elm.stderr().contains("trying again")
    set_disk_fault(:ok)

    expect elm.wait_for_exit(10s) == 0
    expect beats_played(elm) == List.filled_by(20, i => i + 1)
    expect elm.stdout().contains("elm 10 120bpm chase 0\n")
  })
}

test "whichever file operation fails, a house plays and answers again" {
  set_time_limit(120s)
  with_show(elm_alone, () => {
    elm = start_house("elm", until: none)
    wait(1.1s)
    elm.signal(:stop)
    write_proposal(1, `{"pattern":"chase"}`, deadline: 6, within: 8)
    calls = 150
    good_calls = each(0..=calls)
    main_host().edit_disk(disk => { disk.failing_calls = [good_calls] })
    elm.signal(:cont)
    while main_host().edit_disk(disk => not disk.failing_calls.is_empty()) { wait(1ms) }

    // The operations that are tried have to span the whole change.
    if good_calls == 0 or good_calls == calls {
      expect elm.stderr().contains("change 1 agreed") == (good_calls > 0)
    }

    check_plays_again(elm, "street")
  })
}

test "however long the disk fails, a house plays and answers again, even if its folder has moved" {
  with_show(elm_alone, () => {
    elm = start_house("elm", until: none)
    wait(1.1s)
    folder = each("street", "lane")
    if folder == "lane" { rename("street", "lane") }

    elm.signal(:stop)
    write_file("{folder}/000001.proposal", `{"change":{"pattern":"chase"},"deadline":6,"within":8}`)
    set_disk_fault(each(:full, :error_after(0), :error_after(1), :error_after(2)))
    elm.signal(:cont)
    wait(each(50ms, 1s, 10s))
    expect elm.stderr().contains("trying again")
    set_disk_fault(:ok)
    check_plays_again(elm, folder)
  })
}

test "whatever fails, what was played and announced is in the history, and the show goes on" {
  set_time_limit(120s)
  check_recovery()
}

test "the show goes on if the power fails as the houses answer" {
  // Making a draft takes two of these calls. The proposal and two houses' answers have theirs by
  // then, so the power fails as the third house begins its answer.
  (drafts, calls_each) = (3, 2)
  check_recovery("crash(Disk.open_to_change, {drafts * calls_each + 1}), torn_power_loss(crash, 1)")
}

// This has to fail if `Store.read_pending` doesn't sync.
test "an answer doesn't outlast its proposal when the power fails" {
  with_show(modeled(), () => {
    _ = start_house("elm", until: none)
    _ = start_command("propose street --pattern chase")
    wait(500ms)
    expect read_file("street/000001.answer.elm") is not none
    power_loss()
    expect read_file("street/000001.proposal") is not none
  })
}
