// These tests run the real main, as several processes on a simulated machine.
import file_details
import server/scenarios { read_file, remove_file, run_command, start_command, wait, write_file }
import ./tests/helpers/commands { start_house, usual, with_show, without_show }
import ./tests/helpers/folder { on_disk, rename }

with scenarios

test "a house stops if its show is removed or replaced" {
  with_show(usual, () => {
    elm = start_house("elm")
    wait(2s)
    elm.signal(:stop)
    remove_file("street/show.json")
    is_replaced = each(false, true)
    if is_replaced { expect usual.start().exit_code == 0 }
    elm.signal(:cont)
    expect elm.wait_for_exit(1s) == 2
    expect elm.stderr().contains(if is_replaced { "a different show" } else { "has no show" })
  })
}

test "a house stops if its folder is put aside, and a new show is started in its place" {
  with_show(usual, () => {
    elm = start_house("elm")
    wait(2s)
    rename("street", "last-year")
    expect usual.start().exit_code == 0
    expect elm.wait_for_exit(1s) == 2
    expect elm.stderr() == "lights: that folder now has a different show\n"
  })
}

type Move = of_the_folder | of_its_parent | of_a_link

// Moves town/street, or makes the link that's named `link` lead elsewhere. Returns the path that
// the show goes by afterward.
fn move_show(move: Move) -> Path {
  match move {
    :of_the_folder => {
      rename("town/street", "town/lane")
      "town/lane"
    }
    :of_its_parent => {
      rename("town", "city")
      "city/street"
    }
    :of_a_link => {
      rename("link", "old-link")
      "old-link"
    }
  }
}

test "however a show is moved, its processes carry on until its old path has another folder" {
  without_show(() => {
    move = each(Move.all)
    rules = "--pattern twinkle --tempo 60 --require oak --answer-time 1m"
    expect run_command("start town/street {rules}").exit_code == 0
    on_disk(() => file_details.make_symlink("town/street", "link"))
    path = if move is :of_a_link { "link" } else { "town/street" }
    settings = read_file("town/street/show.json") else panic("the show was started")
    elm = start_command("play {path} --house elm --sheet elm")
    proposer = start_command("propose {path} --tempo 90")
    wait(1.5s)

    moved = move_show(move)
    wait(2s)
    expect elm.stdout().lines().size == 3 and proposer.exit_code() is none
    expect run_command("status {moved}").stdout.contains("change 1 is undecided")

    // Even a copy of the show would have decisions of its own from now on.
    is_copy = each(false, true)
    if is_copy {
      write_file("{path}/show.json", settings)
    } else {
      expect run_command("start {path} {rules}").exit_code == 0
    }

    for process in [elm, proposer] {
      expect process.wait_for_exit(200ms) == 2
      expect process.stderr() == "lights: that folder now has a different show\n"
    }

    expect elm.stdout().lines().size == 3
  })
}
