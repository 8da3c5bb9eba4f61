// Whole streets under generated runs of proposals, freezes, restarts and races, each compared with
// the model (rules 1 to 5, 11 and 12 in NOTES.md).
import sim
import tasks
import server/scenarios { HostProcess, run_command, wait }
import ./helpers/commands { with_show }
import ./helpers/model {
  check_against_model, check_rules, kill_all, modeled, neighbors, start_houses,
}
import ./helpers/output { beats_played, printed_cues }

with scenarios

type Step =
  | pattern(is_chase: Bool)
  | tempo(is_fast: Bool)
  | newcomer(house: u8, with_chase: Bool)
  | release(house: u8)
  | notice(beats: u8)
  | freeze(house: u8)
  | restart
  | idle

type Steps = List<Step> where it.size <= 8

fn check_leads(houses: [HostProcess], leads: [Duration]) {
  for index, house in houses {
    if printed_cues(house).last() is some(cue) { expect cue.time <= Clock.now() + leads[index] }
  }
}

// Each restart passes every house's lead on to its neighbor.
fn check_run(steps: Steps, first_leads: [Duration]) {
  with_show(modeled(), () => {
    var leads = copy first_leads
    var houses = start_houses(leads)
    for step in steps {
      match step {
        :pattern(is_chase) =>
          _ = run_command("propose street --pattern {if is_chase { "chase" } else { "twinkle" }}")
        :tempo(is_fast) =>
          _ = run_command("propose street --tempo {if is_fast { 200 } else { 50 }}")
        :newcomer(house, with_chase) => {
          pattern = if with_chase { "--pattern chase" } else { "" }
          _ = run_command("propose street --require {neighbors[Int(house) % 3].name} {pattern}")
        }
        :release(house) =>
          _ = run_command("propose street --release {neighbors[Int(house) % 3].name}")
        :notice(beats) => _ = run_command("propose street --notice {1 + beats % 4}")
        :freeze(house) => houses[Int(house) % 3].signal(:stop)
        :restart => {
          kill_all(houses)
          check_against_model(houses)
          leads = [leads[2], leads[0], leads[1]]
          houses = start_houses(leads)
        }
        :idle => wait(1.3s)
      }

      check_leads(houses, leads)
    }

    for house in houses { house.signal(:cont) }
    wait(5s + (leads.max() else 0s))
    check_leads(houses, leads)
    check_against_model(houses)
    check_rules()
    expect houses.all(house => beats_played(house).size >= 4)
  })
}

test "any run of proposals, freezes and restarts matches the model" (steps: Steps) {
  check_run(steps, [0s, 0s, 0s])
}

test "any run of proposals, freezes and restarts matches the model with leads too" (
  steps: Steps,
  leads: [u8; 3],
) {
  check_run(steps, leads.map(lead => 5s * Int(lead) / 255))
}

test "wherever processes are held up, the houses change together or not at all" {
  with_show(modeled(), () => {
    houses = start_houses(each([0s, 0s, 0s], [300ms, 0s, 3s]))
    wait(500ms)
    sim.set_max_delay(5s)
    simulate(only: [], () => {
      _ = tasks.map(
        ["--pattern chase", "--tempo 120"],
        change => run_command("propose street {change}"),
      )
      wait(2s)
    })

    wait(8s)
    check_against_model(houses)
    expect houses.all(house => house.exit_code() is none)
  })
}

test "however proposals race, each goes by the rules before it, and some house stays required" {
  with_show(modeled(), () => {
    houses = start_houses()
    wait(500ms)
    sim.set_max_delay(2s)
    rival = each("--release oak", "--require ash --pattern chase")
    simulate(only: [], () => {
      _ = tasks.map(["--release elm --notice 3", rival], change => {
        // One that loses the race tries again.
        if run_command("propose street {change}").stderr.contains("still open") {
          wait(500ms)
          _ = run_command("propose street {change}")
        }
      })
    })

    wait(8s)
    expect run_command("propose street --tempo 120").exit_code == 0
    wait(8s)
    check_against_model(houses)
    check_rules()
  })
}
