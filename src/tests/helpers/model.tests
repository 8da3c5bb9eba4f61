// A plain model of a street of three houses. Whatever happens, each cue that any of them prints has
// to be the one that this works out from the folder. It shares no code with the program.
import json
import server/scenarios { HostProcess, run_command, wait }
import ./commands { Setup, start_house }
import ./folder { numbered, read_json, time_of_beat_0 }
import ./output { beats_played }

const opening_notice = 1

// Each house has one phrase for each pattern, and its cues are the positions in that phrase.
pub data Neighbor { name: Text, is_required: Bool, twinkle: Int, chase: Int }

pub const neighbors: List<Neighbor> = [
  Neighbor { name: "elm", is_required: true, twinkle: 2, chase: 3 },
  Neighbor { name: "oak", is_required: true, twinkle: 1, chase: 2 },
  Neighbor { name: "ash", is_required: false, twinkle: 5, chase: 7 },
]

fn Neighbor.phrase_length(self, pattern: Str) -> Int {
  if pattern == "twinkle" { @twinkle } else { @chase }
}

fn phrase(length: Int) -> Text { List.filled_by(length, i => "{i}").join(" ") }

// The show that the model describes.
pub fn modeled(delay: Duration = 0s) -> Setup {
  rules = "--require elm --require oak --notice {opening_notice} --answer-time 1s"
  Setup {
    options: "--tempo 60 {rules} --in {delay}",
    sheets: neighbors.map(house => {
      (house.name, "twinkle: {phrase(house.twinkle)}\nchase: {phrase(house.chase)}")
    }),
  }
}

pub fn start_houses(leads: [Duration] = [0s, 0s, 0s]) -> List<HostProcess> {
  List.filled_by(neighbors.size, i => start_house(neighbors[i].name, until: none, lead: leads[i]))
}

// Returns the street's houses, all stopped just after beat 1.
pub fn stopped_houses() -> List<HostProcess> {
  houses = start_houses()
  wait(1.1s)
  for house in houses { house.signal(:stop) }
  houses
}

pub fn kill_all(processes: [HostProcess]) {
  for process in processes {
    process.signal(:kill)
    process.signal(:cont)  // A simulated process that's stopped doesn't end until it continues.
    expect process.wait_for_exit(1s) is not none
  }
}

pub data Recorded {
  number: Int,
  beat: Int,
  deadline: Int,
  pattern: Text?,
  tempo: Int?,
  newcomers: List<Text>,
  released: List<Text>,
  notice: Int?,
}

fn names_in(change: json.Node, field: Str) -> List<Text> {
  neighbors.map(house => house.name).filter(name => change.at(field).json().contains(name))
}

pub fn agreed_changes() -> List<Recorded> {
  var changes = List<Recorded>(), number = 1
  while read_json(numbered(number, "decision")) is some(decision) {
    if decision.at("agreed").at("beat").as_int() is some(beat) {
      proposal = read_json(numbered(number, "proposal")) else panic("it was never proposed")
      changes.push(Recorded {
        number,
        beat,
        deadline: proposal.at("deadline").as_int() else panic("it has no deadline"),
        pattern: proposal.at("change").at("pattern").as_text(),
        tempo: proposal.at("change").at("tempo").as_int(),
        newcomers: names_in(proposal.at("change"), "require"),
        released: names_in(proposal.at("change"), "release"),
        notice: proposal.at("change").at("notice").as_int(),
      })
    }

    number += 1
  }

  changes
}

// Steps through the show a beat at a time. The tests' tempos all divide a minute.
pub fn expected_lines(house: Neighbor, beats: Int) -> List<Text> {
  var now = time_of_beat_0()
  var lines = List<Text>(), pattern = "twinkle", tempo = 60, played = 0
  var is_required = house.is_required, notice_due = opening_notice
  changes = agreed_changes()
  for beat in 0..beats {
    if changes.first_where(change => change.beat == beat) is some(change) {
      expect beat >= change.deadline + notice_due
      notice_due = change.notice else notice_due
      if change.newcomers.has(house.name) { is_required = true }
      if change.released.has(house.name) { is_required = false }
      if is_required and (change.pattern is not none or change.tempo is not none) {
        expect played % house.phrase_length(pattern) == 0
      }

      if change.pattern is some(next) { (pattern, played) = (next, 0) }
      tempo = change.tempo else tempo
    }

    lights = played % house.phrase_length(pattern)
    lines.push("{now} {house.name} {beat} {tempo}bpm {pattern} {lights}")
    now += 1m / tempo
    played += 1
  }

  lines
}

pub fn check_house(house: Neighbor, process: HostProcess) {
  beats = beats_played(process)
  for i in 1..beats.size { expect beats[i - 1] < beats[i] }
  expected = expected_lines(house, (beats.last() else 0) + 1)
  expect process.stdout() == beats.map(beat => "{expected[beat]}\n").join("")
}

pub fn check_against_model(processes: [HostProcess]) {
  for index, process in processes { check_house(neighbors[index], process) }
}

// Checks that each agreed change had its beat offered by every house that it leaves required, and
// that `status` gives the rules that they all lead to.
pub fn check_rules() {
  var required: List<Text> = ["elm", "oak"], notice_due = opening_notice, last_beat = 0
  for change in agreed_changes() {
    expect change.beat > last_beat and change.beat >= change.deadline + notice_due
    expect change.released.is_empty() or (change.pattern is none and change.tempo is none)
    required = required.filter(name => not change.released.has(name)) + change.newcomers
    expect not required.is_empty()
    for name in required {
      answer =
        read_json(numbered(change.number, "answer.{name}")) else panic("{name} never answered")
      expect (answer.at("ready").decode<List<Int>>() catch e { panic("{e}") }).has(change.beat)
    }

    (notice_due, last_beat) = (change.notice else notice_due, change.beat)
  }

  expect run_command("status street").stdout
    .starts_with("required: {required.join(", ")}\nnotice: {notice_due} beat")
}
