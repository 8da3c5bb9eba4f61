// Reads the cues that a house has printed, and checks when they came.
import time
import server/scenarios { HostProcess, run_command, wait }
import ./folder { time_of_beat_0 }

// How late a cue may be. Each file operation on the simulated disk takes time, and a house looks at
// the folder before each cue.
pub const one_look = 14ms
pub const turn_and_look = 30ms      // The cue may come due while an earlier turn is under way.
pub const call_off_and_look = 34ms  // At a deadline, it may have to record the decision first.

pub data PrintedCue { time: Moment, beat: Int, tempo: Int, pattern: Text, lights: Text }

pub fn parse_cue(line: Str) -> PrintedCue {
  [at, _, beat, tempo, pattern, lights] = line.words().list() else panic("a cue has six words")
  PrintedCue {
    time: time.parse(at) else panic("a cue starts with its time"),
    beat: beat.to_int() else panic("a beat is a number"),
    tempo: tempo.strip_suffix("bpm")?.to_int() else panic("a tempo is a number of bpm"),
    pattern,
    lights,
  }
}

pub fn printed_cues(house: HostProcess) -> List<PrintedCue> {
  house.stdout().lines().map(parse_cue)
}

pub fn beats_played(house: HostProcess) -> List<Int> { printed_cues(house).map(cue => cue.beat) }

// Returns a house's cues for these beats, each beginning with its seconds since beat 0.
pub fn cues(house: HostProcess, first: Int, last: Int) -> List<Text> {
  start = time_of_beat_0()
  printed_cues(house).filter(cue => first <= cue.beat <= last).map(cue => {
    "{(cue.time - start).float_seconds()} {cue.beat} {cue.tempo}bpm {cue.pattern} {cue.lights}"
  })
}

// Waits until this long after beat 0.
pub fn wait_until(offset: Duration) { wait(time_of_beat_0() + offset - Clock.now()) }

// Expects these beats' cues, and no others, to come just at this time after beat 0.
pub fn expect_printed(house: HostProcess, at: Duration, beats: [Int]) {
  wait_until(at - 1ms)
  before = beats_played(house).size
  wait(1ms + turn_and_look)
  expect beats_played(house)[before..] == beats
}

// Expects the house to play each beat at 120 bpm from a second after the disk works, and to answer.
pub fn check_plays_again(elm: HostProcess, folder: Str) {
  wait(1s)
  played = beats_played(elm).size
  wait(2s)
  expect beats_played(elm).size == played + 4
  expect run_command("propose {folder} --tempo 60").exit_code == 0
}
