// The `lights` command. README.md describes it.
import cli
import io
import system
import ./agreement { Houses, Refusal, Rules }
import ./decider
import ./house
import ./player { Lead }
import ./proposer
import ./sheet
import ./show { Settings, Show }
import ./store { Broken, Store }
import ./timeline { Beat, BeatCount, Change, Name, Tempo }

// These have the claims on what may be recorded, adopted, answered and played, and when.
claim never uses Store.record except [decider.record_verdict]
claim never uses decider.record_verdict except [house.House.take_part, decider.settle]
claim never uses Show.adopt except [Store.adopt_decisions]
claim never uses Store.answer except [house.House.answer_proposal]
claim never uses player.Player.new except [house.join]
claim never uses house.House.print except [house.House.print_due_cues]
claim never uses house.House.print_due_cues except [house.House.take_turn]

// Only `draft_and_rename` writes in the folder, so no file there is ever changed or removed.
claim never uses files except [
  files.read,
  io.Folder.open_or_create,
  io.Folder.open_to_edit,
  Store.sync,
  Store.draft_and_rename,
  Store.lock_name,
]

claim never uses Store.draft_and_rename except [Store.publish]
claim never uses Store.publish except [Store.start, Store.publish_for]
claim never uses Store.publish_for except [Store.propose, Store.answer, Store.record]

// Keeps a street's holiday lights in step, through files in a common folder.
type Command =
  | start(folder: cli.File, Start)      // begin a new show
  | play(folder: cli.File, Play)        // run one house, and print its cues
  | propose(folder: cli.File, Propose)  // propose a change, and wait for the decision
  | status(folder: cli.File)            // print the decisions so far, and where the show is now

data Start {
  pattern: Name,                 // the opening pattern
  tempo: Tempo,                  // the opening tempo, in beats a minute
  required: Houses,              // a house that has to be ready for each change
  notice: BeatCount = 4,         // the fewest beats between a decision and its change
  answer_time: AnswerTime = 2s,  // how long the houses have to answer a proposal
  delay: Delay = 0s,             // how long from now until beat 0
}

data Play {
  house: Name,      // this house's name
  sheet: cli.File,  // its cue sheet
  until: Beat?,     // the last beat to play
  lead: Lead = 0s,  // how long before its beat to print each cue
}

data Propose {
  pattern: Name?,          // the new pattern
  tempo: Tempo?,           // the new tempo, in beats a minute
  newcomers: List<Name>,   // a house that's to become required
  released: List<Name>,    // a house that's no longer to be required
  notice: BeatCount?,      // the new notice, for the changes after this one
  within: BeatCount = 64,  // how many beats the houses may choose from
}

// No change can come sooner than this after it's proposed, and other proposals may have to wait.
type AnswerTime = Duration where 1ms <= it <= 10m

type Delay = Duration where 0s <= it <= 8760h, "must be from 0s to a year"

Command is cli.Cli

Start is cli.Cli {
  pattern as "--pattern NAME"
  tempo as "--tempo BPM"
  required as "--require HOUSE"
  notice as "--notice BEATS"
  delay as "--in DURATION"
}

Play is cli.Cli {
  house as "--house NAME"
  sheet as "--sheet FILE"
  until as "--until BEAT"
  lead as "--lead DURATION"
}

Propose is cli.Cli {
  pattern as "--pattern NAME"
  tempo as "--tempo BPM"
  newcomers as "--require HOUSE"
  released as "--release HOUSE"
  notice as "--notice BEATS"
  within as "--within BEATS"
}

const refused: u8 = 1
const trouble: u8 = 2
const output_lost: u8 = 3

fn report(exit_code: u8, message: Str) -> u8 {
  io.report(exit_code, "lights: {system.unquoted_line(message)}")
}

fn start(folder: Path, options: Start) -> u8 {
  // The rules that are saved are the ones that were asked for.
  claim before Store.start(_, settings) {
    settings.rules.notice == options.notice and every name: Name {
      settings.rules.required.has(name) == options.required.has(name)
    }
  }

  settings = Settings {
    start: (Clock.now() + options.delay).round_down(1ms),
    tempo: options.tempo,
    pattern: options.pattern,
    rules: Rules { required: Set.of(options.required).keys(), notice: options.notice },
    answer_time: options.answer_time,
  }

  if not Store.create(folder).start(settings) {
    return report(refused, "that folder already has a show")
  }

  Console.print("beat 0 is at {settings.start}")
  0
}

fn play(folder: Path, options: Play) -> u8 {
  cues = sheet.parse(io.read_text(options.sheet.path())) catch sheet.BadLine(line) {
    return report(trouble, "{options.sheet}, line {line.number}: {line.mistake.message}")
  }

  house.play(folder, options.house, cues, options.lead, options.until)
  0
}

// A change that every street would refuse is a mistake in the options. So it's reported in their
// terms and with exit code 2, before the folder is read. Any other refusal depends on the show.
fn mistake_in_options(change: Change) -> LogLine? {
  match try agreement.flaw_in(change) {
    :empty => "give a --pattern, a --tempo, a --require, a --release or a --notice"
    :release_with_cues => "--release can't go with --pattern or --tempo"
    :required_and_released(_) => "a house can't be both required and released"
    :already_required(_) | :not_required(_) | :nobody_left => none
  }
}

fn propose(folder: Path, options: Propose) -> u8 {
  change = Change {
    pattern: options.pattern,
    tempo: options.tempo,
    newcomers: options.newcomers,
    released: options.released,
    notice: options.notice,
  }

  if mistake_in_options(change) is some(mistake) {
    return cli.report(cli.invalid("lights", mistake))
  }

  (number, decision) = proposer.propose(folder, change, options.within)
    else return report(refused, "another proposal is still open, so try again when it's decided")

  Console.print(decision.describe(number))
  if decision is :agreed(_) { 0 } else { refused }
}

fn status(folder: Path) -> u8 {
  // The clock is read before the folder, as a house reads it. So a proposal that this look misses
  // can only be agreed for a later beat.
  claim before Store.load(_) { Clock.now called }
  claim before Show.place(show, time) {
    Clock.now.calls.size == 1
      and last Clock.now returned time
      and last Store.load returned loaded
      and identical(loaded, show)
  }

  before_look = Clock.now()
  show = Store.open_to_read(folder).load()
  rules = show.rules
  Console.print("required: {rules.required.join(", ")}")
  Console.print("notice: {rules.notice.with_noun("beat", "beats")}")
  for index, decision in show.history { Console.print(decision.describe(index + 1)) }
  if describe_pending(show) is some(line) { Console.print(line) }
  Console.print(describe_place(show, before_look))
  0
}

fn describe_pending(show: Show) -> Text? {
  match show.pending {
    :nothing => none
    :unreadable(_) => "change {show.next_number()} is undecided, and can't be read"
    :proposal(proposal, answers) =>
      "change {show.next_number()} is undecided: {proposal.change.describe()}, with "
        + "{answers.size.with_noun("required answer", "required answers")} so far, and a "
        + "deadline of beat {proposal.deadline}"
  }
}

fn describe_place(show: Show, before_look: Moment) -> Text {
  match show.place(before_look) {
    :before_beat_0 => "now: waiting for beat 0, at {show.settings.start}"
    :waiting(some(deadline)) =>
      "now: waiting at beat {deadline} for the decision on change {show.next_number()}"
    :waiting(none) => "now: waiting for the decision on change {show.next_number()}"
    :beat(beat) => {
      section = show.timeline.section_of(beat)
      "now: beat {beat}, {section.pattern} at {section.tempo} bpm"
    }
  }
}

fn run(command: Command) -> u8 {
  match command {
    :start(folder, options) => start(folder.path(), options)
    :play(folder, options) => play(folder.path(), options)
    :propose(folder, options) => propose(folder.path(), options)
    :status(folder) => status(folder.path())
  }
}

fn main() -> u8 {
  command = cli.read<Command>("lights") catch e { return cli.report(e) }
  run(command) catch e {
    match e {
      Broken(:no_show) => report(trouble, "that folder has no show")
      Broken(:replaced) => report(trouble, "that folder now has a different show")
      Broken(:lost(file)) => report(trouble, "{file} is missing from the history")
      Broken(:altered(file)) => report(trouble, "{file} has changed since it was read")
      Broken(:damaged(file, problem)) => report(trouble, "{file} is damaged: {problem}")
      Refusal(refusal) => report(refused, refusal.describe())
      house.AlreadyPlaying(twin) => report(refused, "{twin.name} is already playing in that folder")
      house.UnsuitableSheet(unsuitable) => report(
        refused,
        "this sheet doesn't suit a change that {unsuitable.name} is committed to, so use the old "
          + "one until that's over",
      )
      house.OutputLost(lost) => report(output_lost, "the cues can't be printed: {lost.cause}")
      proposer.LostTrack(lost) => report(
        trouble,
        "change {lost.number} may still be adopted, so check the status: {lost.cause}",
      )
      io.Error(failure) => report(trouble, "{failure}")
    }
  }
}
