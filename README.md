# Changing the Lights Together

`lights` keeps a street's holiday display in step. Each house runs its own process, which prints a
cue on every beat of a shared tempo. Anyone can propose a new pattern or speed, and the houses agree
on a beat for it through files in a common folder. There's no server and no leader.

## Try it

Build it with `stet build`, which writes tmp/main. Then:

    cp tmp/main tmp/lights
    tmp/lights start tmp/street --pattern twinkle --tempo 120 --require elm --require oak
    tmp/lights play tmp/street --house elm --sheet examples/elm.cues --until 20 &
    tmp/lights play tmp/street --house oak --sheet examples/oak.cues --until 20 &
    tmp/lights propose tmp/street --pattern chase --tempo 180
    wait
    tmp/lights status tmp/street

A cue is printed as its beat begins. It has the beat's time, the house, the beat's number, the tempo,
the pattern and what the lights do:

    2027-01-08T17:00:05.500Z elm 11 120bpm twinkle green
    2027-01-08T17:00:05.500Z oak 11 120bpm twinkle off
    2027-01-08T17:00:06.000Z elm 12 180bpm chase porch
    2027-01-08T17:00:06.000Z oak 12 180bpm chase gate

| Command | What it does | Other options |
|-|-|-|
| `start` | Begins a show, at 1 to 6,000 beats a minute | `--notice 4` beats, `--answer-time 2s`, and `--in 0s` to begin later |
| `play` | Runs one house. Decisions and trouble go to standard error | Without `--until`, it plays until it's stopped |
| `propose` | Proposes a `--pattern`, a `--tempo` or both, and prints the decision | `--within 64`, the number of beats to choose from |
| `status` | Prints the decisions, and where the show is now | |

The exit code is 1 if a change is called off or a command is refused, 2 for bad options or files, and
3 if a house's cues can't be printed.

A cue sheet has a line for each pattern, with a word for each beat and a bar between phrases. A
pattern repeats until it's changed. Lines that begin with `#` are comments.

    twinkle: red green red green | white white gold off

## How the houses agree

1. `propose` writes `000001.proposal`, with a deadline: the first beat after the answer time.
2. Each house writes an answer, such as `000001.answer.elm`. It lists the beats at which its phrases
   end, starting from the deadline plus the notice, or says that it lacks the pattern.
3. The first process to see a beat that all the required houses offer writes `000001.decision`, with
   the earliest such beat. If there can't be one, or the deadline comes, it calls the change off there.
4. No house plays the deadline's beat, or a later one, until it has read the decision.

Files get their names by a rename that never replaces anything, so only one decision can win, and a
frozen process holds nobody up. Houses wake by inotify, and also look every 100 ms. A house that joins
late works out its place from `show.json` and the decisions.

The houses have to share a clock, and see each other's files at once, as processes on one Linux machine
do. Network folders haven't been tried. Don't edit or remove a running show's files.

A house's answer goes by the sheet that it had at the time, and stands until the change. So if a
required house answers, and restarts with different phrase lengths before the agreed beat, it still
changes with the others, but may have a phrase cut short. Change a sheet when `status` shows nothing
undecided or still to come.

## What's proved

- Every beat lasts as long as its tempo says, to the millisecond, even at a change. As time passes the
  count never runs backward, and a change moves no beat up to and including its own.
- An agreed beat is one that every required house offered, and it leaves the notice, both after the
  deadline and after the time of the decision. If some choice suits them all in time, the earliest is
  agreed. A process that finds the deadline has come always chooses to call the change off.
- A house offers exactly the choices that its sheet marks as between phrases. Reading the sheet, and
  finding the house's place in a pattern, are only tested.
- Once a house has seen a proposal, no process can agree on a beat that the house has played since, or
  on one within the notice after that. A house that's held at a deadline can always decide by itself.
- A running house plays no beat twice, early or out of order, and its cue for a beat depends only on
  the history and its sheet. It reads the clock before the folder on every turn.

## What's only tested

That these pieces add up to "every house changes on the same beat, or none does" is tested, and so is
all that touches the system: that a decision is written once and outlasts a power cut, that a late
joiner reads the whole history, and that cues come on time.

src/faults.tests runs whole streets on a simulated machine, with pauses, kills, a failing disk and
power cuts, and compares every cue with a plain model's. test/street.py does that with real processes
and signals, and test/large.sh tries 20,000 decisions and 150 houses.
