# Changing the Lights Together

`lights` keeps a street's holiday display in step. Each house runs its own process, which prints a cue
for its lights on every beat of a shared tempo. Anyone can propose a new pattern or tempo. The houses
then agree on a beat at which their phrases end, and all change on it together. If a house that's
required isn't ready, the change is called off, and everyone plays on as before.

There's no server and no leader. The houses only share a folder and a clock.

## Run a street

This builds the program, and runs two houses for about ten seconds. Run it from the project's top.

    stet build
    cp tmp/main tmp/lights
    rm -rf tmp/street
    tmp/lights start tmp/street --pattern twinkle --tempo 120 --require elm --require oak --in 1s
    tmp/lights play tmp/street --house elm --sheet examples/elm.cues --until 20 &
    tmp/lights play tmp/street --house oak --sheet examples/oak.cues --until 20 &
    tmp/lights propose tmp/street --pattern chase --tempo 180
    wait
    tmp/lights status tmp/street

`start` begins a show in the folder, and says which houses have to be ready for any change. Each `play`
runs one house. `propose` asks for a change, and prints the decision:

    change 1 agreed: chase at 180 bpm from beat 12

Elm's phrases are four beats long and oak's are three, so beat 12 suits them both. Each house prints its
cues as their beats begin. A cue has the beat's time, the house, the beat's number, the tempo, the
pattern and what the lights do. Your times will differ, and either house may print first:

    2027-01-08T17:00:05.500Z elm 11 120bpm twinkle green
    2027-01-08T17:00:05.500Z oak 11 120bpm twinkle off
    2027-01-08T17:00:06.000Z elm 12 180bpm chase porch
    2027-01-08T17:00:06.000Z oak 12 180bpm chase gate

Last, `status` prints the rules, the decisions, and where the show is now:

    required: elm, oak
    notice: 4 beats
    change 1 agreed: chase at 180 bpm from beat 12
    now: beat 20, chase at 180 bpm

A house can join at any time, and comes in at the right place. It doesn't have to be required. One that
isn't has no say in a change, and makes it on the agreed beat, even in the middle of a phrase.

| Command | What it does | Its other options, with their defaults |
|-|-|-|
| `start` | It begins a show, at 1 to 6,000 beats a minute. | `--notice 4` is the fewest beats between a decision and its change. `--answer-time 2s` is how long the houses have to answer. `--in 0s` is how long until beat 0. |
| `play` | It runs one house. Decisions and trouble go to standard error. | `--lead 0s` prints the cues early. Without `--until`, it plays until it's stopped. |
| `propose` | It proposes a `--pattern`, a `--tempo`, a `--notice`, or houses to `--require` or `--release`. | `--within 64` is the number of beats to choose from. |
| `status` | It prints the state of the show, and writes nothing. | |

## Write a cue sheet

Each house has a sheet, with a line for each pattern that it knows. The line has a word for each beat,
and a bar between phrases. A pattern repeats until it's changed.

    twinkle: red green red green | white white gold off  # two phrases

A line that begins with `#` is a comment. So is the rest of a line, bars and all, from a `#` that stands
by itself. A longer word is still a cue, so that `#ff0000` can be a color. That goes for `#note` too, with
no warning, so put a space after a comment's `#`. Lines may end in LF, CR LF or CR, and any Unicode space
counts as an ordinary one.

## Carry on without a house

If oak is gone, every proposal is `called off: no answer from oak`. You can release it, which takes only
the other required houses:

    tmp/lights propose tmp/street --release oak

Nobody has to restart. If oak comes back, it plays like any house that isn't required. To require it
again, or to require a new neighbor, start that house's `play` first, since it has to answer:

    tmp/lights propose tmp/street --require oak

- A proposal *needs* the required houses, plus those that it requires, minus those that it releases.
  It's agreed or called off as a whole.
- `--require` and `--release` can be repeated. All the options go together, except that `--release`
  doesn't go with `--pattern` or `--tempo`.
- A change with no pattern and no tempo alters no cue, so it doesn't wait for phrases to end.
- A new notice itself comes with the old one. Every later proposal gets a later beat and goes by the new
  rules, even before their beat has come. Those are the rules that `status` gives.

## Make up for slow lights

If a house's lights take 300 ms to respond, give it that much of a *lead*, from 0s to 5s:

    tmp/lights play tmp/street --house elm --sheet examples/elm.cues --lead 300ms

Each cue then comes 300 ms early, whatever the tempo. Its line is the same, with the beat's own time.

- The notice has to last as long as the lead. A cue can't be taken back, so it waits until it's too
  late to agree on a change for its beat. With the usual notice of 4 beats, a house can be 2 s early at
  120 bpm, but only 200 ms at 1,200. It uses as much of its lead as that allows, and says nothing. For
  more, raise the notice, as in `propose --notice 8`. Up to a change that's already agreed, it has all
  of its lead.
- A house starts with the first beat that's at least its lead away. To play beat 0, start the show with
  `--in`, and have the house running at least its lead before then.
- With `--until`, a house exits once it has printed that beat's cue.
- The lead isn't saved, and may differ at a restart. It doesn't alter a house's answers, or bring a
  deadline any nearer.

## How the houses agree

1. `propose` writes `000001.proposal`, with a deadline, which is the first beat after the answer time.
   If that time ends before beat 0, the proposal also gives it as `answer_by`. Only one proposal is open
   at a time, and any other is refused meanwhile. The next needn't wait for an agreed change to come, and
   gets a later beat.
2. Each house writes an answer, such as `000001.answer.elm`. It lists the beats at which its phrases
   end, from the deadline plus the notice up to and including its `--until`, or says that it lacks the
   pattern. With no pattern and no tempo to change, it lists all of those beats.
3. The first process to see a beat that all the needed houses offer writes `000001.decision`, with
   the earliest such beat. It calls the change off instead if there can't be such a beat, if the deadline
   comes, or if a needed house hasn't answered by any `answer_by`. If nobody is running then, the next
   house or `propose` calls it off.
4. Once the deadline's beat has begun, no house prints a cue until it has read the decision. Before
   then, one with a lead may print that beat's cue, and any other that the change can't reach.

Files get their names by a rename that never replaces anything, so only one decision can win, and a
frozen process holds nobody up. Houses wake by inotify, and also look at the folder every 100 ms. A house
that joins late works out its place from `show.json` and the decisions.

## Limits, and what to do when things go wrong

**The houses have to share a clock, and see each other's files at once,** as processes on one Linux
machine do. Network folders haven't been tried.

**A house that was held up** finishes the cue that it was about to print, and then skips just the beats
that are over.

**A house's answer stands until the change,** even if the house stops. So until a change of pattern or
tempo that needed the house, `play` refuses a new sheet that lacks the pattern, or doesn't end a phrase
on each beat that the house has offered or agreed to. That holds even if it's been released since. Any
sheet will do when `status` shows nothing undecided or still to come. A house may always restart with
another `--until`, but that doesn't change an answer that it has given.

**If a proposal is still undecided when its deadline's beat has begun,** the count depends on the
decision. So `status` ends with a line such as `now: waiting at beat 20 for the decision on change 1`.

**If the clock is set back,** running houses are silent until it catches up. Meanwhile any of them, even
one that isn't required, may call off a proposal whose deadline had begun by its last cue, with "no
answer" as the reason. So wait until the cues resume before proposing. The count in `status` goes back
with the clock.

**If a clock that was briefly fast has silenced the street,** restart every house, even those that
aren't required. A change that was agreed meanwhile keeps its far-off beat, and later ones come after it.

**If you write a file by hand,** write it under another name and then rename it, or it may be read half
written. Such a proposal would be called off, and such a decision would stop every house.

**Don't edit or remove a running show's files.** If the latest decision that a running house has read is
removed, or changed to say something else, the house exits with 2 and names it, as does a waiting
`propose`. Once it's restarted, it goes by the folder. A process that starts after the loss can't tell,
since no later decision shows a gap. It takes that change to be undecided, and may call it off. A running
house doesn't read the earlier decisions again.

**To use the folder for a new show,** empty it, as with `rm tmp/street/*`, and `start` again. The old
show's processes exit with 2, however long they were held up, and none of their proposals, answers or
decisions gets into the new one. One that had only its last output left to print exits as usual. An older
build can still write into the new show, so stop those first.

**Upgrade every house before changing the required houses or the notice.** An older build calls such a
proposal off as unreadable, and stops at a decision for one.

## Exit codes

| Code | What it means |
|-|-|
| 1 | A change was called off, or a command was refused. `propose` refuses to require a house that's already required, to release one that isn't, or to leave none. |
| 2 | The options or the files are bad. For `propose`, that includes a release with a pattern or a tempo, a house that's both required and released, and nothing to change. |
| 3 | A house's cues can't be printed. |
| 101 or 141 | The output of `status`, `start` or `propose` couldn't be written (101), or went to a closed pipe (141). What the command did stands, and `status` will say what that was. |

When `propose` refuses a change, with 1 or 2, it writes no proposal and uses no number.

## What's proved, and what's only tested

What's *proved* holds for every input. What's *tested* has been tried on many, and what's *checked* is
verified by the program as it runs.

In short, it's proved that the houses can't be split: they change on the same beat, with their notice and
at the ends of the needed houses' phrases, and the count never jumps. That a good change does get agreed,
and that each cue does get printed on time, is only tested.

The proofs are about the decisions that `lights` records. A hand-written one isn't checked against the
answers. Rules 1, 3 and 8 also take for granted that the houses share a clock that isn't set back, that
they see each other's files at once, and that nobody edits or removes those files.

### Rule by rule

Each rule has its number from NOTES.md. A *look* is one reading of the folder, and a *draft* is a file
that's being written, and doesn't have its name yet.

1. **All the houses change on one beat, or none does.**
   - It's proved that once a house has printed a cue, however early, no later decision gives that beat
     another time, tempo, pattern or step for anyone. That holds even if the house couldn't read the
     proposal. A change that's called off changes nothing, before beat 0 or after.
2. **Nothing changes without the houses that it needs.**
   - It's proved that every house that's required after a change offered its beat, and that there's
     always at least one. The pattern and tempo don't change unless every house that was required before
     offered that beat too. The earliest choice that suits the answers that were read is taken.
   - It's proved that a needed house has the new pattern, and finishes a phrase just before a change of
     pattern or tempo. If it restarts meanwhile, it's let in only with a sheet of which that's still true.
   - It's only tested that a house gets round to answering and deciding, and that every answer is read.
     It's also only tested that a restarting house finds its earlier answer, and that it isn't refused
     for a sheet that does suit, or for another `--until`.
3. **The notice is kept.**
   - It's proved that a change is agreed only if its deadline hadn't begun when the deciding process last
     read the clock, and that the whole notice comes after that deadline. A house that prints a cue
     without knowing of a change still has the whole notice after the beat in progress. With a lead, it
     may have printed those cues already, and if it's held up, it may hear with less time left.
   - It's only tested that the choices start no later than the notice and the last change require.
4. **The count never jumps.**
   - It's proved that every beat lasts as long as its tempo says, to the millisecond, even at a change.
     The count never runs backward as time passes, and a change moves no beat up to and including its own.
5. **A late joiner has the same show.**
   - It's proved that the show is just the settings with each agreed change applied in order, and that a
     cue depends only on the show and the sheet. A pattern starts from the top on the beat of any change
     that names it, takes one step a beat, and carries on through a change of tempo. Each look that
     succeeds adopts every decision up to the first that isn't there.
   - It's proved that a show is started with the required houses and the notice that were asked for, and
     that each process judges a proposal by those that the decisions so far leave. It agrees to no
     change that those rules refuse, and each change gets a later beat than the last.
   - It's only tested that a gap in the history is refused, and that the required houses keep their order.
6. **A decision stays.**
   - It's proved that `lights` replaces no file, and removes only its unfinished drafts. It syncs a
     decision to the disk before giving it its name, and syncs the folder before acting on one.
   - It's checked on every look, and before a proposal, an answer or a decision gets its name, that the
     latest decision that the process adopted is still there and says the same.
   - It's only tested that the system does its part: of two renames just one wins, and what's synced
     outlasts a power cut.
7. **Nobody waits for another.**
   - It's proved that a house that's holding its cues for a decision can always call the change off by
     itself. Before beat 0, a proposal can be decided as soon as its `answer_by` has come, and no house is
     given up on sooner.
   - It's only tested that one frozen or dead process costs the others no beat, and that an answer is in
     time or late by when its file was written.
8. **`status` isn't contradicted.**
   - It's proved that once `status` has given a beat, no later decision puts the show at another beat,
     pattern or tempo at that time, or makes a later count lower. It gives a beat whenever the show has
     begun, unless the open proposal is overdue or it has no permission to read it. The proof takes for
     granted that a proposal that's rubbish to one process is rubbish to all.
   - It's only tested that a forbidden proposal is told apart from one that's rubbish.
9. **No house offers a beat after its `--until`.**
   - It's proved that no house offers a beat after its last. So no change is agreed for a beat after the
     one that a needed house was to stop at when it answered.
   - It's only tested that a house takes its last beat from `--until`, and stops there.
10. **A change of rules alone alters no cue.**
    - It's proved that every beat keeps its time, tempo, pattern and step, and that a house offers every
      choice of beat for such a change, up to its last.
11. **No cue comes more than the lead before its beat.**
    - This is proved, by the clock as the house read it before its last look. A house passes over a beat
      only if it's over, or was nearer than the lead when the house joined. A lead doesn't bring a
      deadline any nearer.
    - It's only tested that a house takes its lead from `--lead`, wakes when a cue is due, and holds none
      back for longer than a change could reach its beat.
12. **A running house prints no cue twice, or out of order.**
    - This is proved, whatever the clock does.
    - The rest of what happens when the clock is set back is only tested.
13. **A house that was held up catches up.**
    - It's proved that a house reads the clock after each cue, and prints no further cue that's over by
      that time. So of the cues that follow one look, only the first can be over, unless the house is
      held up again.
    - It's only tested that a house plays and answers again once the folder works, whichever file
      operation failed.
14. **Nothing that's written for one show affects another.**
    - It's checked on every look that `show.json` is still the one that the process joined, and that no
      other folder has taken its path. It's proved that no look succeeds without ending on that check of
      `show.json`, and that a proposal, an answer or a decision gets its name only if the check passed
      after its draft was made.
    - It's only tested that a draft goes when the folder is emptied, that no show is started until it
      has, and that the old process exits with 2.

### Input and output

The program's input and output are only tested. That means reading a cue sheet, the text of a cue or of
`status`, the folder's JSON, and that each answer is in its own house's file. It's also only tested that
`propose` writes the change that was asked for, with the right deadline and `answer_by`, that it reports
that change's decision, and that it refuses with the right code and then writes nothing.

Each file is checked as it's read. Its values have to be in range, and each agreed beat has to come after
the last change. A decision that leaves no house required, or that the rules refuse in another way, is
reported as damaged, unless it just names nothing.

## Where to look in the code

`stet prove` checks the claims, and `stet test --scripts` runs the tests.

- src/main.stet has the commands. src/house.stet runs a house, src/proposer.stet runs a proposal, and
  both decide through src/decider.stet. Only src/store.stet reads and writes the folder's files.
- The rules are in src/timeline.stet, src/agreement.stet, src/show.stet and src/player.stet, which do no
  input or output. The top of src/show.stet explains the names of the times that they go by.
- Most claims are beside the code that they're about. src/street.stet has the proofs that span processes.
- src/tests/ runs the whole program on a simulated machine, with a file for each subject. It compares
  whole streets with a plain model, under pauses, kills, races, a failing disk and power cuts. It also
  holds a process up at each of its file operations in turn. Its helpers are in src/tests/helpers/.
- test/ runs the built program. There, street.py runs a street of real processes under signals, large.sh
  tries 20,000 decisions and 150 houses, lead.py times real houses' cues, and paused.py pauses their
  terminals.
