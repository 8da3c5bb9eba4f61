# Reviews

The three bugs below have since been fixed, and so have cases 2 and 9, within the limits that README.md
gives. The other cases stand.

## 2027-01-09, at 7fdb5cd

One small bug, in a house with a lead. No change split the street unless a file was removed by hand.

### What was tried, on the built program
- 24 random streets of four houses, at 240 to 6,000 bpm with leads up to 5 s, under kills, freezes and
  racing proposals of every kind. About 35,000 cues and 1,000 agreed changes matched a model that was
  written for this review, as did `status`. No cue was too early, repeated or out of order.
- The ticket's example, and odd spellings of `--lead` and `--answer-time`.
- Folders reached by links, nested, or with stray files and names that aren't UTF-8. Sheets that were
  piped, linked or empty, or had odd text. Closed and full outputs, and a disk that was busy.
- A sheet of 2 million steps, and a history of 50,000 decisions in 1.1 million files, which opens in 1 s.
- Not tried: setting the clock back, a power cut, a second user, and a network folder.

### Bug: a house with a lead that's held up as it prints goes on to print beats that are over
**Input.** Run these, with `play` printing to a terminal:

    lights start street --pattern twinkle --tempo 120 --require elm
    lights play street --house elm --sheet examples/elm.cues --lead 5s

After a few cues, pause that terminal with Ctrl-S. Before the next beat, have a script run
`lights propose street --pattern chase`. Resume with Ctrl-Q 10 s later. Standard error went elsewhere.

**Right answer.** The one line that was being written, and then the beat in progress. NOTES.md says "A
house that was held up skips the beats that are over", and with `--lead 0s` the program does just that.

**What it did.** It printed beats 14 to 19, from 7.6 s to 5.1 s after their times, and only then said
`skipped from beat 19 to 29`. At 600 bpm, with `propose --notice 60`, it printed 46 beats that were
over, where a house with no lead printed one. The lights would flash through them all.

### For the owner to decide
README.md or NOTES.md allows or warns of each of these. Each was tried, and could hurt a user.

1. **The notice caps the lead, and nothing says so.** With the usual notice, `--lead 300ms` at 1,200 bpm
   gives 200 ms, so anyone's change of tempo can put a slow house behind. A capped lead is also uneven.
   With `--lead 5s` at 120 bpm, beats 0 to 3 came 5 s early, and beat 4 only 2 s, after 3.5 s of
   silence. When a change was agreed, six cues came at once, and then none for 3.4 s. Should a house
   say when it's capped, or keep one steady lead?
2. **Losing the latest decision splits the street.** After `propose --pattern chase` was agreed,
   `000001.decision` was removed. A house that joined called that change off and played twinkle, while
   the running house played chase. Neither reported trouble. Only a gap before a later decision is caught.
3. **A long notice can't be taken back.** After `propose --notice 10000` at 120 bpm, `--notice 4` was
   agreed for beat 10,005, and a new pattern for beat 10,008, which is 83 minutes away. At 1 bpm it
   would be a week. The only way out is a new show.
4. **A file that's written by hand can be read too soon.** With a shell's `>` and a writer that took
   50 ms, a good proposal was called off as unreadable. A good decision stopped every house, with
   `000002.decision is damaged: must be JSON, but is empty`. README.md doesn't say to write such a file
   under another name and then rename it.
5. **A change can be agreed for a required house that won't play it.** One that answered and was then
   stopped still counted as ready. So did one with `--lead 5s --until 9`, started with the show at
   120 bpm: chase was agreed from beat 8, and the house exited with 0, having printed no cue at all.
6. **A restart with a shorter lead repeats cues.** `--lead 2s --until 8`, and then no lead, printed beats
   5 to 8 twice. That matters if a cue toggles something.

## 2027-01-09, a second look, at c783880

Two more bugs, each of which needs something else to go wrong first. The code hasn't changed since the
review above, so its bug and its six cases still stand.

### What was tried, on the built program
- 35 faults put into system calls with `strace`, for `play`, `propose` and `start`: failed and slow syncs,
  failed reads, writes, renames and locks, and no inotify. No house printed a wrong cue.
- The clock set back and forward, by 3 s to 173 years, through a tracer that shifted each process's clock.
- Files as a power cut might leave them: empty, zeroed or cut short.
- A running show's folder moved, replaced or emptied, and links to it pointed elsewhere. Lock files that
  were links, folders or pipes, or were removed. Stop signals, and odd orders and spellings of options.
- 775 changes in 200 s at 6,000 bpm, with one house logging into the folder and another's pipe full
  throughout. All were agreed, the cues matched, and memory stayed under 3 MB. Streets of up to 150 houses.
- Still not tried: a real power cut, a second user, and a network folder.

### Bug 1: after one failed sync of the folder, a house stays dark for good, and says that it's trying again
**Input.** `strace` makes the house's first sync fail, and no other call:

    lights start street --pattern twinkle --tempo 120 --require elm
    strace -f -e trace=fsync -e inject=fsync:error=ENOSPC:when=1 \
      lights play street --house elm --sheet examples/elm.cues --until 20 &
    sleep 1
    lights propose street --pattern chase

**Right answer.** The house plays again once the disk works, which here is at once. NOTES.md says that it
"holds its cues and keeps trying", and it does recover from a failed read, write or rename. If it can't
safely go on, it should say so and exit, so that it can be restarted.

**What it did.** It said `trouble with the folder, so trying again: "street": the disk is full`, and never
printed another cue, made another sync or exited, even past its `--until`. With `EIO` it was still so a
minute later, and `EDQUOT` did the same. Meanwhile each proposal was `called off: no answer from elm`, and
a new `play` was refused with `elm is already playing`. Once it was killed, a new one played at once.

### Bug 2: a house that's held up can write its old show's decision into a new show, which then can't be opened
**Input.** Run these, with elm printing to a terminal, and no oak:

    lights start street --pattern twinkle --tempo 120 --require elm --require oak
    lights play street --house elm --sheet examples/elm.cues
    lights propose street --pattern chase    # From here on, in another terminal.
    lights propose street --pattern chase    # While this waits, pause elm's terminal with Ctrl-S.
    rm street/*
    lights start street --pattern twinkle --tempo 120 --require ash

Start ash, and a second later resume elm's terminal with Ctrl-Q.

**Right answer.** elm stops, and leaves the new show alone. README.md says not to remove a running show's
files, but NOTES.md says what a house does then: "It stops if the show is removed or replaced". The show
that's harmed is the new one, whose files nobody touched.

**What it did,** three times out of three. elm wrote `000002.decision`, calling off the old show's change
for want of oak, and only then stopped with `that folder now has a different show`. ash kept running, but
`status`, `propose` and `play` all exited with 2: `000001.decision is missing from the history`.

### For the owner to decide
These carry on from the list above. The docs allow each or are silent on it, and each was tried.

7. **A clock that's wrong for a moment can darken the street for as long as it was wrong by.** It was an
   hour fast for one second. Every house then fell silent, to wait out the hour. Restarting the required
   house brought its lights back, but a silent one that wasn't required called off 12 proposals out of
   12, each with `no answer from elm`. README.md says to wait, and not that restarting them all is the
   way out. A change that was agreed during the jump put every later one an hour off, restart or not.
8. **A house can be silent and not say why.** If the clock is set back after it joins and before its first
   cue, it prints nothing, not even the usual `the clock was set back`. It still answers, so a change was
   agreed for it.
9. **A comment after a pattern is played.** `twinkle: red green red green # four beats` is a phrase of
   seven, with the cues `#`, `four` and `beats`. A sheet whose lines end in CR alone is one long pattern,
   and a no-break space joins two cues into one. None of these gets a warning.
10. **A slow tempo is slow to undo.** After `--tempo 1`, going back to 120 was agreed for eight minutes
    later, since the notice and the phrases are counted in beats. Nor does Ctrl-C withdraw a proposal:
    that one was agreed after its `propose` had been stopped.
11. **Two proposals get round a house that's running.** oak lacked chase, so chase was called off. After
    `--release oak`, which oak has no say in, chase was agreed, and oak went dark in mid-phrase.
12. **A slip in a hand-written file can stall the show.** A proposal with a deadline of beat 100,000 kept
    out every other while oak was gone, even its release. Once it was agreed, the next change came at
    beat 100,020. A decision for 1 bpm from a beat that had passed took `status` from beat 12 back to 2,
    and left the house waiting about 11 minutes for its next cue, blaming the clock.
13. **One wide proposal can swamp a large street.** With 150 houses on four cores, at 120 bpm,
    `propose --notice 5 --within 10000` was called off for `no answer` three times out of three, though
    all were running. Houses skipped up to six beats. 30 houses, or the usual `--within`, were fine.
