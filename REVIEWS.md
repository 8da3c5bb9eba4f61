# Reviews

## 2027-01-09, at 7fdb5cd

One small bug, in a house with a lead. No change split the street unless a file was removed by hand.

### What was tried, on the built program
- 24 random streets of four houses, at 240 to 6,000 bpm with leads up to 5 s, under kills, freezes and
  racing proposals of every kind. About 35,000 cues and 1,000 agreed changes matched a model that was
  written for this review, as did `status`. No cue was too early, repeated or out of order.
- The ticket's example, and odd spellings of `--lead` and `--answer-time`.
- Folders reached by links, nested, or with stray files and names that aren't UTF-8. Sheets that were
  piped, linked or empty, or had odd text. Closed and full outputs, and a disk that was busy.
- A sheet of 2 million steps, and a history of 50,000 decisions in 1.1 million files, which opens in 1 s.
- Not tried: setting the clock back, a power cut, a second user, and a network folder.

### Bug: a house with a lead that's held up as it prints goes on to print beats that are over
**Input.** Run these, with `play` printing to a terminal:

    lights start street --pattern twinkle --tempo 120 --require elm
    lights play street --house elm --sheet examples/elm.cues --lead 5s

After a few cues, pause that terminal with Ctrl-S. Before the next beat, have a script run
`lights propose street --pattern chase`. Resume with Ctrl-Q 10 s later. Standard error went elsewhere.

**Right answer.** The one line that was being written, and then the beat in progress. NOTES.md says "A
house that was held up skips the beats that are over", and with `--lead 0s` the program does just that.

**What it did.** It printed beats 14 to 19, from 7.6 s to 5.1 s after their times, and only then said
`skipped from beat 19 to 29`. At 600 bpm, with `propose --notice 60`, it printed 46 beats that were
over, where a house with no lead printed one. The lights would flash through them all.

### For the owner to decide
README.md or NOTES.md allows or warns of each of these. Each was tried, and could hurt a user.

1. **The notice caps the lead, and nothing says so.** With the usual notice, `--lead 300ms` at 1,200 bpm
   gives 200 ms, so anyone's change of tempo can put a slow house behind. A capped lead is also uneven.
   With `--lead 5s` at 120 bpm, beats 0 to 3 came 5 s early, and beat 4 only 2 s, after 3.5 s of
   silence. When a change was agreed, six cues came at once, and then none for 3.4 s. Should a house
   say when it's capped, or keep one steady lead?
2. **Losing the latest decision splits the street.** After `propose --pattern chase` was agreed,
   `000001.decision` was removed. A house that joined called that change off and played twinkle, while
   the running house played chase. Neither reported trouble. Only a gap before a later decision is caught.
3. **A long notice can't be taken back.** After `propose --notice 10000` at 120 bpm, `--notice 4` was
   agreed for beat 10,005, and a new pattern for beat 10,008, which is 83 minutes away. At 1 bpm it
   would be a week. The only way out is a new show.
4. **A file that's written by hand can be read too soon.** With a shell's `>` and a writer that took
   50 ms, a good proposal was called off as unreadable. A good decision stopped every house, with
   `000002.decision is damaged: must be JSON, but is empty`. README.md doesn't say to write such a file
   under another name and then rename it.
5. **A change can be agreed for a required house that won't play it.** One that answered and was then
   stopped still counted as ready. So did one with `--lead 5s --until 9`, started with the show at
   120 bpm: chase was agreed from beat 8, and the house exited with 0, having printed no cue at all.
6. **A restart with a shorter lead repeats cues.** `--lead 2s --until 8`, and then no lead, printed beats
   5 to 8 twice. That matters if a cue toggles something.
