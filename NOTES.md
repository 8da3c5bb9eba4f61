# Notes

## Open questions
None.

## Rules that must always hold
1. Every house changes on the same numbered beat, or none does, whatever its lead. No house adopts a
   proposal that was called off, even before beat 0, however late an answer or an agreement comes.
2. Nothing changes unless every house that the proposal needs has offered its beat. It needs the
   required houses, plus those that it requires, minus those that it releases, and always at least one.
   The pattern and tempo never change without all the required houses, or cut short a phrase of a house
   that was needed.
3. A change never comes with less notice than the decisions before it leave.
4. The beat count never jumps or runs backward when the tempo changes.
5. A process that joins late goes by the same show as the others. It plays just what it would have
   played had it been there all along, and judges a proposal by the same houses and notice: those that
   the decisions before it leave, with the proposal's own newcomers and releases.
6. A decision, once recorded, is never changed or lost. If someone removes or alters the latest one that
   a house or a proposer has read, that process exits with 2 at its next look.
7. One house that freezes or dies doesn't stop the others' lights.
8. While the clock goes forward, no decision recorded later changes the place in the show that `status`
   has given, and its count never runs backward.
9. No house offers a beat that it has been told not to play.
10. A proposal with no pattern and no tempo alters no cue, not even its time by a millisecond.
11. No cue is printed more than its house's lead before its beat.
12. A running house prints no beat's cue twice, or out of order.
13. Each time a house is held up, it prints at most one cue whose beat is over, whatever its lead. It
    skips the other such beats, and prints at once all that are due. If it said that it's trying again,
    it plays and answers again within a second of the folder working.
14. Nothing that a process writes for one show affects another, wherever that process is held up.

## Other rules
### Proposals and answers
- A house can become required without having the pattern that's playing or one that's already agreed.
- Whether an answer met its proposal's `answer_by` goes by the time that the answer's file was last
  modified. A late one counts as none, and one that's in time can be agreed to until beat 0.
- If a process freezes as it records an agreement, and nobody calls the change off meanwhile, the
  agreement counts when it wakes, even if its beat has passed.
- A proposal that can't be read is called off, and an answer that can't be read counts as none. That
  includes one of over 1 MiB, as a proposal is with some 15,000 of the longest names.

### Playing
- Only one process can play under each house's name.
- A house that isn't required, and lacks the pattern, prints `off` on each beat until it changes. So
  does any house that lacks the opening pattern, or rejoins with a sheet that lacks the current one.
- A house that joins starts a whole lead away, even if the notice keeps it from using all of that lead.
  So it may offer a beat before its first cue, and then starts after the change. If its first beat is
  after its `--until`, it exits when it would have printed that cue.
- A house that restarts goes by the clock as it is then. With a shorter lead, it may print cues that its
  last run had printed.
- A house that learns of a change for a beat whose cue it has printed, as it can after a wrong clock or
  a hand-written decision, says so and falls in with the street from its next cue.

### The folder
- A house that can't read or sync the folder, or can't record an overdue decision, holds its cues and
  keeps trying. It exits with 2 if that happens as it joins, if `show.json` is removed, or if a decision
  is damaged. A latest decision that can't be read again is only tried again.
- A house plays on if its folder is only moved. It stops once another folder, even a copy, takes the
  path that it was given.
- A process belongs to the show whose `show.json` it first read. One with the very same settings counts
  as the same show.
- Nobody can join a show whose history has a gap, or start one among another's proposals, answers,
  decisions or drafts of those.
- Proposals, answers and decisions get the permissions of `show.json`, whatever their writer's umask.
- A process that's killed as it writes may leave a file such as `000001.draft-…`, which nothing reads.
  Drafts aren't hidden, so that `rm street/*` removes them.

### Hand-written files
- Everyone who can write to the folder is trusted, and a hand-written proposal may have any deadline.
- If a needed house's sheet doesn't suit a hand-written decision, the house adopts the change if it's
  playing, and otherwise can't join until that beat.
- A hand-written proposal that `propose` would refuse is called off at once, with the reason. A decision
  that agrees to such a change counts as damaged, unless it names nothing at all. An older show may have
  one of those, and it times the later beats afresh from its own.

### Names, numbers and sheets
- Names of houses and patterns are 1 to 64 lower-case letters, digits, dashes or underscores.
- The notice and `--within` are 1 to 10,000 beats, the answer time is 1 ms to 10 minutes, and a show
  can be started up to a year ahead.
- A long notice is printed with a comma, as in `notice 10,000 beats`.
- A sheet's spaces are the characters that Unicode calls White_Space. So its line and paragraph
  separators part two cues and don't end a line, and a zero-width space is part of a cue.
