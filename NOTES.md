# Notes

## Open questions
None.

## Rules that must always hold
1. Every house changes on the same numbered beat, or none does.
2. Nothing changes unless every house that the proposal needs has offered its beat. It needs the
   required houses, plus those that it requires, minus those that it releases. The pattern and tempo
   never change without all the required houses, or cut short a phrase of a house that was needed.
3. A change never comes with less notice than the decisions before it leave.
4. The beat count never jumps or runs backward when the tempo changes.
5. A house that joins late plays just what it would have played had it been there all along.
6. A decision, once recorded, is never changed or lost.
7. One house that freezes or dies doesn't stop the others' lights.
8. While the clock goes forward, no decision recorded later changes the place in the show that `status`
   has given, and its count never runs backward.
9. No house offers a beat that it has been told not to play.
10. A proposal that's called off before beat 0 is adopted by no house, however late an answer or an
    agreement comes.
11. Every process, however late it joins, judges a proposal by the same houses and notice: those that
    the decisions before it leave, with its own newcomers and releases.
12. No house becomes required without its own answer, and at least one is always required.
13. A proposal with no pattern and no tempo alters no cue, not even its time by a millisecond.
14. No cue is printed more than its house's lead before its beat.
15. A running house prints no beat's cue twice, or out of order.
16. A house that says that it's trying again plays and answers again within a second of the folder
    working, and skips the beats that are over.
17. Nothing that a process writes for one show affects another, wherever that process is held up.
18. A house or a proposer exits with 2 at its next look if the latest decision that it has read is gone,
    or says something else.
19. Each time a house is held up, it prints at most one cue whose beat is over, whatever its lead.

## Other rules
- New rules hold for every later proposal as soon as they're agreed, even before their beat has come.
- A change's wording gives a long notice as `status` does, as in `notice 10,000 beats`.
- A released house plays on like any other that isn't required, and can be required again.
- A house can become required without having the pattern that's playing or one that's already agreed.
- An answer stands after its house stops, and the house adopts the change from the history when it
  comes back.
- A house that returns with a sheet that doesn't suit a change of pattern or tempo for which it was
  needed, and that it has offered or agreed to, is refused until that's over, even if it's been released.
- A house that a change doesn't need adopts it on the agreed beat, even in the middle of a phrase, and
  can't hold it up.
- One proposal is open at a time, and another is refused meanwhile, whichever houses it names.
- `status` gives no count from beat 0 on while it's forbidden to read the open proposal. It does count
  past one that's rubbish to everyone.
- A change of tempo alone lets the pattern carry on. A change that names a pattern starts it from the
  top, even if it's already playing.
- A proposal may be made while an agreed change of any kind is still to come, and then gets a later beat.
- A house that isn't required, and lacks the pattern, prints `off` on each beat until it changes. So
  does any house that lacks the opening pattern, or rejoins with a sheet that lacks the current one.
- If a process freezes as it records an agreement, and nobody calls the change off meanwhile, the
  agreement counts when it wakes, even if its beat has passed.
- Rule 1 outranks the lead: no cue is printed while a change could still be agreed for its beat. So a
  house gets no more than the notice ahead, in beats, except up to a change that's already agreed.
- The notice, a deadline and a house's answers go by the beats' own times, whatever its lead. So one
  that has just joined may offer a beat before its first cue, and then starts after the change.
- A house that joins starts with the first beat that's at least its lead away, even if the notice
  keeps it from using all of that lead. If that's after its `--until`, it exits when it would have
  printed that first cue.
- A house that was held up skips the beats that are over, and prints at once all others that are due.
- A house that restarts with a shorter lead may print cues that its last run had printed.
- If the clock is set back, a running house is silent until a cue is due that it hasn't printed.
  Meanwhile any running house, required or not, may call off a proposal whose deadline had begun when
  it last printed one. A house that restarts goes by the new clock.
- A house that learns of a change for a beat whose cue it has printed, as it can after a wrong clock or
  a hand-written decision, says so and falls in with the street from its next cue.
- A house that can't read or sync the folder, or can't record an overdue decision, holds its cues and
  keeps trying. It exits with 2 if that happens as it joins, if the show is removed or replaced, or if a
  decision is damaged. A latest decision that can't be read again is only tried again.
- A house plays on if its folder is only moved. It stops once another folder, even a copy, takes the
  path that it was given.
- A process belongs to the show whose `show.json` it first read. One with the very same settings counts
  as the same show.
- Nobody can join a show whose history has a gap, or start one among another's proposals, answers,
  decisions or drafts of those.
- A proposal that can't be read is called off, and an answer that can't be read counts as none. That
  includes one of over 1 MiB, as a proposal is with some 15,000 of the longest names.
- A hand-written proposal that `propose` would refuse is called off at once, with the reason. A decision
  that agrees to such a change counts as damaged, unless it names nothing at all. An older show may have
  one of those, and it times the later beats afresh from its own, as it always did.
- Whether an answer met its proposal's `answer_by` goes by the time that the answer's file was last
  modified. A late one counts as none, and one that's in time can be agreed to until beat 0.
- Everyone who can write to the folder is trusted. A hand-written proposal may have any deadline, and
  a hand-written decision isn't checked against the answers. A needed house whose sheet it doesn't
  suit adopts it if it's playing, and otherwise can't join until that beat.
- Proposals, answers and decisions get the permissions of `show.json`, whatever their writer's umask.
- A sheet's spaces are the characters that Unicode calls White_Space. So its line and paragraph
  separators part two cues and don't end a line, and a zero-width space is part of a cue.
- Only one process can play under each house's name. Names of houses and patterns are 1 to 64
  lower-case letters, digits, dashes or underscores.
- The notice and `--within` are 1 to 10,000 beats, the answer time is 1 ms to 10 minutes, and a show
  can be started up to a year ahead.
- A process that's killed as it writes may leave a file such as `000001.draft-…`, which nothing reads.
  Drafts aren't hidden, so that `rm street/*` removes them.
