# Notes

## Open questions
- **What should `status` say if it's forbidden to read the open proposal?** It can't know the deadline,
  and others may be agreeing to the change. So to keep rule 8 it gives no count from beat 0 on, and says
  `now: waiting for the decision on change 1`. It does count past a proposal that's rubbish to everyone.

## Rules that must always hold
1. Every house changes on the same numbered beat, or none does.
2. No required house has a phrase cut short, and nothing changes unless all of them are ready.
3. A change never comes with less notice than the street agreed on.
4. The beat count never jumps or runs backward when the tempo changes.
5. A house that joins late plays just what it would have played had it been there all along.
6. A decision, once recorded, is never changed or lost.
7. One house that freezes or dies doesn't stop the others' lights.
8. While the clock goes forward, no decision recorded later changes the place in the show that `status`
   has given, and its count never runs backward.
9. No house offers a beat that it has been told not to play.
10. A proposal that's called off before beat 0 is adopted by no house, however late an answer or an
    agreement comes.

## Other rules
- Whoever starts the show sets the required houses and the notice, and a proposal can't change either.
  So if a required house is gone for good, the street needs a new show.
- An answer stands after its house stops, and the house adopts the change from the history when it
  comes back.
- A required house that returns with a sheet that doesn't suit what it has offered or agreed to is
  refused, until that's over.
- A house that isn't required adopts every change on the agreed beat, even in the middle of a phrase,
  and can't hold one up.
- One proposal is open at a time, and another is refused meanwhile.
- A change of tempo alone lets the pattern carry on. A change that names a pattern starts it from the
  top, even if it's already playing.
- A proposal may be made while an agreed change is still to come, and then gets a later beat.
- A house that isn't required, and lacks the pattern, prints `off` on each beat until it changes. So
  does any house that lacks the opening pattern, or rejoins with a sheet that lacks the current one.
- If a process freezes as it records an agreement, and nobody calls the change off meanwhile, the
  agreement counts when it wakes, even if its beat has passed.
- A house that joins starts at the next beat. One that was held up skips the beats that are over.
- If the clock is set back, a running house is silent until it reaches a beat that it hasn't played.
  Meanwhile any running house, required or not, may call off a proposal whose deadline it has played. A
  house that restarts goes by the new clock.
- A house that learns of a change for a beat that it has played, as it can after a wrong clock or a
  hand-written decision, says so and falls in with the street from its next beat.
- A house that can't read the folder, or can't record an overdue decision, holds its cues and keeps
  trying. It stops if the show is removed or replaced, or a decision is damaged.
- A house plays on if its folder is only moved. It stops once another folder, even a copy, takes the
  path that it was given.
- Nobody can join a show whose history has a gap, or start one among another's proposals, answers or
  decisions.
- A proposal that can't be read is called off, and an answer that can't be read counts as none.
- Whether an answer met its proposal's `answer_by` goes by the time that the answer's file was last
  modified. A late one counts as none, and one that's in time can be agreed to until beat 0.
- Everyone who can write to the folder is trusted. A hand-written proposal may have any deadline, and
  a hand-written decision isn't checked against the answers. A required house whose sheet it doesn't
  suit adopts it if it's playing, and otherwise can't join until that beat.
- Proposals, answers and decisions get the permissions of `show.json`, whatever their writer's umask.
- Only one process can play under each house's name. Names of houses and patterns are 1 to 64
  lower-case letters, digits, dashes or underscores.
- The notice and `--within` are 1 to 10,000 beats, the answer time is 1 ms to 10 minutes, and a show
  can be started up to a year ahead.
- A process that's killed as it writes may leave a `.draft-` file, which nothing reads.
