# Notes

## Open questions
SPEC.md is silent on these, so each is a decision that the owner may want to change.

- **Who says which houses are required, and what the notice is?** Whoever starts the show, and a
  proposal can't change either. So if a required house is gone for good, the street needs a new show.
- **Is a house still ready if it answers and then stops?** Yes. Its answer stands, and it adopts the
  change from the history when it comes back.
- **What about a house that isn't required?** It adopts every change on the agreed beat, even in the
  middle of a phrase, and can't hold one up.
- **What if two people propose at once?** One proposal is open at a time, and the other is refused.

## Rules that must always hold
1. Every house changes on the same numbered beat, or none does.
2. No required house has a phrase cut short, and nothing changes unless all of them are ready.
3. A change never comes with less notice than the street agreed on.
4. The beat count never jumps or runs backward when the tempo changes.
5. A house that joins late plays just what it would have played had it been there all along.
6. A decision, once recorded, is never changed or lost.
7. One house that freezes or dies doesn't stop the others' lights.
