// The street's rules, proved of several processes together. Nothing here runs. Each lemma's
// `require` lines say what it takes for granted about the folder and the clock.
import ./agreement { Agreed, Decision }
import ./sheet { Sheet }
import ./show { Show }
import ./timeline { Beat, Name }

// A required house that answered from this sheet plays the last step of a phrase just before the
// change, and has the new pattern. That doesn't hold for another sheet that it restarts with.
pub proof fn no_phrase_is_cut_short(
  house: Show,
  name: Name,
  sheet: Sheet,
  decider: Show,
  now: Moment,
  agreed: Agreed,
  later: Show,
) {
  require house.settings == decider.settings and house.history == decider.history
  require house.settings.rules.required.has(name)
  require decider.pending is :proposal(proposal, answers)
    and answers.get(name) == agreement.answer(house.settings.rules, house.timeline, proposal, sheet)
  require decider.may_record(decider.next_number(), :agreed(agreed), now)
  require later.settings == house.settings
    and (house.history + [:agreed(agreed)]).is_prefix_of(later.history)

  claim every last: Beat {
    if last + 1 == agreed.beat { sheet.ends_phrase(later.timeline.section_of(last), last) }
  }

  claim if agreed.change.pattern is not none {
    sheet.knows(later.timeline.section_of(agreed.beat).pattern)
  }

  show.an_agreed_change_stands(house, agreed, later)
}
