// The street's rules, proved of several processes together. Nothing here runs. Each lemma's
// `require` lines say what it takes for granted about the folder and the clock.
import ./agreement { Agreed, Decision }
import ./sheet { Sheet }
import ./show { Settings, Show, begins_section, is_replay, is_required, last_agreed_beat }
import ./timeline { Beat, Name, Section }

// One numbered decision, with what the process that recorded it knew and the time that it went by.
pub spec data Recording { decider: Show, decision: Decision, after_look: Moment }

// Whether these are all the decisions that took the show from `first` to `last`, in order.
spec fn is_history_between(first: Show, recordings: [Recording], last: Show) -> Bool {
  last.settings == first.settings
    and if recordings.last() is some(latest) {
      last.history == latest.decider.history + [latest.decision]
        and latest.decider.may_record(last.history.size, latest.decision, latest.after_look)
        and is_history_between(first, recordings[..recordings.size - 1], latest.decider)
    } else {
      last.history == first.history
    }
}

// Whether the house had found the proposal that this process decided, even if it couldn't read it.
spec fn has_seen(house: Show, decider: Show) -> Bool {
  house.history == decider.history
    and (house.pending is :unreadable(_)
      or (house.pending is :proposal(seen, _)
        and decider.pending is :proposal(same, _)
        and seen == same))
}

// Every house changes on the same beat, or none does: whatever is decided after a house has played
// a beat, all who know those decisions give that beat the same time, tempo, pattern and step. And
// each change among them leaves the whole notice after the beat that was then in progress.
pub proof fn no_house_plays_a_different_show(
  house: Show,
  before_look: Moment,
  played: Beat,
  recordings: [Recording],
  other: Show,
) {
  // `Player.take_cue` claims this of each cue.
  require house.is_settled(played, before_look)
  require is_history_between(house, recordings, other)

  // The house read the clock and then the folder, and a decider reads the folder and then the
  // clock. So one that decides a proposal that the house missed has a time that's no earlier.
  require every recording in recordings {
    has_seen(house, recording.decider) or recording.after_look >= before_look
  }

  spec beats_begun = house.timeline.beats_begun(before_look)
  claim other.timeline.section_of(played) == house.timeline.section_of(played)
  claim other.timeline.time_of(played) == house.timeline.time_of(played)
  claim every recording in recordings {
    if recording.decision is :agreed(agreed) {
      agreed.beat > played and agreed.beat >= beats_begun + recording.decider.rules.notice
    }
  }

  // A shorter notice is no danger, since it only holds after the beat of its own change.
  claim played <= other.timeline.last_change or played < beats_begun + other.rules.notice

  if recordings.last() is some(latest) {
    earlier = recordings[..recordings.size - 1]
    no_house_plays_a_different_show(house, before_look, played, earlier, latest.decider)
    if latest.decision is :agreed(agreed) {
      // The beat that was in progress is settled too, so this decider's count is no lower.
      if not has_seen(house, latest.decider) and beats_begun > 0 {
        no_house_plays_a_different_show(
          house,
          before_look,
          beats_begun - 1,
          earlier,
          latest.decider,
        )
        timeline.a_beat_that_has_begun_is_counted(
          latest.decider.timeline,
          beats_begun - 1,
          latest.after_look,
        )
      }

      an_agreed_change_stands(latest.decider, agreed, other)
    } else {
      a_change_that_is_called_off_changes_nothing(latest.decider, latest.decision, other)
    }
  } else {
    a_late_joiner_has_the_same_show(house, other)
  }
}

// Whatever is decided after `status` has given a beat, the show was at that beat then, with the
// same pattern and tempo, and no later count is lower.
pub proof fn no_decision_changes_a_place_that_was_given(
  viewer: Show,
  before_look: Moment,
  given: Beat,
  recordings: [Recording],
  other: Show,
) {
  require viewer.place(before_look) == :beat(given)
  require is_history_between(viewer, recordings, other)

  // `status` reads the clock and then the folder, as a house does. A proposal that it found to be
  // rubbish is rubbish to everyone, unless it's mended afterward.
  require every recording in recordings {
    recording.decision is :called_off(_)
      or recording.after_look >= before_look
      or (has_seen(viewer, recording.decider) and viewer.pending is not :unreadable(false))
  }

  spec beats_begun = viewer.timeline.beats_begun(before_look)
  claim other.timeline.section_of(given) == viewer.timeline.section_of(given)
  claim other.timeline.section_of(beats_begun) == viewer.timeline.section_of(beats_begun)
  claim other.timeline.beats_begun(before_look) == given + 1
  claim every later: Moment {
    if later >= before_look and other.place(later) is :beat(beat) { beat >= given }
  }

  if recordings.last() is some(latest) {
    no_decision_changes_a_place_that_was_given(
      viewer,
      before_look,
      given,
      recordings[..recordings.size - 1],
      latest.decider,
    )
    if latest.decision is :agreed(agreed) {
      if latest.after_look >= before_look {
        timeline.a_beat_that_has_begun_is_counted(latest.decider.timeline, given, latest.after_look)
      }

      an_agreed_change_stands(latest.decider, agreed, other)
    } else {
      a_change_that_is_called_off_changes_nothing(latest.decider, latest.decision, other)
    }
  } else {
    a_late_joiner_has_the_same_show(viewer, other)
  }

  timeline.two_beats_fix_the_count(viewer.timeline, other.timeline, given, before_look)
}

// A needed house that answered from this sheet plays the last step of a phrase just before a change
// of pattern or tempo, and has the new pattern. `Show.admits` claims the same of a later sheet. Nor
// does any change come after the last beat that the house had when it answered.
pub proof fn no_phrase_is_cut_short(
  house: Show,
  name: Name,
  sheet: Sheet,
  last_beat: Beat?,
  decider: Show,
  after_look: Moment,
  agreed: Agreed,
  later: Show,
) {
  require house.settings == decider.settings and house.history == decider.history
  require agreement.needed_for(agreed.change, house.rules.required).has(name)
  require decider.pending is :proposal(proposal, answers)
    and answers.get(name)
      == agreement.answer(house.rules, house.timeline, proposal, sheet, last_beat)
  require decider.may_record(decider.next_number(), :agreed(agreed), after_look)
  require later.settings == house.settings
    and (house.history + [:agreed(agreed)]).is_prefix_of(later.history)

  claim if agreed.change.pattern is not none or agreed.change.tempo is not none {
    every last: Beat {
      if last + 1 == agreed.beat { sheet.ends_phrase(later.timeline.section_of(last), last) }
    }
  }

  claim if agreed.change.pattern is not none {
    sheet.knows(later.timeline.section_of(agreed.beat).pattern)
  }

  claim if last_beat is some(last) { agreed.beat <= last }

  an_agreed_change_stands(house, agreed, later)
}

// Every house that's required after a change offered its beat, so none becomes required without its
// own answer. And the lights don't change without any house that was required before.
pub proof fn nothing_is_agreed_over_a_houses_head(
  decider: Show,
  after_look: Moment,
  agreed: Agreed,
  later: Show,
) {
  require decider.may_record(decider.next_number(), :agreed(agreed), after_look)
  require later.settings == decider.settings
    and later.history == decider.history + [:agreed(agreed)]

  claim any house: Name { is_required(house, later.settings, later.history) }
  claim every house in later.rules.required { has_offered(decider, house, agreed.beat) }
  claim if later.timeline.sections != decider.timeline.sections {
    every house in decider.rules.required { has_offered(decider, house, agreed.beat) }
  }

  a_change_of_rules_alone_keeps_the_sections(decider, agreed, later)
}

spec fn has_offered(decider: Show, house: Name, beat: Beat) -> Bool {
  decider.pending is :proposal(_, answers)
    and answers.get(house) is some(:ready(beats))
    and beats.has(beat)
}

// A cue depends only on the sheet, and on its beat's section and time.
pub proof fn a_change_of_rules_alone_alters_no_cue(
  decider: Show,
  after_look: Moment,
  agreed: Agreed,
  later: Show,
  beat: Beat,
) {
  require agreed.change.pattern is none and agreed.change.tempo is none
  require decider.may_record(decider.next_number(), :agreed(agreed), after_look)
  require later.settings == decider.settings
    and later.history == decider.history + [:agreed(agreed)]

  claim later.timeline.section_of(beat) == decider.timeline.section_of(beat)
  claim later.timeline.time_of(beat) == decider.timeline.time_of(beat)

  a_change_of_rules_alone_keeps_the_sections(decider, agreed, later)
}

// A house that can't play a beat that has begun never has to wait for anyone else.
pub proof fn a_held_house_can_decide(
  house: Show,
  before_look: Moment,
  held: Beat,
  any_time: Moment,
  beats_begun: Beat,
) {
  require not house.is_settled(held, before_look)
    and held < house.timeline.beats_begun(before_look) <= beats_begun

  claim house.verdict(any_time, beats_begun) is some(:called_off(_))
}

// However far off beat 0 is, a proposal keeps out others for no longer than the answer time. And
// the houses get all of that time.
pub proof fn nobody_waits_for_beat_0(known: Show, made: Moment, before_look: Moment) {
  require known.pending is :proposal(proposal, _)
    and proposal == known.proposal_for(proposal.change, proposal.within, made)
  require before_look.ms() < known.timeline.time_of(0)

  claim if before_look >= made + known.settings.answer_time {
    known.verdict(before_look, 0) is not none
  } else {
    known.verdict(before_look, 0) is not some(:called_off(:no_answer(_)))
  }
}

// It doesn't matter when a process started, or what it saw pending along the way.
pub proof fn a_late_joiner_has_the_same_show(early: Show, late: Show) {
  require early.settings == late.settings and early.history == late.history

  claim early.timeline == late.timeline
  claim early.rules.notice == late.rules.notice
  claim every house: Name {
    early.rules.required.has(house) == late.rules.required.has(house)
  }

  replay_only_grows(
    early.timeline.sections, late.timeline.sections, early.settings, early.history, late.history,
  )
}

// Once a change is agreed, no later decision moves it or alters what comes before it.
pub proof fn an_agreed_change_stands(before: Show, agreed: Agreed, later: Show) {
  require before.settings == later.settings
  require (before.history + [:agreed(agreed)]).is_prefix_of(later.history)

  claim if begins_section(agreed.change) {
    before.timeline.latest()
      .leads_to(later.timeline.section_of(agreed.beat), agreed.beat, agreed.change)
  } else {
    later.timeline.section_of(agreed.beat) == before.timeline.section_of(agreed.beat)
  }

  claim every beat: Beat {
    if beat < agreed.beat {
      later.timeline.section_of(beat) == before.timeline.section_of(beat)
    }
  }

  replay_only_grows(
    before.timeline.sections, later.timeline.sections, before.settings, before.history,
    later.history,
  )
}

pub proof fn a_change_that_is_called_off_changes_nothing(
  before: Show,
  decision: Decision,
  later: Show,
) {
  require decision is :called_off(_)
  require before.settings == later.settings and later.history == before.history + [decision]

  claim later.timeline == before.timeline
  claim later.rules.notice == before.rules.notice
  claim every house: Name {
    later.rules.required.has(house) == before.rules.required.has(house)
  }

  replay_only_grows(
    before.timeline.sections, later.timeline.sections, before.settings, before.history,
    later.history,
  )
}

pub proof fn a_change_of_rules_alone_keeps_the_sections(before: Show, agreed: Agreed, later: Show) {
  require before.settings == later.settings and later.history == before.history + [:agreed(agreed)]

  claim begins_section(agreed.change) or later.timeline.sections == before.timeline.sections

  replay_only_grows(
    before.timeline.sections, later.timeline.sections, before.settings, before.history,
    later.history,
  )
}

// A longer history only adds sections, and the next agreed change leads to the first that it adds.
proof fn replay_only_grows(
  sections: [Section],
  longer: [Section],
  settings: Settings,
  history: [Decision],
  more: [Decision],
) {
  require is_replay(sections, settings, history) and is_replay(longer, settings, more)
  require history.is_prefix_of(more)

  claim sections.is_prefix_of(longer)
  claim if more[history.size..].all(
    decision => decision is not :agreed(agreed) or not begins_section(agreed.change)
  ) {
    longer == sections
  }

  claim if more.get(history.size) is some(:agreed(agreed)) {
    last_agreed_beat(history) < agreed.beat <= last_agreed_beat(more)
      and if begins_section(agreed.change) {
        longer.size > sections.size
          and sections[sections.size - 1].leads_to(
            longer[sections.size],
            agreed.beat,
            agreed.change,
          )
      } else {
        longer.size == sections.size or longer[sections.size].first_beat > agreed.beat
      }
  }

  decreases more.size

  if more.last() is some(decision) {
    dropped = if decision is :agreed(agreed) and begins_section(agreed.change) { 1 } else { 0 }
    if history.size < more.size {
      replay_only_grows(
        sections,
        longer[..longer.size - dropped],
        settings,
        history,
        more[..more.size - 1],
      )
    } else {
      replay_only_grows(
        sections[..sections.size - dropped],
        longer[..longer.size - dropped],
        settings,
        history[..history.size - 1],
        more[..more.size - 1],
      )
    }
  }
}
