// What one process knows of the show. It all comes from the settings and the numbered decisions, so
// a process that has just started knows as much as one that was there from the first beat.
//
// A process can be held up between reading the clock and looking at the folder, so it matters which
// came first. Throughout the program:
//
// - `before_look` is a time that was read before the latest look. Whatever that look missed was
//   written later, so this time says which cues are safe to print, and which answers are late.
// - `after_look` is a time that was read after it. Whatever the look found was there by then, so
//   this time says whether an agreement still meets its deadline.
// - `latest_reading` is the last time that a house read, which only says which beats are over.
// - `now` is used where any of them will do.
import json { Json }
import time
import ./agreement { Agreed, Answer, Decision, Proposal, Rules, needed_for }
import ./sheet { Sheet }
import ./timeline { Beat, BeatCount, Change, Name, Section, Tempo, Timeline }

pub data Settings {
  start: Moment,
  tempo: Tempo,
  pattern: Name,
  rules: Rules,  // The opening ones. `Show.rules` has those that a proposal goes by.
  answer_time: time.Milliseconds,
}

pub Settings is Json { is_saved = true }

// The proposal that's waiting for a decision, with the needed houses' answers so far.
pub type Pending =
  | nothing
  | proposal(Proposal, answers: Map<Name, Answer>)
  | unreadable(is_forbidden: Bool)  // If it's only forbidden, others may be able to read it.

// Where the show is, as far as anyone can yet say.
pub type Place = before_beat_0 | beat(Beat) | waiting(deadline: Beat?)

// Whether the two differ in no more than their answers.
pub spec fn Pending.is_same_proposal(self, other: Pending) -> Bool {
  match self {
    :nothing => other is :nothing
    :unreadable(_) => other == self
    :proposal(proposal, _) => other is :proposal(same, _) and same == proposal
  }
}

// Every agreed change begins a section, except one of rules alone.
pub spec fn begins_section(change: Change) -> Bool {
  change.pattern is not none
    or change.tempo is not none
    or (change.newcomers.is_empty() and change.released.is_empty() and change.notice is none)
}

// Whether these sections are the opening, and then each agreed change in the history that begins
// one, in order.
pub spec fn is_replay(sections: [Section], settings: Settings, history: [Decision]) -> Bool {
  latest = sections.last() else return false
  decision = history.last() else return sections.size == 1 and is_opening(latest, settings)

  earlier = history[..history.size - 1]
  :agreed(agreed) = decision else return is_replay(sections, settings, earlier)
  if agreed.beat <= last_agreed_beat(earlier) { return false }
  if not begins_section(agreed.change) { return is_replay(sections, settings, earlier) }
  sections.size > 1
    and sections[sections.size - 2].leads_to(latest, agreed.beat, agreed.change)
    and is_replay(sections[..sections.size - 1], settings, earlier)
}

spec fn is_opening(section: Section, settings: Settings) -> Bool {
  section.first_beat == 0
    and section.starts_at == settings.start.ms()
    and section.tempo == settings.tempo
    and section.pattern == settings.pattern
    and section.pattern_began == 0
}

pub spec fn last_agreed_beat(history: [Decision]) -> Beat {
  decision = history.last() else return 0
  if decision is :agreed(agreed) {
    agreed.beat
  } else {
    last_agreed_beat(history[..history.size - 1])
  }
}

// Whether the house is required after these decisions. So it's also whether the last of them needed
// the house, if that one was agreed.
pub spec fn is_required(house: Name, settings: Settings, history: [Decision]) -> Bool {
  decision = history.last() else return settings.rules.required.has(house)
  was_required = is_required(house, settings, history[..history.size - 1])
  :agreed(agreed) = decision else return was_required
  agreed.change.newcomers.has(house) or (was_required and not agreed.change.released.has(house))
}

spec fn notice_after(settings: Settings, history: [Decision]) -> Int {
  decision = history.last() else return settings.rules.notice
  if decision is :agreed(agreed) and agreed.change.notice is some(notice) { return notice }
  notice_after(settings, history[..history.size - 1])
}

pub type Show {
  pub readonly settings: Settings,
  pub readonly timeline: Timeline,
  pub readonly rules: Rules,  // After every agreed change, even one that's still to come.
  pub readonly history: List<Decision> = [],
  pub pending: Pending = :nothing,
}
  claim is_replay(@timeline.sections, @settings, @history)
  claim @timeline.last_change == last_agreed_beat(@history)

  // The rules are those that the decisions leave.
  claim every house: Name {
    @rules.required.has(house) == is_required(house, @settings, @history)
  }
  claim @rules.notice == notice_after(@settings, @history)

pub fn Show.new(settings: Settings) -> Show {
  claim result.settings == settings and result.history.is_empty() and result.pending is :nothing

  timeline = Timeline.new(settings.start, settings.tempo, settings.pattern)
  Show { settings, timeline, rules: settings.rules }
}

// Proposals are numbered from 1. This is the first that has no decision.
pub fn Show.next_number(self) -> Int { @history.size + 1 }

// Returns what an agreed change does. The rules refuse one that names nothing, but an older show
// may have agreed to one, and played it as a change to the tempo that it already had.
pub fn Show.effect_of(self, change: Change) -> Change {
  if change.is_empty() { Change { tempo: @timeline.latest().tempo } } else { change }
}

// Returns false for a decision that would rewrite the show's past, or that the rules refuse, as
// only a damaged one can.
pub fn Show.adopt(edit self, decision: Decision) -> Bool {
  claim if decision is :called_off(_) { result and @timeline == old @timeline }
  claim if decision is :agreed(agreed) {
    result
        == (agreed.beat > (old @timeline).last_change
          and (old @rules).refusal(agreed.change) is none | some(:empty))
      and if result and begins_section(agreed.change) {
        (old @timeline).latest().leads_to(@timeline.latest(), agreed.beat, agreed.change)
      }
  }

  // The history grows by just this decision, and no answer is left over for the next proposal.
  claim if result {
    @history == old @history + [decision] and @settings == old @settings and @pending is :nothing
  } else {
    identical(self, old self)
  }

  if decision is :agreed(agreed) {
    change = @effect_of(agreed.change)
    if agreed.beat <= @timeline.last_change or @rules.refusal(change) is not none { return false }
    @timeline.change_at(agreed.beat, change)
    @rules.apply(change)
  }

  @history.push(decision)
  @pending = :nothing
  true
}

pub fn Show.proposal_for(self, change: Change, within: BeatCount, now: Moment) -> Proposal {
  // The deadline is the first beat after the answer time. Before the show, that time counts too.
  spec due = now + @settings.answer_time
  claim result.change == change and result.within == within
  claim result.deadline == @timeline.beats_begun(due)
  claim if due.ms() < @timeline.time_of(0) {
    result.answer_by == due
  } else {
    result.answer_by is none
  }

  answer_by = now + @settings.answer_time
  deadline = @timeline.beats_begun(answer_by)
  Proposal { change, deadline, within, answer_by: if deadline == 0 { answer_by } else { none } }
}

// Returns the decision to record for the pending proposal, if it's time for one. `beats_begun` has
// to be counted from a time after the look.
pub fn Show.verdict(self, before_look: Moment, beats_begun: Beat) -> Decision? {
  match @pending {
    :nothing => none
    :unreadable(_) => :called_off(:unreadable)
    :proposal(proposal, answers) =>
      agreement.decide(@rules, @timeline, proposal, answers, before_look, beats_begun)
  }
}

// What has to be true of any decision that a process records. An agreement comes before the
// deadline, and has all its notice after it. Calling off is always safe.
pub spec fn Show.may_record(self, number: Int, decision: Decision, after_look: Moment) -> Bool {
  beats_begun = @timeline.beats_begun(after_look)
  number == @history.size + 1
    and if decision is :agreed(agreed) {
      @pending is :proposal(proposal, answers)
        and agreed.change == proposal.change
        and @rules.refusal(agreed.change) is none
        and agreement.suits_everyone(@rules, agreed.change, answers, agreed.beat)
        and beats_begun <= proposal.deadline
        and agreed.beat >= proposal.deadline + @rules.notice
    }
}

// Returns whether a house has to hold its cues. From the deadline on it has to know the decision,
// which it can always bring about by calling the change off. Then an agreement that someone else is
// slow to record either loses that race, or is known with all its notice still to come.
pub fn Show.awaits_decision(self, beats_begun: Beat) -> Bool {
  match @pending {
    :nothing => false
    :unreadable(_) => true
    :proposal(proposal, _) => proposal.is_overdue(beats_begun)
  }
}

// Returns whether it's too late for any change to this beat, so that a house may print its cue. The
// answer time is no help, since a proposal that's slow to be written can appear just before its
// deadline.
pub fn Show.is_settled(self, beat: Beat, before_look: Moment) -> Bool {
  // If a proposal was found, it could be read, and its deadline hadn't begun. Any agreement comes
  // the whole notice after that deadline, whatever answers and time its decider sees.
  claim if result {
    match @pending {
      :nothing => true
      :unreadable(_) => false
      :proposal(proposal, _) => @timeline.beats_begun(before_look) <= proposal.deadline
    }
  }

  beats_begun = @timeline.beats_begun(before_look)
  not @awaits_decision(beats_begun)
    and (beat < beats_begun + @rules.notice or beat <= @timeline.last_change)
}

// Gives no beat that an agreement could still move.
pub fn Show.place(self, before_look: Moment) -> Place {
  claim (result is :before_beat_0) == (before_look.ms() < @timeline.time_of(0))
  claim if result is :beat(beat) { beat + 1 == @timeline.beats_begun(before_look) }

  // It waits from when the deadline's beat begins, or throughout if it isn't allowed to know that.
  claim if result is not :before_beat_0 {
    match @pending {
      :proposal(proposal, _) if proposal.deadline < @timeline.beats_begun(before_look) =>
        result == :waiting(proposal.deadline)
      :unreadable(true) => result == :waiting(none)
      else => result is :beat(_)
    }
  }

  beats_begun = @timeline.beats_begun(before_look)
  if beats_begun == 0 { return :before_beat_0 }

  match @pending {
    :proposal(proposal, _) if proposal.is_overdue(beats_begun) => :waiting(proposal.deadline)
    :unreadable(true) => :waiting(none)
    else => :beat(beats_begun - 1)
  }
}

// Whether this decision is a change of pattern or tempo that needed the house, and is still to
// come.
spec fn Show.is_held_to(self, index: Int, house: Name, now: Moment) -> Bool {
  @history.get(index) is some(:agreed(agreed))
    and (agreed.change.pattern is not none or agreed.change.tempo is not none)
    and agreed.beat >= @timeline.beats_begun(now)
    and is_required(house, @settings, @history[..index + 1])
}

// Whether the sheet has this decision's pattern, and ends a phrase just before it, if the house is
// held to it.
spec fn Show.is_kept(self, index: Int, house: Name, sheet: Sheet, now: Moment) -> Bool {
  if @is_held_to(index, house, now) and @history[index] is :agreed(agreed) {
    (if agreed.change.pattern is some(pattern) { sheet.knows(pattern) } else { true })
      and every last: Beat {
        if last + 1 == agreed.beat { sheet.ends_phrase(@timeline.section_of(last), last) }
      }
  } else {
    true
  }
}

// Returns whether this house may join now with this sheet. What a house has offered or agreed to
// stands when it restarts, so the sheet has to suit each change of pattern or tempo that needed the
// house and is still to come.
pub fn Show.admits(self, house: Name, sheet: Sheet, now: Moment) -> Bool {
  // No change that's been agreed cuts a phrase short, or starts a pattern that the sheet lacks.
  claim if result {
    every i in 0..@history.size { @is_kept(i, house, sheet, now) }
  }

  // Nor does one that may yet be agreed, on the strength of an answer from before the restart.
  claim if result
      and @pending is :proposal(proposal, answers)
      and needed_for(proposal.change, @rules.required).has(house)
      and (proposal.change.pattern is not none or proposal.change.tempo is not none)
      and answers.get(house) is some(:ready(offered)) {
    (if proposal.change.pattern is some(pattern) { sheet.knows(pattern) } else { true })
      and every last: Beat {
        every beat: Beat {
          if offered.has(beat) and last + 1 == beat { sheet.ends_phrase(@timeline.latest(), last) }
        }
      }
  }

  // A house is held to nothing else.
  claim result
    or (any i in 0..@history.size { @is_held_to(i, house, now) })
    or (@pending is :proposal(proposal, _)
      and (proposal.change.pattern is not none or proposal.change.tempo is not none)
      and needed_for(proposal.change, @rules.required).has(house))

  @suits_agreed_changes(house, sheet, now) and @suits_open_offer(house, sheet)
}

fn Show.suits_agreed_changes(self, house: Name, sheet: Sheet, now: Moment) -> Bool {
  claim if result {
    every i in 0..@history.size { @is_kept(i, house, sheet, now) }
  } else {
    any i in 0..@history.size { @is_held_to(i, house, now) }
  }

  beats_begun = @timeline.beats_begun(now)

  // Only this house is followed through the history, since a street may have many.
  var required = @settings.rules.required.filter(name => name == house)
  for index, decision in @history {
    invariant required.has(house) == is_required(house, @settings, @history[..index])
    invariant every i in 0..index { @is_kept(i, house, sheet, now) }

    :agreed(agreed) = decision else continue
    if agreed.change.names_houses() {
      required = needed_for(agreed.change, required).filter(name => name == house)
    }

    is_held = required.has(house) and agreed.change.alters_cues() and agreed.beat >= beats_begun
    if not is_held { continue }

    playing = @timeline.section_of(agreed.beat - 1)
    if not suits(sheet, agreed.change, playing, [agreed.beat]) { return false }
  }

  true
}

fn Show.suits_open_offer(self, house: Name, sheet: Sheet) -> Bool {
  :proposal(proposal, answers) = @pending else return true
  some(:ready(offered)) = answers.get(house) else return true
  is_held =
    needed_for(proposal.change, @rules.required).has(house) and proposal.change.alters_cues()
  if not is_held { return true }

  // No sheet would have led it to offer a beat that isn't one of the choices.
  offered.all(beat => proposal.has_choice(beat, @rules, @timeline))
    and suits(sheet, proposal.change, @timeline.latest(), offered.keys())
}

// Whether a house with this sheet could make this change on each of these beats, if it was playing
// that section until then.
fn suits(sheet: Sheet, change: Change, playing: Section, beats: [Beat]) -> Bool {
  if change.pattern is some(pattern) and not sheet.knows(pattern) { return false }
  beats.all(beat => sheet.is_between_phrases(playing, beat))
}
