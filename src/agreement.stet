// How a proposal is answered and decided. Anyone may apply these rules, and the first to record a
// result settles the matter.
import json { Json }
import ./sheet { Sheet }
import ./timeline { Beat, BeatCount, Change, Name, Timeline }

pub type Houses = List<Name> where it.size > 0, "needs at least one house"

// What the street has agreed on. A show starts with one set of rules, and changes may alter them.
pub data Rules { required: Houses, notice: BeatCount }

// Why a change can't be agreed, whatever the houses answer.
pub type Refusal =
  | empty
  | release_with_cues
  | required_and_released(house: Name)
  | already_required(house: Name)
  | not_required(house: Name)
  | nobody_left

pub fn Refusal.describe(self) -> Text {
  match self {
    :empty => "the proposal names nothing to change"
    :release_with_cues => "a release can't go with a pattern or a tempo"
    :required_and_released(house) => "{house} can't be both required and released"
    :already_required(house) => "{house} is already required"
    :not_required(house) => "{house} isn't required"
    :nobody_left => "at least one house has to be required"
  }
}

// Says why every street would refuse this change, whatever its rules.
pub fn flaw_in(change: Change) -> Refusal? {
  if change.is_empty() { return :empty }

  // Otherwise anyone could change the lights over a house's head.
  if change.alters_cues() and not change.released.is_empty() { return :release_with_cues }

  if change.newcomers.first_where(house => change.released.has(house)) is some(house) {
    return :required_and_released(house)
  }

  none
}

pub fn Rules.refusal(self, change: Change) -> Refusal? {
  spec names_cues = change.pattern is not none or change.tempo is not none
  claim (result is none)
    == ((names_cues
        or change.notice is not none
        or change.newcomers.size + change.released.size > 0)
      and (not names_cues or change.released.size == 0)
      and (every house in change.newcomers { not @required.has(house) })
      and (every house in change.released { @required.has(house) })
      and (change.newcomers.size > 0 or any house in @required { not change.released.has(house) }))

  if flaw_in(change) is some(flaw) { return flaw }

  if change.newcomers.first_where(house => @required.has(house)) is some(house) {
    return :already_required(house)
  }

  if change.released.first_where(house => not @required.has(house)) is some(house) {
    return :not_required(house)
  }

  if change.newcomers.is_empty() and @required.all(house => change.released.has(house)) {
    return :nobody_left
  }

  none
}

// Returns the houses that have to be ready for this change, given those that were required before
// it. They're also the ones that it leaves required. They keep their order, with newcomers last.
pub fn needed_for(change: Change, required: [Name]) -> List<Name> {
  claim every house: Name {
    result.has(house)
      == (change.newcomers.has(house) or (required.has(house) and not change.released.has(house)))
  }

  var needed = copy required
  if not change.released.is_empty() { needed.retain(house => not change.released.has(house)) }
  if not change.newcomers.is_empty() { needed.append(Set.of(change.newcomers).keys()) }
  needed
}

pub fn Rules.apply(edit self, change: Change) {
  require @refusal(change) is none

  if change.names_houses() { @required = needed_for(change, @required) }
  @notice = change.notice else @notice
}

pub data Proposal {
  change: Change,
  deadline: Beat,     // It's called off if it's still undecided when this beat begins.
  within: BeatCount,  // How many beats there are to choose from.

  // When the answer time ends, if that's before beat 0, where there's no beat to mark it.
  answer_by: Moment? = none,
}

pub type Answer = ready(beats: Set<Beat>) | lacks_pattern

pub data Agreed { beat: Beat, change: Change }

pub type Decision = agreed(Agreed) | called_off(Reason)

pub type Reason =
  | no_answer(houses: List<Name>)
  | lacks_pattern(house: Name)
  | no_common_beat
  | too_late
  | unreadable
  | refused(Refusal)

pub Proposal is Json { is_saved = true }
pub Answer is Json { is_saved = true }
pub Decision is Json { is_saved = true }

pub fn Decision.describe(self, number: Int) -> Text {
  match self {
    :agreed(agreed) => "change {number} agreed: {agreed.change.describe()} from beat {agreed.beat}"
    :called_off(reason) => "change {number} called off: {reason.describe()}"
  }
}

fn Reason.describe(self) -> Text {
  match self {
    :no_answer(houses) => "no answer from {houses.join(", ")}"
    :lacks_pattern(house) => "{house} doesn't have that pattern"
    :no_common_beat => "no beat suits every required house"
    :too_late => "the deadline passed before anyone recorded an agreement"
    :unreadable => "the proposal can't be read"
    :refused(refusal) => refusal.describe()
  }
}

pub fn Proposal.is_overdue(self, beats_begun: Beat) -> Bool { beats_begun > @deadline }

pub fn Proposal.is_closed_to_answers(self, time: Moment) -> Bool {
  @answer_by is some(limit) and time >= limit
}

// The notice counts from the deadline, so it's kept however late the last answer comes. A change
// also has to come after the one before it, which may still be in the future.
pub fn Proposal.first_choice(self, rules: Rules, timeline: Timeline) -> Int {
  max(@deadline + rules.notice, timeline.last_change + 1)
}

pub fn Proposal.has_choice(self, beat: Beat, rules: Rules, timeline: Timeline) -> Bool {
  first = @first_choice(rules, timeline)
  first <= beat < first + @within
}

pub fn answer(
  rules: Rules,
  timeline: Timeline,
  proposal: Proposal,
  sheet: Sheet,
  last_beat: Beat?,
) -> Answer {
  // A house offers each of the choices that it will play, and nothing else. For a change of pattern
  // or tempo, its phrase has to end there too.
  spec first_choice = proposal.first_choice(rules, timeline)
  claim if result is :ready(offered) {
    every beat: Beat {
      offered.has(beat)
        == (first_choice <= beat < first_choice + proposal.within
          and (if last_beat is some(last) { beat <= last } else { true })
          and ((proposal.change.pattern is none and proposal.change.tempo is none)
            or sheet.is_between_phrases(timeline.latest(), beat)))
    }
  }

  claim (result is :ready(_))
    == if proposal.change.pattern is some(name) { sheet.knows(name) } else { true }

  if proposal.change.pattern is some(pattern) and not sheet.knows(pattern) { return :lacks_pattern }

  var beats = Set<Beat>()
  first = proposal.first_choice(rules, timeline)
  for choice in first..first + proposal.within {
    if last_beat is some(last) and choice > last { break }
    beat = Beat.of(choice) else continue
    if not proposal.change.alters_cues() or sheet.is_between_phrases(timeline.latest(), beat) {
      beats.add(beat)
    }
  }

  :ready(beats)
}

pub spec fn suits_everyone(
  rules: Rules,
  change: Change,
  answers: Map<Name, Answer>,
  beat: Beat,
) -> Bool {
  every house: Name {
    if (rules.required.has(house) and not change.released.has(house))
        or change.newcomers.has(house) {
      answers.get(house) is some(:ready(beats)) and beats.has(beat)
    }
  }
}

// Returns none while it's worth waiting for more answers. Any that's missing hadn't come by
// `before_look`.
pub fn decide(
  rules: Rules,
  timeline: Timeline,
  proposal: Proposal,
  answers: Map<Name, Answer>,
  before_look: Moment,
  beats_begun: Beat,
) -> Decision? {
  claim if result is some(:agreed(agreed)) {
    rules.refusal(proposal.change) is none
      and suits_everyone(rules, proposal.change, answers, agreed.beat)
      and agreed.beat >= beats_begun + rules.notice
      and agreed.beat >= proposal.deadline + rules.notice
      and agreed.beat > timeline.last_change
      and agreed.change == proposal.change
  }

  // If a choice suits everyone in time, the change is agreed, and for the earliest such beat.
  spec first_choice = proposal.first_choice(rules, timeline)
  claim every beat: Beat {
    if beats_begun <= proposal.deadline
        and first_choice <= beat < first_choice + proposal.within
        and rules.refusal(proposal.change) is none
        and suits_everyone(rules, proposal.change, answers, beat) {
      result is some(:agreed(agreed)) and agreed.beat <= beat
    }
  }

  // Nobody is kept waiting past the deadline.
  claim if beats_begun > proposal.deadline { result is some(:called_off(_)) }

  // Nor past the time to answer by, and no house is given up on sooner.
  spec is_time_up = proposal.answer_by is some(limit) and before_look >= limit
  claim if is_time_up { result is not none }
  claim if result is some(:called_off(:no_answer(_))) {
    is_time_up or beats_begun > proposal.deadline
  }

  if rules.refusal(proposal.change) is some(refusal) { return :called_off(:refused(refusal)) }

  needed = needed_for(proposal.change, rules.required)
  if needed.first_where(house => answers.get(house) is some(:lacks_pattern)) is some(house) {
    return :called_off(:lacks_pattern(house))
  }

  is_overdue = proposal.is_overdue(beats_begun)
  if not needed.all(house => answers.has(house)) {
    if not is_overdue and not proposal.is_closed_to_answers(before_look) { return none }
    return :called_off(:no_answer(needed.filter(house => not answers.has(house))))
  }

  if is_overdue { return :called_off(:too_late) }

  first = proposal.first_choice(rules, timeline)
  for choice in first..first + proposal.within {
    if Beat.of(choice) is some(beat) and needed.all(house => offers(answers, house, beat)) {
      return :agreed(Agreed { beat, change: proposal.change })
    }
  }

  :called_off(:no_common_beat)
}

fn offers(answers: Map<Name, Answer>, house: Name, beat: Beat) -> Bool {
  answers.get(house) is some(:ready(beats)) and beats.has(beat)
}
