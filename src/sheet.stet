// A house's cue sheet, which says what its lights do on each beat of the patterns that it knows.
// Each line is a pattern, with bars between its phrases:
//
//     twinkle: red green red green | white off  # a comment
import unicode
import ./timeline { Beat, Name, Section }

data Step { cue: Text, starts_phrase: Bool }

// One step for each beat. A pattern repeats until the street changes it.
type Pattern = List<Step> where it.size > 0 and it[0].starts_phrase

pub type Sheet { patterns: Map<Name, Pattern> }

// A house stays dark through a pattern that it doesn't know.
const dark = Step { cue: "off", starts_phrase: true }

pub table Mistake | message: Str {
  no_colon        | "expected a pattern's name, a colon and its cues"
  bad_name        | "a name must be 1 to 64 lower-case letters, digits, dashes or underscores"
  repeated        | "an earlier line has this pattern"
  empty_phrase    | "a phrase needs at least one cue"
  unprintable     | "a cue can't have control characters"
}

pub data BadLine { number: Int, mistake: Mistake }

pub fn parse(text: Str) -> Sheet {
  var patterns = Map<Name, Pattern>()
  lines = text.trim_prefix("\u{feff}").replace("\r\n", "\n").replace("\r", "\n")
  for index, padded in lines.lines() {
    line = unicode.trim(padded)
    if line.is_empty() or line.starts_with("#") { continue }
    add_pattern(edit patterns, line) catch mistake { fail BadLine { number: index + 1, mistake } }
  }

  Sheet { patterns }
}

fn add_pattern(edit patterns: Map<Name, Pattern>, line: Str) {
  (label, some(phrases)) = line.cut(':') else fail Mistake.no_colon
  name = Name.of(unicode.trim(label)) else fail Mistake.bad_name
  if patterns.has(name) { fail Mistake.repeated }

  var steps = List<Step>()
  for phrase in phrases.split('|') {
    // Only a # by itself begins a comment, since a cue may be a color such as #ff0000.
    words = unicode.words(phrase)
    comment = words.find("#")
    cues = words[..comment else words.size]
    if cues.is_empty() { fail Mistake.empty_phrase }
    for index, cue in cues {
      if cue.char_list().any(c => c.is_unsafe_to_print()) { fail Mistake.unprintable }
      steps.push(Step { cue, starts_phrase: index == 0 })
    }

    if comment is not none { break }
  }

  patterns[name] = steps
}

pub fn Sheet.knows(self, pattern: Name) -> Bool {
  // The steps that are played for a known pattern are the sheet's own, and not the dark one.
  claim result == (@patterns.get(pattern) is some(line) and @steps(pattern) == line)

  @patterns.has(pattern)
}

spec fn Sheet.steps(self, pattern: Name) -> [Step] {
  claim result.size > 0 and result[0].starts_phrase

  @patterns.get(pattern) else [Step { cue: "off", starts_phrase: true }]
}

// The number of the step that a beat has. `a_pattern_takes_one_step_a_beat` says how it moves.
spec fn Sheet.place(self, section: Section, beat: Beat) -> Int {
  claim 0 <= result < @steps(section.pattern).size

  (beat - section.pattern_began).floor_mod(@steps(section.pattern).size)
}

pub spec fn Sheet.lights_at(self, section: Section, beat: Beat) -> Text {
  @steps(section.pattern)[@place(section, beat)].cue
}

// Whether this beat has the last step of its pattern, or the last before a bar.
pub spec fn Sheet.ends_phrase(self, section: Section, beat: Beat) -> Bool {
  steps = @steps(section.pattern)
  next = @place(section, beat) + 1
  next == steps.size or steps[next].starts_phrase
}

fn Sheet.step(self, section: Section, beat: Beat) -> Step {
  claim result == @steps(section.pattern)[@place(section, beat)]

  steps = @patterns.get(section.pattern) else return dark
  steps[(beat - section.pattern_began).floor_mod(steps.size)]
}

pub fn Sheet.cue(self, section: Section, beat: Beat) -> Text { @step(section, beat).cue }

// Returns whether a phrase ends just as this beat begins, so that a change there cuts nothing
// short.
pub fn Sheet.is_between_phrases(self, section: Section, beat: Beat) -> Bool {
  claim every before: Beat {
    if before + 1 == beat { result == @ends_phrase(section, before) }
  }

  @step(section, beat).starts_phrase
}

// A pattern begins with its first step, takes each in turn, and goes back to the top after the
// last.
pub proof fn a_pattern_takes_one_step_a_beat(
  sheet: Sheet,
  section: Section,
  beat: Beat,
  next: Beat,
) {
  require next == beat + 1

  claim sheet.place(section, section.pattern_began) == 0

  spec following = sheet.place(section, beat) + 1
  claim sheet.place(section, next)
    == if following < sheet.steps(section.pattern).size { following } else { 0 }
}
