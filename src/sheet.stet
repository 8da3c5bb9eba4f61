// A house's cue sheet, which says what its lights do on each beat of the patterns that it knows.
// Each line is a pattern, with bars between its phrases:
//
//     twinkle: red green red green | white off
import ./timeline { Beat, Name, Section }

data Step { cue: Text, starts_phrase: Bool }

// One step for each beat. A pattern repeats until the street changes it.
type Pattern = List<Step> where it.size > 0 and it[0].starts_phrase

pub type Sheet { patterns: Map<Name, Pattern> }

// A house stays dark through a pattern that it doesn't know.
const dark = Step { cue: "off", starts_phrase: true }

pub table Mistake | message: Str {
  no_colon        | "expected a pattern's name, a colon and its cues"
  bad_name        | "a name must be 1 to 64 lower-case letters, digits, dashes or underscores"
  repeated        | "an earlier line has this pattern"
  empty_phrase    | "a phrase needs at least one cue"
  unprintable     | "a cue can't have control characters"
}

pub data BadLine { number: Int, mistake: Mistake }

pub fn parse(text: Str) -> Sheet {
  var patterns = Map<Name, Pattern>()
  for index, line in text.trim_prefix("\u{feff}").lines() {
    // Only a whole line can be a comment, since a cue may be a color such as #ff0000.
    if line.is_blank() or line.trim().starts_with("#") { continue }
    add_pattern(edit patterns, line) catch mistake { fail BadLine { number: index + 1, mistake } }
  }

  Sheet { patterns }
}

fn add_pattern(edit patterns: Map<Name, Pattern>, line: Str) {
  (label, some(phrases)) = line.cut(':') else fail Mistake.no_colon
  name = Name.of(label.trim()) else fail Mistake.bad_name
  if patterns.has(name) { fail Mistake.repeated }

  var steps = List<Step>()
  for phrase in phrases.split('|') {
    cues = phrase.words().list()
    if cues.is_empty() { fail Mistake.empty_phrase }
    for index, cue in cues {
      if cue.char_list().any(c => c.is_unsafe_to_print()) { fail Mistake.unprintable }
      steps.push(Step { cue, starts_phrase: index == 0 })
    }
  }

  patterns[name] = steps
}

pub fn Sheet.knows(self, pattern: Name) -> Bool { @patterns.has(pattern) }

fn Sheet.step(self, section: Section, beat: Beat) -> Step {
  steps = @patterns.get(section.pattern) else return dark
  steps[(beat - section.pattern_began).floor_mod(steps.size)]
}

pub fn Sheet.cue(self, section: Section, beat: Beat) -> Text { @step(section, beat).cue }

// Returns whether a phrase ends just as this beat begins, so that a change there cuts nothing
// short.
pub fn Sheet.is_between_phrases(self, section: Section, beat: Beat) -> Bool {
  @step(section, beat).starts_phrase
}
