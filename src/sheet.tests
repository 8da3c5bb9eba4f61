fn playing(pattern: Name, began: Beat) -> Section {
  Section { first_beat: began, starts_at: 0, tempo: 120, pattern, pattern_began: began }
}

test "a pattern repeats from the beat on which it began" {
  sheet = parse("# Elm House\n\ntwinkle: red #00ff00 blue | white off\r\nchase: a")
  section = playing("twinkle", 10)
  expect [10, 11, 14, 15].map(beat => sheet.cue(section, beat)) == ["red", "#00ff00", "off", "red"]
  expect [11, 12, 13, 14, 15, 18].map(beat => sheet.is_between_phrases(section, beat))
    == [false, false, true, false, true, true]
}

test "a house is dark through a pattern that it doesn't know, and can leave it on any beat" {
  sheet = parse("twinkle: red green")
  expect not sheet.knows("chase")
  expect sheet.cue(playing("chase", 0), 3) == "off"
  expect sheet.is_between_phrases(playing("chase", 0), each(1..5))
}

test "a mistake is reported with its line" {
  expect parse("\ntwinkle") fails BadLine { number: 2, mistake: :no_colon }
  expect parse(each("Twinkle: a", ": a", "../up: a")) fails BadLine { mistake: :bad_name, .. }
  expect parse("a: x\na: y") fails BadLine { number: 2, mistake: :repeated }
  expect parse(each("a:", "a: x |", "a: x || y")) fails BadLine { mistake: :empty_phrase, .. }
  expect parse("a: x\u{1b}[2J") fails BadLine { mistake: :unprintable, .. }
}

test "phrases end just where the sheet has its bars" (first: u8, others: List<u8>) {
  lengths = ([first] + others).map(length => Int(length) % 5 + 1)
  sheet = parse("song: " + lengths.map(length => "la ".repeat(length)).join("| "))
  var beat = 7
  for length in lengths + lengths {
    for offset in 0..length {
      expect sheet.is_between_phrases(playing("song", 7), beat + offset) == (offset == 0)
    }

    beat += length
  }
}

test "the cues are the sheet's words in order, wherever its bars are" (bars: List<Bool>) {
  var text = "other: x\nsong: 0"
  for index, has_bar in bars {
    text.add(if has_bar { "|{index + 1}" } else { " {index + 1}" })
  }

  sheet = parse("{text}\nlast: y")
  length = bars.size + 1
  for played in 0..2 * length {
    expect sheet.cue(playing("song", 7), 7 + played) == "{played % length}"
  }
}

test "no text makes the parser panic" (text: Text) {
  _ = parse(each("", "a:") + text) catch _ { return }
}

fn cues_of(text: Str, pattern: Name) -> List<Text> {
  (parse(text).patterns.get(pattern) else panic("{pattern} isn't there")).map(step => step.cue)
}

test "a # by itself begins a comment, and a longer word is a cue" {
  expect cues_of("a: red green red green # four beats", "a") == ["red", "green", "red", "green"]
  expect cues_of("a: #ff0000 #note ## x# # eight | beats |", "a")
    == ["#ff0000", "#note", "##", "x#"]
  expect cues_of(each("a: x #", "a: x #|y", "a: x\t#\t\u{1b}", "#a: y\na: x"), "a") == ["x"]
  expect parse(each("chase: # to do", "chase:#", "chase: x |# y")) fails BadLine {
    number: 1,
    mistake: :empty_phrase,
  }
}

test "CR ends a line, and so does CR LF, once" {
  expect cues_of("# Elm\rtwinkle: red green\rchase: porch\r", "twinkle") == ["red", "green"]
  expect parse("# Elm\r\ntwinkle: red green\rchase: # to do\n") fails BadLine {
    number: 3,
    mistake: :empty_phrase,
  }

  expect parse("\r\r\n\n\rtwinkle") fails BadLine { number: 5, mistake: :no_colon }
}

test "a no-break space parts two cues" {
  expect cues_of("a: red\u{a0}green red\u{3000}green", "a") == ["red", "green", "red", "green"]
}

// All of Unicode's White_Space but CR and LF.
const spaces = "\t\u{b}\u{c} \u{85}\u{a0}\u{1680}\u{2000}\u{2001}\u{2002}\u{2003}\u{2004}\u{2005}"
  + "\u{2006}\u{2007}\u{2008}\u{2009}\u{200a}\u{2028}\u{2029}\u{202f}\u{205f}\u{3000}"

// One way to write a line of a sheet. Each number picks from a list of choices.
data Layout {
  cues: List<(u8, Bool)>,  // After the first, each with whether a bar comes before it.
  space: u8,
  is_padded: Bool,
  comment: Text?,
  line_above: u8,
  ending: u8,
}

fn pick<T: Copy>(choices: [T], number: u8) -> T { choices[Int(number) % choices.size] }

test "a sheet has just the cues and phrases that were meant, however it's laid out" (
  layouts: List<Layout>,
) {
  var text = "", meant = Map<Name, Pattern>()
  for index, layout in layouts {
    space = "{pick(spaces.char_list(), layout.space)}"
    pad = if layout.is_padded { space } else { "" }
    ending = pick<Text>(["\n", "\r\n", "\r"], layout.ending)
    text.add(pick<Text>(["", "{pad}{ending}", "{pad}#p{index}: x{ending}"], layout.line_above))

    var steps: List<Step> = [Step { cue: "on", starts_phrase: true }]
    text.add("{pad}p{index}{pad}:{pad}on")
    for (choice, starts_phrase) in layout.cues {
      cue = pick<Text>(["red", "#ff0000", "#note", "##", "c#", "a:#", "grün"], choice)
      text.add(if starts_phrase { "{pad}|{pad}{cue}" } else { "{space}{cue}" })
      steps.push(Step { cue, starts_phrase })
    }

    if layout.comment is some(comment) {
      text.add("{space}#{space}{comment.replace("\r", "|").replace("\n", ":")}")
    }

    text.add("{pad}{ending}")
    meant["p{index}"] = steps
  }

  expect parse(text).patterns == meant
}
