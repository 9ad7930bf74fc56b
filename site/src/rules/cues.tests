import ./fixtures { stamps_in }
import ./reading
import ./scanner { BackwardStamp }
import ./transcript

fn heard_in(source: Str) -> Text {
  turns = transcript.turns(reading.read(source).words)
  turns.map(turn => "<{turn.speaker}> {turn.text}").join(" ")
}

test "one line of times doesn't cost an interview its other paragraphs" {
  source = "Ann: Before.\n0:03 --> 0:07\nWe lost it.\n\nAll of it.\n\n[0:30] Tom: And then?"
  expect heard_in(source) == "<ANN> Before. We lost it. All of it. <TOM> And then?"
  expect stamps_in(source) == [(1, 3), (7, 7), (7, 30)]
}

test "a stamp inside a cue still can't be later than its end" {
  expect reading.read("0:03 --> 0:07\nWe left at\n4:30") fails BackwardStamp { .. }
}

test "a cue that ends before it starts is refused at its own line" {
  expect reading.read("1\n0:10 --> 0:05\nHello\n\n2\n0:12 --> 0:14\nthere") fails BackwardStamp {
    line_number: 2,
    seconds: 5,
    previous: 10,
  }
}

test "a cue's words may be on its line of times, or after a blank one" {
  source = each(
    "00:01.000 --> 00:04.000  Ann: We lost\nit.",
    "WEBVTT\nKind: captions\n\n00:01.000 --> 00:04.000 align:start line:0%\n \nAnn: We lost it.",
    "1\n\n00:00:01,000 --> 00:00:04,000  X1:40 X2:600\n\nAnn: We lost\n\nit.",
    "Ann:\n0:01 --> 0:04\nWe lost it.",
  )
  expect heard_in(source) == "<ANN> We lost it."
  expect stamps_in(source) == [(0, 1), (3, 4)]
}

test "angle brackets that aren't a tag keep their words" {
  said = each("if x < 5 and y > 3", "under <5 or over >9", "I <3 it >>", "<I can't hear you>")
  expect heard_in("0:01 --> 0:02\n<i>{said}</i>") == "<SPEAKER> {said}"
}

test "a character that subtitles have to escape is read as itself" {
  expect heard_in("WEBVTT\n\n0:01 --> 0:02\n<v Jos&#233;>R&amp;D isn&#39;t&nbsp;cheap.&nbsp;")
    == "<JOSÉ> R&D isn't cheap."
}

test "a voice counts wherever it is on a line, and whatever its classes" {
  tom = each("\n<v.first.loud Tom>", "</v><v Tom>", " <v\tTom >", "\n<i><v Tom>")
  expect heard_in("0:01 --> 0:02\n<v Ann>Hi.{tom}I sank it.") == "<ANN> Hi. <TOM> I sank it."
}

test "what follows a voice's tag is that voice's speech" {
  source = "WEBVTT\n\n00:01.000 --> 00:04.000\n<v Ann>Look: we lost it."
  expect heard_in(source) == "<ANN> Look: we lost it." and stamps_in(source) == [(0, 1), (4, 4)]
}

test "a cue's number isn't a word, though no blank line comes before it" {
  (first, second) =
    ("1\n00:00:01,000 --> 00:00:04,000\nAnn: We lost\n2\n", "00:00:04,000 --> 00:00:06,000")
  expect heard_in("{first}{second}\nthe boat.") == "<ANN> We lost the boat."
  expect stamps_in("{first}{second}\nthe boat.") == [(0, 1), (2, 4), (4, 6)]
  expect heard_in("{first}\n2\n{second}\nof them.") == "<ANN> We lost 2 of them."
}

test "a number that isn't the one that's due is a word" {
  source =
    "1\n00:00:01,000 --> 00:00:04,000\nAnn: We lost\n3\n00:00:04,000 --> 00:00:06,000\nthe boat."
  expect heard_in(source) == "<ANN> We lost 3 the boat."
  expect stamps_in(source) == [(0, 1), (3, 4), (5, 6)]
}

test "a time straight after a voice's tag is a stamp only if nobody would say it that way" {
  cue = "WEBVTT\n\n00:01.000 --> 00:09.000\n<v Ann>"
  expect heard_in("{cue}00:03 We lost it.") == "<ANN> We lost it."
  expect stamps_in("{cue}00:03 We lost it.") == [(0, 1), (0, 3), (3, 9)]
  expect heard_in("{cue}4:30 was early.") == "<ANN> 4:30 was early."
  expect stamps_in("{cue}4:30 was early.") == [(0, 1), (3, 9)]
}

type Voice = ann | tom | jo
type Place = in_cue | on_times_line | after_blank_line

table Naming    | before: Str | after: Str {
  label         | "\n"        | ": "
  voice         | "<v "       | ">"
  classed_voice | "<v.loud "  | ">"
}

table Markup | open: Str                | close: Str {
  plain      | ""                       | ""
  italic     | "<i>"                    | "</i>"
  font       | "<font color=\"#fff\">"  | "</font>"
  language   | "<lang en-GB>"           | "</lang>"
  timed      | "<00:00:01.500><c.blue>" | "</c>"
}

table Remark | text: Str {
  plain      | "we sail"
  number     | "in 1984"
  less       | "x < 5"
  more       | "y > 3"
  note       | "Note the style"
  signs      | "AT&T isn't café"
}

// Whether each character that isn't a plain letter or digit is written as a reference.
type Escaping = none_escaped | by_name | decimal | hexadecimal

table entity_name(character: Char) -> Str? {
  '&'  => "amp"
  '<'  => "lt"
  '>'  => "gt"
  ' '  => "nbsp"
  'é'  => "eacute"
  '\'' => "apos"
  else => none
}

fn escaped(text: Str, escaping: Escaping) -> Text {
  text.char_list()
    .map(character => match (escaping, entity_name(character)) {
      (:none_escaped, _) | (_, none) => "{character}"
      (:by_name, some(name)) => "&{name};"
      (:decimal, _) => "&#{Int(character)};"
      (:hexadecimal, _) => "&#x{Int(character).hex(2)};"
    })
    .join("")
}

data Phrase { name: (Voice, Naming)?, markup: Markup, remark: Remark, escaping: Escaping }
data Cue { place: Place, has_note: Bool, is_numbered: Bool, first: Phrase, second: Phrase? }

// Text with no cue in it is prose.
type Cues = List<Cue> where 1 <= it.size <= 8

test "however subtitles are laid out, every word is kept for whoever said it" (
  drawn: Cues,
  has_header: Bool,
) {
  var source = if has_header { "WEBVTT - harbor\nLanguage: en\n\nSTYLE\n::cue \{}\n\n" } else { "" }
  var said = List<(Text, Text)>(), speaker = "SPEAKER"
  for index, cue in drawn {
    if cue.has_note { source.add("NOTE Ann: check\nthis one\n\n") }
    if cue.is_numbered {
      source.add(if has_header { "intro\n" } else { "{index + 1}\n" })
    }

    source.add("0:0{index} --> 0:0{index + 1}")
    source.add(match cue.place {
      :in_cue => " align:start\n"
      :on_times_line => " "
      :after_blank_line => "\n\n"
    })

    for phrase in [some(cue.first), cue.second].filter_map(it => it) {
      if phrase.name is some((voice, naming)) {
        speaker = voice.name.upper_ascii()
        source.add("{naming.before}{speaker}{naming.after}")
      }

      text = escaped(phrase.remark.text, phrase.escaping)
      source.add("{phrase.markup.open}{text}{phrase.markup.close} ")
      for word in phrase.remark.text.words() { said.push((speaker, word)) }
    }

    source.add("\n\n")
  }

  expect reading.read(source).words.map(word => (word.speaker, word.text)) == said
}

// Each would be a name, a label or a time if it opened a line with no voice.
table Lookalike | text: Str {
  name          | "Look: we lost it."
  full_name     | "Tom Lee: no."
  label         | "she said: no."
  heading       | "Okay 4:30"
  after_time    | "4:30 Tom: no."
  time          | "10:30"
}

type VoicedCues = List<List<(Voice, Markup, Lookalike)>> where 1 <= it.size <= 5

test "nothing after a voice on its line is taken for a name, whatever it looks like" (
  drawn: VoicedCues,
) {
  var source = "WEBVTT\n", said = List<(Text, Text)>()
  for index, phrases in drawn {
    source.add("\n0:0{index} --> 0:0{index + 1}\n")
    for (voice, markup, remark) in phrases {
      source.add("<v {voice.name}>{markup.open}{remark.text}{markup.close}</v>")
      for word in remark.text.words() { said.push((voice.name.upper_ascii(), word)) }
    }

    source.add("\n")
  }

  expect reading.read(source).words.map(word => (word.speaker, word.text)) == said
}

// A cue's last line may be a number that's spoken, even the next cue's.
type Small = Int where 0 <= it <= 6
data NumberedCue { has_words: Bool, spoken_number: Small?, has_blank_line: Bool }
type NumberedCues = List<NumberedCue> where 1 <= it.size <= 5

test "numbered cues have just their spoken words, with or without blank lines between them" (
  drawn: NumberedCues,
  first_number: Small,
) {
  var source: Text = each("", "\u{feff}", "WEBVTT\n"), said = List<Text>()
  for index, cue in drawn {
    source.add("{first_number + index}\r\n0:0{index} --> 0:0{index + 1}\r\n")
    for word in [if cue.has_words { some("so") } else { none }, cue.spoken_number.map(n => "{n}")] {
      text = word else continue
      source.add("{text}\r\n")
      said.push(text)
    }

    if cue.has_blank_line { source.add("\r\n") }
  }

  expect reading.read(source).words.map(word => word.text) == said
}

table Timed | pattern: Str {
  cue       | "A --> B"
  range     | "[A - B] so"
  stamp     | "so [A] so"
  blank     | ""
}

type Minute = Int where 0 <= it <= 9

test "a refusal names a line that has the time that goes back" (
  drawn: List<(Timed, Minute, Minute)>,
) {
  lines = drawn.map(((timed, a, b)) => timed.pattern.replace("A", "{a}:00").replace("B", "{b}:00"))
  refusal = refusal_of(lines.join("\n")) else return
  expect lines[refusal.line_number - 1].contains(clock.write(refusal.seconds))
}

fn refusal_of(source: Str) -> BackwardStamp? {
  _ = reading.read(source) catch refusal { return refusal }
  none
}
