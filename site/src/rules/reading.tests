import ./clock
import ./fixtures { stamps_after_names, stamps_in }
import ./transcript { Span, speakers, text_of }

test "a transcript has the spoken words, and nothing else" {
  source = "[00:10] Ann: We left[00:12].\r\nIt rained.\n\nANN: A lot.\nTom  0:20\nDid it?"
  tape = read(source)
  expect text_of(tape.words) == "We left. It rained. A lot. Did it?"
  expect speakers(tape.words) == ["ANN", "TOM"]
  expect tape.words.map(word => word.turn) == [0, 0, 0, 0, 0, 0, 1, 1]
  expect tape.paragraphs().map(span => span.start) == [0, 4, 6]
  expect stamps_in(source) == [(0, 10), (2, 12), (6, 20)]
}

test "a stamp that runs backward is refused, with its line" {
  expect read("[2:00] One.\n\n[1:00] Two.") fails BackwardStamp {
    line_number: 3,
    seconds: 60,
    previous: 120,
  }
}

test "bare stamps go on past ten minutes" {
  expect stamps_in("09:50 so we\n10:05 went home") == [(0, 590), (2, 605)]
  expect stamps_in("[0:10] Ann:\n4:30 was early.") == [(0, 10)]
}

test "once a stamp has followed a name, every time in that place is one" {
  expect read(stamps_after_names).words.size == 12
  expect stamps_in(stamps_after_names) == [(0, 590), (4, 598), (6, 615), (9, 1500)]
}

test "a time after a name is spoken until a bare stamp has been there, whatever came before" {
  opening = each("[0:10] Tom:", "00:10 Tom:", "Tom: [0:10]", "Tom (0:10):", "Tom 0:10\n", "00:10")
  source = "{opening} When?\nAnn: 4:30 was the first sailing."
  expect text_of(read(source).words) == "When? 4:30 was the first sailing."
  expect stamps_in(source) == [(0, 10)]
}

test "a range goes on through the stamps within it, and ends before a later one" {
  expect stamps_in("[0:00 - 0:10] a [0:04] b [0:10] c\nTom: 00:30 d")
    == [(0, 0), (1, 4), (2, 10), (3, 10), (3, 30)]
  expect stamps_in("[0:00 - 0:10] a [0:10 - 0:30] b [0:12 - 0:15] c")
    == [(0, 0), (1, 10), (2, 12), (3, 15)]
  expect stamps_in("0:01 --> 0:09\n[0:02 - 0:04] a [0:06] b")
    == [(0, 1), (0, 2), (1, 4), (1, 6), (2, 9)]
}

test "a backward range is refused at its own line, whatever follows it" {
  source =
    "Hi.\n{each("[0:10 --> 0:05]", "0:10 - 0:05")}\nSo.\n{each("", "[0:20]", "[0:10 - 0:20]")}"
  expect read(source) fails BackwardStamp { line_number: 2, seconds: 5, previous: 10 }
}

test "a range on its own line lets later lines open with a stamp, as its start alone would" {
  expect text_of(read("09:40 - 09:50\nso we\n10:05 went home").words) == "so we went home"
  expect text_of(read("1:00 - 1:10\n4:30 was early.").words) == "4:30 was early."
}

test "subtitles give a stamp for each cue, and one for each silence" {
  srt = "1\n00:00:01,000 --> 00:00:04,000\nAnn: We <i>left</i>\n\n2\n00:00:03,000 --> 00:00:06,000\nat dawn.\n\n3\n00:00:20,000 --> 00:00:21,000\n1984\n"
  expect text_of(read(srt).words) == "We left at dawn. 1984"
  expect stamps_in(srt) == [(0, 1), (2, 3), (4, 6), (4, 20), (5, 21)]

  vtt = read("WEBVTT\n\nNOTE hello\n\n00:01.000 --> 00:02.000 align:start\n<v ann lee>Hello.</v>")
  expect (text_of(vtt.words), speakers(vtt.words)) == ("Hello.", ["ANN LEE"])
}

test "in subtitles, bare stamps go on after names, but not at the start of a line" {
  expect stamps_in("09:00 --> 11:00\nAnn: 09:50 So.\nTom: 10:05 Yes.")
    == [(0, 540), (0, 590), (1, 605), (2, 660)]
  expect text_of(read("09:00 --> 11:00\n09:50 so\n10:05 it was").words) == "so 10:05 it was"
}

test "labels aren't names if only half of the cues have one" {
  cues = ["Ann: We asked her, and", "she said: no.", "So we left", "at dawn."]
  tape = read(cues.map(cue => "00:01.000 --> 00:01.000\n{cue}").join("\n\n"))
  expect tape.words.size == 12 and speakers(tape.words) == ["ANN"]
}

test "a label is a name without its stamps, and ends at the first colon and space" {
  cues = [
    "[0:01] tom  baker: Ann: go.",
    "al (0:02): 4:30 - 5:00",
    ": so",
    "jo: 09:50 Hi.",
    "bo: 10:15",
    "cy: \nBye.",
  ]
  times = ["0:00", "0:02", "0:03", "0:04", "10:00", "11:00", "12:00"]
  source = List.filled_by(6, at => "{times[at]} --> {times[at + 1]}\n{cues[at]}").join("\n\n")
  expect transcript.turns(read(source).words).map(turn => "<{turn.speaker}> {turn.text}")
    == ["<TOM BAKER> Ann: go.", "<AL> 4:30 - 5:00: so", "<JO> Hi.", "<CY> Bye."]
  expect stamps_in(source).map(stamp => stamp.1) == [0, 1, 2, 2, 3, 4, 590, 600, 615, 660, 720]
}

test "whole sentences stop at an aside and at another speaker" {
  tape = read("Ann: Yes. [laughs] Mrs. Bain was—\nTom: Was what?")
  expect tape.whole_sentences(Span { start: 3, end: 4 }) == Span { start: 2, end: 5 }
}

test "an aside is a sentence by itself, unless it's inside one" {
  tape = read("Ann: [long pause] Well, I [laughs] left.")
  expect tape.words.filter(word => word.ends_sentence).map(word => word.text) == ["pause]", "left."]
}

test "a long speech is broken into paragraphs between sentences" {
  expect read("One two three four five six seven. ".repeat(20))
      .paragraphs()
      .map(span => span.size())
    == [126, 14]
  expect read("and so ".repeat(150)).paragraphs().map(span => span.size()) == [240, 60]
}

test "a long paragraph is broken by its punctuation, and not by where its turn's speech ends" {
  speech = "and so ".repeat(60).trim()
  expect read("{speech} [laughs]").paragraphs().map(span => span.size()) == [121]
  expect read("{speech}. [laughs]").paragraphs().map(span => span.size()) == [120, 1]
}

type Piece = word(u8) | full_stop(u8) | stamp(u8) | new_line | speaker(Bool)

test "every word, speaker and stamp that's written is read back" (pieces: List<Piece>) {
  var source = "", said = List<(Text, Text)>(), stamped = List<(Int, Int)>()
  var seconds = 0, name = "SPEAKER"
  for piece in pieces {
    match piece {
      :word(n) | :full_stop(n) => {
        text = if piece is :word(_) { "wörd{n}" } else { "End{n}." }
        source.add(" {text}")
        said.push((name, text))
      }
      :stamp(elapsed) => {
        seconds += elapsed
        source.add("[{clock.write(seconds)}]")
        stamped.push((said.size, seconds))
      }
      :new_line => source.add("\n")
      :speaker(is_ann) => {
        name = if is_ann { "ANN" } else { "TOM" }
        source.add("\n{name}: ")
      }
    }
  }

  expect read(source).words.map(word => (word.speaker, word.text)) == said
  expect stamps_in(source) == stamped
}

type Layout = bracketed | before_name | after_name | in_heading | own_line | opens_line
type Timing = minutes | hours | frames
type TurnLength = Int where 0 <= it <= 1500
type TurnLengths = List<TurnLength> where it.size <= 30

fn written(seconds: Int, timing: Timing) -> Text {
  match timing {
    :minutes => clock.write(seconds).pad_start(5, '0')
    :hours => clock.write(seconds, with_hours: true)
    :frames => "{clock.write(seconds, with_hours: true).pad_start(8, '0')}:12"
  }
}

test "wherever an interview puts its stamps, they're read to its end" (
  layout: Layout,
  timing: Timing,
  lengths: TurnLengths,
) {
  var source = "", said = List<(Text, Text)>(), stamped = List<(Int, Int)>(), seconds = 0
  for turn, length in lengths {
    (name, time) = (if turn % 2 == 0 { "ANN" } else { "TOM BAKER" }, written(seconds, timing))
    source.add(match layout {
      :bracketed => "{name}: [{time}]"
      :before_name => "{time} {name}:"
      :after_name => "{name}: {time}"
      :in_heading => "{name}  {time}\n"
      :own_line => "{time}\n{name}:"
      :opens_line => "{name}:\n{time}"
    })

    source.add(" by 4:30\n")
    stamped.push((said.size, seconds))
    said += [(name, "by"), (name, "4:30")]
    seconds += length
  }

  expect read(source).words.map(word => (word.speaker, word.text)) == said
  expect stamps_in(source) == stamped
}

table Link    | text: Str {
  hyphen      | "-"
  two_hyphens | "--"
  en_dash     | "–"
  em_dash     | "—"
  arrow       | "->"
  long_arrow  | "-->"
  arrow_sign  | "→"
}

type RangeLayout = before_name | after_name | in_heading | touching | own_line
type Pause = Int where 0 <= it <= 400

// It begins `delay` after the middle of the one before, and so may overlap that one's end.
data Passage {
  layout: RangeLayout,
  link: Link,
  is_spaced: Bool,
  delay: Pause,
  first_half: Pause,
  second_half: Pause,
  has_middle_stamp: Bool,
}

type Passages = List<Passage> where it.size <= 12

fn Passage.heading(self, start: Str, end: Str) -> Text {
  range = if @is_spaced { "{start} {@link.text} {end}" } else { "{start}{@link.text}{end}" }
  match @layout {
    :before_name => "\n[{range}] Ann: "
    :after_name => "\nAnn: [{range}] "
    :in_heading => "\nAnn ({range}): "
    :touching => "[{range}]"
    :own_line if @link is :arrow | :long_arrow | :arrow_sign => "\n({range})\n"
    :own_line => "\n{range}\n"
  }
}

test "however a range is written, its words play within it" (passages: Passages, timing: Timing) {
  var source = "", ranges = List<(Int, Int)>(), middle = 0
  for passage in passages {
    start = middle + passage.delay
    middle = start + passage.first_half
    end = middle + passage.second_half
    stamp = if passage.has_middle_stamp { "[{written(middle, timing)}]" } else { "" }
    source.add(passage.heading(written(start, timing), written(end, timing)))
    source.add("we {stamp}\n\nswam.")
    ranges.push((start, end))
  }

  tape = read(source)
  expect text_of(tape.words) == passages.map(_ => "we swam.").join(" ")

  // Until Ann is named, it's someone else who speaks, and she may talk over them.
  first_named = passages.find_where(passage => passage.layout is not (:touching | :own_line))
  for index, (start, end) in ranges {
    next_start = if first_named == index + 1 {
      end
    } else {
      ranges.get(index + 1).map(next => next.0) else end
    }

    expect tape.stamps.time_at(2 * index, :start).text() == clock.write(start)
    expect tape.stamps.time_at(2 * index + 2, :end).text() == clock.write(min(end, next_start))
  }
}

// A plain name is one that's recognized in any transcript.
table Caller | label: Str                   | speaker: Str                 | is_plain: Bool {
  plain      | "Ann Lee"                    | "ANN LEE"                    | true
  lower_case | "tom baker"                  | "TOM BAKER"                  | false
  pronouns   | "Jo Park (she/her)"          | "JO PARK (SHE/HER)"          | false
  phone      | "+1 555-0100"                | "+1 555-0100"                | false
  address    | "éva@radio.example"          | "ÉVA@RADIO.EXAMPLE"          | false
  long       | "Lee, Al | Desk 3:B Of Five" | "LEE, AL | DESK 3:B OF FIVE" | false
}

data Cue { caller: Caller?, is_italic: Bool }
type Cues = List<Cue> where it.size <= 12

test "in subtitles, each word goes to the person who said it" (cues: Cues) {
  labeled = cues.count(cue => cue.caller is not none)
  are_names = labeled >= 2 and labeled > cues.size - labeled
  var source = "", said = List<(Text, Text)>(), name = "SPEAKER"
  for index, cue in cues {
    var line = "by 4:30"
    if cue.caller is some(caller) {
      line = "{caller.label}: {line}"
      if are_names or caller.is_plain {
        name = caller.speaker
      } else {
        for word in "{caller.label}:".words() { said.push((name, word)) }
      }
    }

    if cue.is_italic { line = "<i>{line}</i>" }
    source.add("take: {index}\r\n{clock.write(index)} --> {clock.write(index + 1)}\r\n")
    source.add("{line}\r\nshe said: no.\r\n\r\n")
    for word in ["by", "4:30", "she", "said:", "no."] { said.push((name, word)) }
  }

  expect read(source).words.map(word => (word.speaker, word.text)) == said
}

// Each place where a name can be written.
table NamePlace | pattern: Str {
  before_colon  | "#: So."
  before_stamp  | "# 0:05\nSo."
  in_label      | "0:01 --> 0:02\n#: So.\n\n0:02 --> 0:03\n#: So."
  in_voice      | "0:01 --> 0:02\n<v #>So."
}

test "a name that looks the same is one speaker, however and wherever it's typed" {
  name = each("Éva", "E\u{301}va", "ÉVA") + each(" ", "  ", "\u{a0}") + each("O'Neil", "O’Neil")
  expect speakers(read(each(NamePlace.all).pattern.replace("#", name)).words) == ["ÉVA O'NEIL"]
}
