import random
import ./clips { Quote, Recording }
import ./fixtures { recording_of }
import ./flags { Flag }
import ./parts { Part }
import ./transcript { Span }

test "a full stop, a question or an exclamation ends a sentence" {
  expect ends_sentence(each("home.", "home?", "home!", "home.”", "I.", "1984."), "Then")
}

test "titles, initials and trailing off don't end a sentence" {
  expect not ends_sentence(each("Mrs.", "J.", "well...", "well…", "home,", "home"), "Bain")
  expect not ends_sentence("a.m.", "every")
  expect not ends_sentence("now?”", "she")
}

test "a speaker who stops has finished, unless they were cut off" {
  expect ends_sentence("home", none)
  expect not ends_sentence(each("was—", "was--", "was,"), none)
}

test "only the word I goes on with a sentence, and only after a comma" {
  expect resumes_with_i(each("say,", "say,”"), each("I", "I,", "I...", "I'm", "I’d", "“I"))
  expect not resumes_with_i("say,", each("It", "Ivy’s", "I-95", "I.B.M.", "We"))
  expect not resumes_with_i(each("say", "say.", "say;", "say—"), "I")
}

table Opening | text: Str {
  pronoun     | "I saw"
  name        | "Dennis saw"
  quoted      | "“Mrs. Bain saw"
  inaudible   | "[inaudible] saw"
  supplied    | "[The mayor] saw"
}

// Each of these looks as if it might have the end of a sentence in it.
table Phrase | text: Str {
  plain      | "the boat"
  title      | "Dr. Lee"
  bracketed  | "(Col. Lee)"
  initial    | "J. Lee"
  initials   | "J.R. Lee"
  country    | "the U.S. Army"
  suffix     | "King Jr. Day"
  date       | "Sept. 11"
  hour       | "at 5 p.m. Tuesday"
  aside      | "the [laughs] boat"
}

// How a speaker breaks off for someone else's remark, and takes up again.
table Interruption | before: Str     | after: Str {
  bare             | ""              | ""
  comma            | ","             | ""
  dash             | "—"             | ""
  dashes           | " --"           | "-- "
  dots             | "..."           | "..."
  crosstalk        | ", [crosstalk]" | ""
  then_i           | ","             | "I left "
  then_i_had       | ","             | "I'd left "
}

data Stretch { phrase: Phrase, interruption: Interruption? }
type Stretches = List<Stretch> where it.size <= 3
data Sentence { opening: Opening, stretches: Stretches, ends_abbreviated: Bool, is_answered: Bool }
type Sentences = List<Sentence> where it.size <= 5

data Written {
  source: Text = "Ann:",
  is_first: List<Bool> = [],
  is_last: List<Bool> = [],
  // For each word, the position at which its sentence begins.
  sentences: List<Int> = [],
  open_sentence: Int = 0,
}

fn Written.say(edit self, text: Str, opens: Bool = false, closes: Bool = false) {
  @source.add(" {text}")
  size = text.words().list().size
  if opens { @open_sentence = @sentences.size }
  @sentences += List.filled(size, @open_sentence)
  @is_first += List.filled_by(size, at => opens and at == 0)
  @is_last += List.filled_by(size, at => closes and at == size - 1)
}

fn Written.hear_from_tom(edit self) {
  interrupted = @open_sentence
  @source.add("\nTom:")
  @say("Mm-hm.", opens: true, closes: true)
  @source.add("\nAnn:")
  @open_sentence = interrupted
}

fn written_out(drawn: Sentences) -> Written {
  var written = Written {}
  for sentence in drawn {
    written.say(sentence.opening.text, opens: true)
    for stretch in sentence.stretches {
      written.say(stretch.phrase.text + (stretch.interruption?.before else ""))
      if stretch.interruption is not none { written.hear_from_tom() }
      written.say("{stretch.interruption?.after else ""}and")
    }

    written.say(if sentence.ends_abbreviated { "the U.S." } else { "home." }, closes: true)

    // After "U.S.", a name could go either way.
    if sentence.ends_abbreviated { written.say("Then we left.", opens: true, closes: true) }
    if sentence.is_answered { written.hear_from_tom() }
  }

  written
}

test "a clip is cut in midsentence just where its speaker was in the middle of one" (
  drawn: Sentences,
) {
  written = written_out(drawn)
  tape = recording_of("tape", written.source)
  expect tape.size() == written.is_first.size
  for at in 0..tape.size() {
    clip = tape.cut(Quote { recording: 1, span: Span { start: at, end: at + 1 } })
    expect (written.source, at, not clip.comes_in_midsentence(0), clip.words[0].ends_sentence)
      == (written.source, at, written.is_first[at], written.is_last[at])
  }
}

test "each word knows its sentence's first and last words" (drawn: Sentences) {
  written = written_out(drawn)
  for at, word in recording_of("tape", written.source).transcript.words {
    first = written.sentences[at]
    expect (written.source, at, word.first_of_sentence) == (written.source, at, first)
    expect word.last_of_sentence == written.sentences.find_last_where(other => other == first)
  }
}

// The end that's cut, and the position at which its sentence begins.
type Missing = start(Int) | end(Int)

fn missing_in(flag: Flag) -> Missing? {
  match flag {
    :starts_midsentence(cut) => :start(cut.sentence)
    :ends_midsentence(cut) => :end(cut.sentence)
    else => none
  }
}

// Plays one run of tape, as a clip from each of `edges` to the next.
fn expect_cuts(written: Written, tape: Recording, edges: [Int]) {
  story = List.filled_by(edges.size - 1, at => {
    span = Span { start: edges[at], end: edges[at + 1] }
    Part.clip(tape.cut(Quote { recording: 1, span }))
  })

  (start, end) = (edges[0], edges[edges.size - 1])
  heard = written.sentences[start..end]
  unbegun = written.sentences[..start].first_where(sentence => heard.has(sentence))
  unfinished = written.sentences[end..].first_where(sentence => heard.has(sentence))
  for index in 0..story.size {
    var expected = List<Missing?>()
    if index == 0 and unbegun is some(first) { expected.push(:start(first)) }
    if index == story.size - 1 and unfinished is some(first) { expected.push(:end(first)) }
    expect (written.source, edges, flags.of_part(story, index).map(missing_in))
      == (written.source, edges, expected)
  }
}

test "a run of tape is flagged just if it leaves out part of a sentence, however it's split" (
  drawn: Sentences,
) {
  written = written_out(drawn)
  tape = recording_of("tape", written.source)
  for start in 0..tape.size() {
    for end in start + 1..=min(start + 5, tape.size()) {
      expect_cuts(written, tape, [start, end])
      expect_cuts(written, tape, List.filled_by(end - start + 1, at => start + at))
    }
  }
}

// Plays the quotes as one run. A cut is on the clip that strikes the word, or else at the run's
// edge.
fn expect_cuts_at_strikes(written: Written, tape: Recording, quotes: [Quote]) {
  story = quotes.map(quote => Part.clip(tape.cut(quote)))
  var expected = Set<(Int, Missing)>()
  for heard in quotes.flat_map(quote => quote.span.positions().filter(at => quote.keeps(at))) {
    first = written.sentences[heard]
    last = written.sentences.find_last_where(other => other == first) else panic("it has a word")
    for (word, edge, missing) in [
      (first, 0, Missing.start(first)),
      (last, quotes.size - 1, Missing.end(first)),
    ] {
      if quotes.any(quote => quote.keeps(word)) { continue }
      expected.add((quotes.find_where(quote => quote.span.has(word)) else edge, missing))
    }
  }

  for index in 0..story.size {
    found = flags.of_part(story, index).filter_map(missing_in)
    own = expected.keys().filter(it => it.0 == index).map(it => it.1)
    expect (written.source, quotes, found.size, Set.of(found))
      == (written.source, quotes, own.size, Set.of(own))
  }
}

test "a run with strikes is flagged just if it lacks a sentence's first or last word" (
  drawn: Sentences,
  seed: Int,
) {
  written = written_out(drawn)
  tape = recording_of("tape", written.source)
  var rng = random.new(seed)
  for from in 0..tape.size() {
    var quotes = List<Quote>(), start = from
    while start < tape.size() and quotes.size < 3 {
      span = Span { start, end: min(start + 1 + rng.below(8), tape.size()) }
      struck = span.positions().filter(at => start < at < span.end - 1 and rng.below(2) == 0)
      quote = Quote { recording: 1, span }.with_words(span, Set.of(struck))
      quotes.push(quote else panic("its edges are kept"))
      expect_cuts_at_strikes(written, tape, quotes)
      start = span.end
    }
  }
}

// How a turn may begin and end.
table Start | text: Str {
  capital   | "We"
  lower     | "we"
  pronoun   | "I"
  dots      | "...We"
}

table Finish | text: Str {
  stop       | "left."
  bare       | "left"
  comma      | "left,"
  dash       | "left—"
  dots       | "left..."
}

// What a transcriber may put around the speech, with or without a space.
table Trimming | before: Str          | after: Str {
  plain        | ""                   | ""
  aside        | "[sighs] "           | " [crosstalk]"
  touching     | "[sighs]"            | "[crosstalk]"
  long_aside   | "(Long pause.) "     | " (Tom talks over her—)"
  two_asides   | "[sighs], (coughs) " | " [Laughs.] [door]"
  straight     | `"`                  | `"`
  curly        | "“‘"                 | "’”"
  spaced       | "« "                 | " »"
  both         | "[sighs] “"          | "” [laughs]"
}

data Turn { is_toms: Bool, opening: Trimming, start: Start, finish: Finish, closing: Trimming }
type Turns = List<Turn> where it.size <= 6

// The cuts in a clip of each stretch of whole turns. Jo speaks after each, so that none run
// together.
fn cuts_by_turn(drawn: [Turn]) -> List<List<Bool>> {
  lines = drawn.map(turn => {
    said = "{turn.opening.before}{turn.start.text} {turn.finish.text}{turn.closing.after}"
    "{if turn.is_toms { "Tom" } else { "Ann" }}: {said}\nJo: Mm-hm.\n"
  })

  tape = recording_of("tape", lines.join(""))
  turns = tape.transcript.paragraphs()
  var found = List<List<Bool>>()
  for last, to in turns {
    for from in turns[..last + 1] {
      clip = tape.cut(Quote { recording: 1, span: Span { start: from.start, end: to.end } })
      found.push(flags.of_part([:clip(clip)], 0).filter_map(missing_in).map(it => it is :start(_)))
    }
  }

  found
}

test "turns are cut just as they would be with no asides or quotation marks at their edges" (
  drawn: Turns,
) {
  plain = drawn.map(turn => Turn { ..turn, opening: :plain, closing: :plain })
  expect cuts_by_turn(drawn) == cuts_by_turn(plain)
}
