import ./names { Names }
import ./stamps { Stamps }

pub data Word {
  text: Text,
  // Names are kept in capitals, so that Ann and ANN are one person.
  speaker: Text,
  // The speaker's name in the transcript's text, whatever they've been called since.
  written_name: Text,
  // This goes up by one whenever the speaker changes.
  turn: Size,
  follows_blank_line: Bool,
  starts_paragraph: Bool = false,
  ends_sentence: Bool = false,
  // It begins a turn, but goes on with a sentence that someone else interrupted.
  resumes_sentence: Bool = false,
  // The positions of its sentence's first and last words. Others may speak between them.
  first_of_sentence: Size = 0,
  last_of_sentence: Size = 0,
}

// The words from `start` up to, but not including, `end`. It's never empty.
pub data Span { start: Size, end: Size } where start < end

pub fn Span.size(self) -> Size { @end - @start }

pub fn Span.has(self, position: Int) -> Bool { @start <= position < @end }

pub fn Span.positions(self) -> List<Size> { List.filled_by(@size(), at => @start + at) }

pub fn Span.overlap(self, other: Span) -> Span? {
  claim every position: Int {
    (result is some(both) and both.has(position)) == (@has(position) and other.has(position))
  }

  (start, end) = (max(@start, other.start), min(@end, other.end))
  if start < end { Span { start, end } } else { none }
}

pub data Transcript { words: List<Word>, stamps: Stamps, names: Names = Map() }

// No word or stamp has changed. A word goes to the name that's given for its written one, if any.
pub spec fn Transcript.is_renaming_of(self, before: Transcript, given: Names) -> Bool {
  @names == given
    and @stamps == before.stamps
    and @words.size == before.words.size
    and every at, word in before.words {
      @words[at].text == word.text
        and @words[at].written_name == word.written_name
        and @words[at].speaker == (given.get(word.written_name) else word.written_name)
    }
}

// In the order that they first speak.
pub fn speakers(words: [Word]) -> List<Text> {
  claim every word in words { result.has(word.speaker) }
  claim every speaker in result {
    any word in words { word.speaker == speaker }
  }

  var found = List<Text>()
  for word in words {
    if not found.has(word.speaker) { found.push(word.speaker) }
  }

  found
}

// The flags go by turns, to tell whether someone else spoke in a cut.
pub spec fn are_turns_numbered(words: [Word]) -> Bool {
  every at in 1..words.size {
    words[at].turn
      == words[at - 1].turn + if words[at].speaker == words[at - 1].speaker { 0 } else { 1 }
  }
}

pub fn starts_turn(words: [Word], position: Size) -> Bool {
  position == 0 or words[position - 1].turn != words[position].turn
}

pub fn text_of(words: [Word]) -> Text { words.map(word => word.text).join(" ") }

// A mark such as "..." that stands alone is a word only where it opens a turn.
pub fn is_lone_mark(text: Str) -> Bool { text.bytes.all(byte => ".,;:?!".has(byte)) }

// The words in a form that doesn't depend on who says them, so each lone mark is closed up.
pub fn Transcript.wording(self) -> Text { closed_up(@words.map(word => word.text)) }

fn closed_up(texts: [Text]) -> Text {
  texts.map(text => if is_lone_mark(text) { text } else { " {text}" }).join("")
}

pub fn Transcript.starts_sentence(self, position: Size) -> Bool {
  starts_turn(@words, position) or @words[position - 1].ends_sentence
}

// Widens a span to the sentences that it touches, and never into another speaker's turn.
pub fn Transcript.whole_sentences(self, span: Span) -> Span {
  var start = span.start, end = span.end
  while not @starts_sentence(start) { start -= 1 }
  while end < @words.size and not @starts_sentence(end) { end += 1 }
  Span { start, end }
}

pub fn Transcript.sentences(self) -> List<Span> { @split_before(at => @starts_sentence(at)) }

pub fn Transcript.paragraphs(self) -> List<Span> {
  @split_before(at => @words[at].starts_paragraph)
}

fn Transcript.split_before(self, is_start: fn(Size) -> Bool) -> List<Span> {
  var spans = List<Span>(), start = 0
  for end in 1..=@words.size {
    if end == @words.size or is_start(end) {
      spans.push(Span { start, end })
      start = end
    }
  }

  spans
}

pub data Turn { speaker: Text, text: Text }

// Every word in order and nothing else, with a new line and a name wherever the speaker changes.
pub spec fn dialogue(words: [Word]) -> [u8] {
  last = words.last() else return ""
  rest = words[..words.size - 1]
  previous = rest.last() else return "{last.speaker}: {last.text}"
  if previous.speaker == last.speaker {
    dialogue(rest) + " {last.text}"
  } else {
    dialogue(rest) + "\n{last.speaker}: {last.text}"
  }
}

pub spec fn as_lines(found: [Turn]) -> [u8] {
  found.map(turn => "{turn.speaker}: {turn.text}").join("\n")
}

pub fn turns(words: [Word]) -> List<Turn> {
  claim as_lines(result) == dialogue(words)

  var found = List<Turn>()
  for at, word in words {
    invariant as_lines(found) == dialogue(words[..at])
    invariant (found.size == 0) == (at == 0)
    invariant if at > 0 { found[found.size - 1].speaker == words[at - 1].speaker }

    if edit found.last() is some(turn) and turn.speaker == word.speaker {
      turn.text.add(" {word.text}")
    } else {
      found.push(Turn { speaker: word.speaker, text: word.text })
    }
  }

  found
}
