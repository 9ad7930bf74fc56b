// How clicks and keys choose words in a transcript.
import ./transcript { Span, Transcript }

// `anchor` is the word where it began, and `focus` the one that it has reached. Both are selected.
pub data Selection { anchor: Size, focus: Size, awaits_last_word: Bool = false }

pub type Step = word_back | word_on | sentence_back | sentence_on

pub table step_for(key: Str) -> Step? {
  "ArrowLeft"  => :word_back
  "ArrowRight" => :word_on
  "ArrowUp"    => :sentence_back
  "ArrowDown"  => :sentence_on
  else         => none
}

pub fn Selection.span(self) -> Span {
  claim every word: Int {
    result.has(word) == (@anchor <= word <= @focus or @focus <= word <= @anchor)
  }

  Span { start: min(@anchor, @focus), end: max(@anchor, @focus) + 1 }
}

pub fn Selection.within(self, span: Span) -> Selection {
  claim span.has(result.anchor) and span.has(result.focus)

  (first, last) = (span.start, span.end - 1)
  Selection { ..self, anchor: @anchor.clamp(first, last), focus: @focus.clamp(first, last) }
}

pub fn of_span(span: Span) -> Selection {
  claim result.span() == span

  Selection { anchor: span.start, focus: span.end - 1 }
}

// One click picks the first word and another the last. Two on the same word take its sentence.
pub fn after_click(current: Selection?, word: Size, extends: Bool, tape: Transcript) -> Selection {
  if current is some(held) {
    if held.awaits_last_word and held.anchor == word {
      return of_span(tape.whole_sentences(held.span()))
    }

    if held.awaits_last_word or extends { return Selection { anchor: held.anchor, focus: word } }
  }

  Selection { anchor: word, focus: word, awaits_last_word: true }
}

pub fn after_step(current: Selection?, step: Step, extends: Bool, tape: Transcript) -> Selection {
  held = current else return Selection { anchor: 0, focus: 0 }
  (previous, next) = (max(held.focus - 1, 0), min(held.focus + 1, tape.words.size - 1))
  focus = match step {
    :word_back => previous
    :word_on => next
    :sentence_back => sentence_at(previous, tape).start
    :sentence_on if extends => sentence_at(next, tape).end - 1
    :sentence_on => min(sentence_at(held.focus, tape).end, tape.words.size - 1)
  }

  Selection { anchor: if extends { held.anchor } else { focus }, focus }
}

fn sentence_at(word: Size, tape: Transcript) -> Span {
  tape.whole_sentences(Span { start: word, end: word + 1 })
}
