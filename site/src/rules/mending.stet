// When a cut sentence can be mended by one press, which adds the rest of it to the quote.
import ./clips { Quote }
import ./cuts
import ./flags { Flag }
import ./notices { clip_at }
import ./parts { Part }
import ./project { Project }
import ./transcript { Transcript }

// The edge of the quote that moves.
pub type Mend = start | end

// Only the sentence at the clip's own edge can be mended. Where its speaker was interrupted, this
// turn has no more of it to add. And where the tape runs on, the cut is at a strike and not at the
// edge. The flag is one that the part at `index` has.
pub fn of(flag: Flag, project: Project, parts: [Part], index: Size) -> Mend? {
  clip = clip_at(parts, index)
  span = clip.quote.span
  tape = project.recordings[clip.quote.recording].transcript
  match flag {
    :starts_midsentence(cut) => {
      is_at_edge = cut.part == index and cut.word == 0 and not cuts.carries_on(parts, index)
      if is_at_edge and is_inside_sentence(tape, span.start) { :start } else { none }
    }
    :ends_midsentence(cut) => {
      last = clip.words.size - 1
      is_at_edge = cut.part == index and cut.word == last and not cuts.is_carried_on(parts, index)
      if is_at_edge and is_inside_sentence(tape, span.end) { :end } else { none }
    }
    else => none
  }
}

// Whether the words on either side of this gap are in one turn and one sentence.
fn is_inside_sentence(tape: Transcript, position: Size) -> Bool {
  position < tape.words.size and not tape.starts_sentence(position)
}

pub fn Mend.applied_to(self, take quote: Quote, tape: Transcript) -> Quote {
  whole = tape.whole_sentences(quote.span)
  match self {
    :start => quote.span.start = whole.start
    :end => quote.span.end = whole.end
  }

  quote
}
