// What a notice says, in a form that's kept once it's accepted. It has no clip numbers, names or
// places in the transcript, since those change while the tape that she listened to stays the same.
import ./clips { Quote }
import ./clock { Time }
import ./cuts { Cut }
import ./flags { Flag, Join }
import ./notices { clip_at }
import ./parts { Part }
import ./project { Project }
import ./transcript { Word }

pub data Finding {
  fault: Fault,
  // The item's id, if it's about another clip too.
  other: Int? = none,
  // For a cut, how often its word is on the tape between the clip's edge and that place. This tells
  // apart two cuts that quote the same word.
  repeats: Size? = none,
} where (repeats is not none) == fault.is_cut()

// `seconds` is what a distant join or strike skips. A speaker is known by their first word in the
// clip, and a cut by the word that its notice quotes.
pub type Fault =
  | join(kind: Join, seconds: Int?)
  | out_of_order(first_word: Size)
  | reused
  | starts_midsentence(word: Text, is_at_strike: Bool)
  | ends_midsentence(word: Text, is_at_strike: Bool)
  | loose_timing
  | strike(kind: Join, which: Size, seconds: Int?)
  | negation_struck(which: Size)

pub fn Fault.is_cut(self) -> Bool { self is :starts_midsentence(_, _) | :ends_midsentence(_, _) }

// The flag is one that the part at `index` has.
pub fn of(flag: Flag, project: Project, parts: [Part], index: Size) -> Finding {
  // The harm is a notice that passes for an accepted one of another kind, clip, strike or cut.
  spec story = project.story
  spec quote = clip_at(parts, index).quote
  claim match flag {
    :join(kind, at) => result.fault is :join(it, _) and it == kind and result.other == story[at].id
    :out_of_order(_, at) => result.fault is :out_of_order(_) and result.other == story[at].id
    :reused(_, at) => result.fault is :reused and result.other == story[at].id
    :starts_midsentence(cut) => result.fault is :starts_midsentence(_, _)
      and result == of_start(words_of(project, quote), quote, position_of(parts, cut))
    :ends_midsentence(cut) => result.fault is :ends_midsentence(_, _)
      and result == of_end(words_of(project, quote), quote, position_of(parts, cut))
    :loose_timing => result.fault is :loose_timing
    :strike(kind, which) => result.fault is :strike(it, at, _) and it == kind and at == which
    :negation_struck(which) => result.fault == :negation_struck(which)
  }

  clip = clip_at(parts, index)
  words = words_of(project, clip.quote)
  match flag {
    :join(kind, at) => Finding {
      fault: :join(kind, if_distant(kind, clock.between(clip_at(parts, at).end, clip.start))),
      other: project.story[at].id,
    }
    :out_of_order(speaker, at) => Finding {
      fault: :out_of_order(
        clip.words.find_where(word => word.speaker == speaker)
          else panic("only a speaker is flagged")
      ),
      other: project.story[at].id,
    }
    :reused(_, at) => Finding { fault: :reused, other: project.story[at].id }
    :starts_midsentence(cut) => of_start(words, clip.quote, position_of(parts, cut))
    :ends_midsentence(cut) => of_end(words, clip.quote, position_of(parts, cut))
    :loose_timing => Finding { fault: :loose_timing }
    :strike(kind, which) => Finding {
      fault: :strike(kind, which, if_distant(kind, clip.strikes[which].skipped())),
    }
    :negation_struck(which) => Finding { fault: :negation_struck(which) }
  }
}

fn words_of(project: Project, quote: Quote) -> [Word] {
  project.recordings[quote.recording].transcript.words[..]
}

fn position_of(parts: [Part], cut: Cut) -> Size { clip_at(parts, cut.part).positions[cut.word] }

fn of_start(words: [Word], quote: Quote, at: Size) -> Finding {
  word = words[at]
  Finding {
    fault: :starts_midsentence(word.text, quote.is_struck(word.first_of_sentence)),
    repeats: count_of(word.text, words[quote.span.start..at]),
  }
}

fn of_end(words: [Word], quote: Quote, at: Size) -> Finding {
  word = words[at]
  Finding {
    fault: :ends_midsentence(word.text, quote.is_struck(word.last_of_sentence)),
    repeats: count_of(word.text, words[at + 1..quote.span.end]),
  }
}

fn count_of(text: Str, words: [Word]) -> Size { words.count(word => word.text == text) }

// So accepting a cut never accepts one at another word, whatever clips come and go around it.
pub proof fn cuts_are_told_apart(words: [Word], quote: Quote, first: Size, second: Size) {
  require first < second < words.size and quote.span.end <= words.size
  claim if quote.span.start <= first {
    of_start(words, quote, first) != of_start(words, quote, second)
  }

  claim if second < quote.span.end { of_end(words, quote, first) != of_end(words, quote, second) }
}

// A short skip's time is left out, since a correction nearby can move an estimate by a second.
fn if_distant(kind: Join, skipped: Time) -> Int? {
  if kind == :distant { skipped.seconds } else { none }
}
