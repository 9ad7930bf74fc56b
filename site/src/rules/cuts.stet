// Finds the sentences that a run of unbroken tape plays only part of. A run is one clip or several,
// and the sentence needn't be at its edge, since someone else may have interrupted it.
import ./clips { Clip }
import ./parts { Part }
import ./promises
import ./transcript { Word }

// A kept word of a sentence that's cut. `part` is an index in the story, and `word` is one among
// that clip's words. A sentence is known by the position of its first word.
pub data Cut { part: Size, word: Size, sentence: Size }

// The first word that's heard of each sentence whose first word this clip strikes, or which began
// before the run that this clip opens.
pub fn late_starts(parts: [Part], index: Size) -> List<Cut> {
  require index < parts.size and parts[index] is :clip(_)
  claim every cut in result { promises.is_cut_start(parts, cut, index) }
  claim every cut: Cut {
    if promises.is_cut_start(parts, cut, index) { has_sentence(result, cut.sentence) }
  }

  :clip(own) = parts[index] else panic("only a clip is cut")
  is_first = not carries_on(parts, index)
  if not is_first and own.quote.strikes.is_empty() { return [] }
  var found = List<Cut>()
  for at in index..parts.size {
    invariant at == index or promises.is_unbroken(parts, index, at - 1)

    if at > index and parts[at].is_heard() and not carries_on(parts, at) { break }
    :clip(clip) = parts[at] else continue
    for i, word in clip.words {
      invariant every cut: Cut {
        found.has(cut)
          == ((cut.part < at or (cut.part == at and cut.word < i))
            and promises.is_cut_start(parts, cut, index))
      }

      if own.quote.is_struck(word.first_of_sentence)
          or (is_first and word.first_of_sentence < own.quote.span.start) {
        found.push(Cut { part: at, word: i, sentence: word.first_of_sentence })
      }
    }
  }

  first_of_each_sentence(found)
}

// The last word that's heard of each sentence whose last word this clip strikes, or which isn't
// over when this clip closes the run.
pub fn early_ends(parts: [Part], index: Size) -> List<Cut> {
  require index < parts.size and parts[index] is :clip(_)
  claim every cut in result { promises.is_cut_end(parts, cut, index) }
  claim every cut: Cut {
    if promises.is_cut_end(parts, cut, index) { has_sentence(result, cut.sentence) }
  }

  :clip(own) = parts[index] else panic("only a clip is cut")
  is_last = not is_carried_on(parts, index)
  if not is_last and own.quote.strikes.is_empty() { return [] }
  var found = List<Cut>()
  for at in reverse 0..index + 1 {
    invariant at == 0 or promises.is_unbroken(parts, at - 1, index)

    if parts[at] is :clip(clip) {
      for i, word in reverse clip.words {
        invariant every cut: Cut {
          found.has(cut)
            == ((cut.part > at or (cut.part == at and cut.word >= i))
              and promises.is_cut_end(parts, cut, index))
        }

        if own.quote.is_struck(word.last_of_sentence)
            or (is_last
              and not word.ends_sentence
              and not speaks_in(word.speaker, clip.words[i + 1..], parts[at + 1..index + 1])
              and not is_struck_in(word.last_of_sentence, parts[at..index + 1])) {
          found.push(Cut { part: at, word: i, sentence: word.first_of_sentence })
        }
      }
    }

    if parts[at].is_heard() and not carries_on(parts, at) { break }
  }

  first_of_each_sentence(found).reversed()
}

fn first_of_each_sentence(cuts: [Cut]) -> List<Cut> {
  claim every cut in result { cuts.has(cut) }
  claim every cut in cuts { has_sentence(result, cut.sentence) }

  var firsts = List<Cut>()
  for cut in cuts {
    if not firsts.any(first => first.sentence == cut.sentence) { firsts.push(cut) }
  }

  firsts
}

pub spec fn has_sentence(cuts: [Cut], sentence: Size) -> Bool {
  any cut in cuts { cut.sentence == sentence }
}

// Whether the next part that's heard takes up at the very word where this one stops.
pub fn is_carried_on(parts: [Part], index: Size) -> Bool {
  require index < parts.size
  claim result == promises.runs_into_another(parts, index)

  gap = parts[index + 1..].find_where(part => part.is_heard()) else return false
  parts[index].is_heard() and carries_on(parts, index + 1 + gap)
}

// Whether this part is a clip that takes up at the very word where the last one heard stopped.
pub fn carries_on(parts: [Part], index: Size) -> Bool {
  require index < parts.size
  claim result == promises.is_run_into(parts, index)

  earlier = parts[..index].find_last_where(part => part.is_heard()) else return false
  parts[earlier] is :clip(first)
    and parts[index] is :clip(second)
    and first.quote.recording == second.quote.recording
    and first.quote.span.end == second.quote.span.start
}

fn speaks_in(speaker: Text, words: [Word], parts: [Part]) -> Bool {
  words.any(word => word.speaker == speaker)
    or parts.any(part => part is :clip(clip) and clip.words.any(word => word.speaker == speaker))
}

fn is_struck_in(position: Size, parts: [Part]) -> Bool {
  parts.any(part => part is :clip(clip) and clip.quote.is_struck(position))
}
