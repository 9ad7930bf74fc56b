// Finds the sentences that a run of unbroken tape plays only part of. A run is one clip or several,
// and the sentence needn't be at its edge, since someone else may have interrupted it.
import ./clips { Clip }
import ./parts { Part }
import ./promises
import ./transcript { Word }

// If a run starts with this clip, the first word that's heard of a sentence that began before it.
pub fn late_start(parts: [Part], index: Size) -> read Word? {
  require index < parts.size and parts[index] is :clip(_)
  claim (result is not none) == promises.is_cut_at_start(parts, index)

  if carries_on(parts, index) { return none }
  for at in index..parts.size {
    if at > index and parts[at].is_heard() and not carries_on(parts, at) { break }
    :clip(clip) = parts[at] else continue
    for i, word in clip.words {
      is_under_way = if i == 0 { clip.starts_midsentence } else { word.resumes_sentence }
      if is_under_way and not speaks_in(word.speaker, clip.words[..i], parts[index..at]) {
        return word
      }
    }
  }

  none
}

// If a run stops with this clip, the last word that's heard of a sentence that isn't over.
pub fn early_end(parts: [Part], index: Size) -> read Word? {
  require index < parts.size and parts[index] is :clip(_)
  claim (result is not none) == promises.is_cut_at_end(parts, index)

  next = parts[index + 1..].find_where(part => part.is_heard())
  if next is some(gap) and carries_on(parts, index + 1 + gap) { return none }
  for at in reverse 0..index + 1 {
    if parts[at] is :clip(clip) {
      for i, word in reverse clip.words {
        if not word.ends_sentence
            and not speaks_in(word.speaker, clip.words[i + 1..], parts[at + 1..index + 1]) {
          return word
        }
      }
    }

    if parts[at].is_heard() and not carries_on(parts, at) { break }
  }

  none
}

// Whether this part is a clip that takes up at the very word where the last one heard stopped.
fn carries_on(parts: [Part], index: Size) -> Bool {
  require index < parts.size
  claim result == promises.is_run_into(parts, index)

  earlier = parts[..index].find_last_where(part => part.is_heard()) else return false
  parts[earlier] is :clip(first)
    and parts[index] is :clip(second)
    and first.quote.recording == second.quote.recording
    and first.quote.span.end == second.quote.span.start
}

fn speaks_in(speaker: Text, words: [Word], parts: [Part]) -> Bool {
  words.any(word => word.speaker == speaker)
    or parts.any(part => part is :clip(clip) and clip.words.any(word => word.speaker == speaker))
}
