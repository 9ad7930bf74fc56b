// What the flags promise about any story. Nothing here runs. It's all checked by `stet prove`.
import ./clips { Clip }
import ./flags
import ./order
import ./parts { Part }

spec fn are_at(parts: [Part], earlier: Size, first: Clip, later: Size, second: Clip) -> Bool {
  earlier < later < parts.size and parts[earlier] == :clip(first) and parts[later] == :clip(second)
}

spec fn are_joined(parts: [Part], earlier: Size, later: Size) -> Bool {
  every between in earlier + 1..later { not parts[between].is_heard() }
}

// Whenever a speaker is next heard saying something earlier, it's flagged, whatever is in between.
pub proof fn reversals_are_flagged(
  parts: [Part],
  earlier: Size,
  first: Clip,
  later: Size,
  second: Clip,
  speaker: Text,
) {
  require are_at(parts, earlier, first, later, second)
  require every between in earlier + 1..later {
    not order.can_compare(parts[between], second, speaker)
  }

  require order.reverses(first, second, speaker)
  claim flags.of_part(parts, later).has(:join(:reversed, earlier))
    or flags.of_part(parts, later).has(:out_of_order(speaker, earlier))

  prove order.can_compare(parts[earlier], second, speaker)
  prove order.runs_backward(first, second)

  if flags.last_heard(parts[..later]) == earlier {
    prove flags.of_part(parts, later).has(:join(:reversed, earlier))
  }
}

// The same within one recording, but in terms of positions alone, so that it doesn't rest on any
// definition that the code shares.
pub proof fn a_step_back_is_flagged(
  parts: [Part],
  earlier: Size,
  first: Clip,
  later: Size,
  second: Clip,
  i: Size,
  j: Size,
) {
  require are_at(parts, earlier, first, later, second)
  require first.quote.recording == second.quote.recording
  require i < first.words.size and j < second.words.size
  require first.words[i].speaker == second.words[j].speaker
  require second.quote.span.start + j < first.quote.span.start + i
  require every between in earlier + 1..later {
    if parts[between] is :clip(other) {
      every word in other.words { word.speaker != second.words[j].speaker }
    }
  }

  claim flags.of_part(parts, later).has(:join(:reversed, earlier))
    or flags.of_part(parts, later).has(:out_of_order(second.words[j].speaker, earlier))

  reversals_are_flagged(parts, earlier, first, later, second, second.words[j].speaker)
}

// The harm is a splice that passes for unedited tape. So whatever the names and the stamps say, a
// join within a recording is flagged if it skips any word, or goes back past the last one heard.
pub proof fn no_splice_goes_unmarked(
  parts: [Part],
  earlier: Size,
  first: Clip,
  later: Size,
  second: Clip,
) {
  require are_at(parts, earlier, first, later, second) and are_joined(parts, earlier, later)
  require first.quote.recording == second.quote.recording
  require second.quote.span.start > first.quote.span.end
    or second.quote.span.start < first.quote.span.end - 1
  claim any flag in flags.of_part(parts, later) { flag is :join(_, index) and index == earlier }
}

// A word that's in two clips is reported on each of them, however far apart they are.
pub proof fn reuse_is_reported(
  parts: [Part],
  index: Size,
  clip: Clip,
  other: Size,
  again: Clip,
  word: Size,
) {
  require index < parts.size and other < parts.size and index != other
  require parts[index] == :clip(clip) and parts[other] == :clip(again)
  require clip.quote.recording == again.quote.recording
  require clip.quote.span.start <= word < clip.quote.span.end
  require again.quote.span.start <= word < again.quote.span.end
  claim any flag in flags.of_part(parts, index) {
    flag is :reused(words, at) and at == other and words.start <= word < words.end
  }
}
