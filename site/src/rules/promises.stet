// What the flags promise about any story. Nothing here runs. It's all checked by `stet prove`.
import ./clips { Clip, Strike }
import ./cuts { Cut }
import ./flags { Flag, Join }
import ./negations
import ./order
import ./parts { Part }
import ./transcript { Span }

spec fn are_at(parts: [Part], earlier: Size, first: Clip, later: Size, second: Clip) -> Bool {
  earlier < later < parts.size and parts[earlier] == :clip(first) and parts[later] == :clip(second)
}

spec fn are_joined(parts: [Part], earlier: Size, later: Size) -> Bool {
  every between in earlier + 1..later { not parts[between].is_heard() }
}

// Whenever a speaker is next heard saying something earlier, it's flagged, whatever is in between.
pub proof fn reversals_are_flagged(
  parts: [Part],
  earlier: Size,
  first: Clip,
  later: Size,
  second: Clip,
  speaker: Text,
) {
  require are_at(parts, earlier, first, later, second)
  require every between in earlier + 1..later {
    not order.can_compare(parts[between], second, speaker)
  }

  require order.reverses(first, second, speaker)
  claim flags.of_part(parts, later).has(:join(:reversed, earlier))
    or flags.of_part(parts, later).has(:out_of_order(speaker, earlier))

  prove order.can_compare(parts[earlier], second, speaker)
}

// The same within one recording, but in terms of positions alone, so that it doesn't rest on any
// definition that the code shares.
pub proof fn a_step_back_is_flagged(
  parts: [Part],
  earlier: Size,
  first: Clip,
  later: Size,
  second: Clip,
  i: Size,
  j: Size,
) {
  require are_at(parts, earlier, first, later, second)
  require first.quote.recording == second.quote.recording
  require i < first.words.size and j < second.words.size
  require first.words[i].speaker == second.words[j].speaker
  require second.positions[j] < first.positions[i]
  require every between in earlier + 1..later {
    if parts[between] is :clip(other) {
      every word in other.words { word.speaker != second.words[j].speaker }
    }
  }

  claim flags.of_part(parts, later).has(:join(:reversed, earlier))
    or flags.of_part(parts, later).has(:out_of_order(second.words[j].speaker, earlier))

  // It's a case of the promise above.
  reversals_are_flagged(parts, earlier, first, later, second, second.words[j].speaker)
}

// The harm is a splice that passes for unedited tape. So whatever the names and the stamps say, a
// join within a recording is flagged if it skips any word, or goes back past the last one heard.
pub proof fn no_splice_goes_unmarked(
  parts: [Part],
  earlier: Size,
  first: Clip,
  later: Size,
  second: Clip,
) {
  require are_at(parts, earlier, first, later, second) and are_joined(parts, earlier, later)
  require first.quote.recording == second.quote.recording
  require second.quote.span.start > first.quote.span.end
    or second.quote.span.start < first.quote.span.end - 1
  claim any flag in flags.of_part(parts, later) { flag is :join(_, index) and index == earlier }
}

// The same harm inside a clip. Any word that's missing between its first and its last is in a
// strike that's flagged.
pub proof fn no_strike_goes_unmarked(parts: [Part], index: Size, clip: Clip, word: Size) {
  require index < parts.size and parts[index] == :clip(clip)
  require clip.quote.span.has(word) and not clip.positions.has(word)
  claim any flag in flags.of_part(parts, index) {
    flag is :strike(_, which) and clip.strikes[which].span.has(word)
  }
}

// A word that's in two clips is reported on each of them, however far apart they are.
pub proof fn reuse_is_reported(
  parts: [Part],
  index: Size,
  clip: Clip,
  other: Size,
  again: Clip,
  word: Size,
) {
  require index < parts.size and other < parts.size and index != other
  require parts[index] == :clip(clip) and parts[other] == :clip(again)
  require clip.quote.recording == again.quote.recording
  require clip.positions.has(word) and again.positions.has(word)
  claim any flag in flags.of_part(parts, index) {
    flag is :reused(words, at) and at == other and words.start <= word < words.end
  }
}

// The harm is someone left in the middle of a sentence with no warning. So unless that clip or a
// later one is flagged for that very sentence, the last word that's heard from anyone ends a
// sentence.
pub proof fn nobody_is_cut_off_unflagged(parts: [Part], index: Size, clip: Clip, i: Size) {
  require index < parts.size and parts[index] == :clip(clip)
  require i < clip.words.size
  require every after in i + 1..clip.words.size {
    clip.words[after].speaker != clip.words[i].speaker
  }

  require is_silent_in(parts, index + 1, parts.size, clip.words[i].speaker)
  claim if every later in index..parts.size { flags.of_part(parts, later) returns _ } {
    clip.words[i].ends_sentence or any later in index..parts.size {
      flags_end_of(flags.of_part(parts, later), clip.words[i].first_of_sentence)
    }
  }

  // The clip that's flagged is the one that strikes the sentence's end, or else the last of its
  // run.
  if clip.words[i].ends_sentence { return }
  (last, end) = (end_of_run(parts, index), clip.words[i].last_of_sentence)
  striker = parts[index..last + 1].find_where(part => part is :clip(it) and it.quote.is_struck(end))
  flagged = if striker is some(gap) { index + gap } else { last }
  a_cut_is_flagged(
    parts,
    Cut { part: index, word: i, sentence: clip.words[i].first_of_sentence },
    flagged,
  )
}

proof fn a_cut_is_flagged(parts: [Part], cut: Cut, flagged: Size) {
  require is_cut_end(parts, cut, flagged)
  claim if every later in cut.part..parts.size { flags.of_part(parts, later) returns _ } {
    any later in cut.part..parts.size { flags_end_of(flags.of_part(parts, later), cut.sentence) }
  }

  prove if flags.of_part(parts, flagged) returns found { flags_end_of(found, cut.sentence) }
}

spec fn end_of_run(parts: [Part], index: Size) -> Size {
  require index < parts.size and parts[index] is :clip(_)
  claim index <= result < parts.size and parts[result] is :clip(_)
  claim is_unbroken(parts, index, result)
  claim every later in result + 1..parts.size { not runs_on(parts, result, later) }
  decreases parts.size - index

  gap = parts[index + 1..].find_where(part => part.is_heard()) else return index
  if runs_on(parts, index, index + 1 + gap) { end_of_run(parts, index + 1 + gap) } else { index }
}

// These give the README's limits again, so that a slip in the code's constants can't pass.
spec fn are_distant(first: Clip, second: Clip) -> Bool {
  second.start.seconds - first.end.seconds >= 30
    or second.quote.span.start - first.quote.span.end >= 75
}

spec fn is_same_tape(first: Clip, second: Clip) -> Bool {
  first.quote.recording == second.quote.recording
}

spec fn skips_a_whole_turn(first: Clip, second: Clip) -> Bool {
  second.words[0].turn >= first.words[first.words.size - 1].turn + 2
}

spec fn have_a_speaker_in_common(first: Clip, second: Clip) -> Bool {
  any word in second.words {
    any other in first.words { other.speaker == word.speaker }
  }
}

spec fn starts_before_the_end_of(second: Clip, first: Clip) -> Bool {
  if is_same_tape(first, second) { return second.quote.span.start < first.quote.span.end - 1 }
  second.date is some(day) and first.date is some(first_day) and day < first_day
}

// What playing `second` straight after `first` hides from a listener.
pub spec fn is_hidden_by_join(kind: Join, first: Clip, second: Clip) -> Bool {
  is_backward = starts_before_the_end_of(second, first)
  if not is_same_tape(first, second) {
    return have_a_speaker_in_common(first, second)
      and kind == if is_backward { Join.reversed } else { Join.other_recording }
  }

  is_short_cut = second.quote.span.start > first.quote.span.end and not are_distant(first, second)
  match kind {
    :reversed => is_backward
    :other_recording => false
    :distant => not is_backward and are_distant(first, second)
    :other_answer => is_short_cut and skips_a_whole_turn(first, second)
    :shortened => is_short_cut and not skips_a_whole_turn(first, second)
  }
}

// Where two clips overlap, if there's a word that they both keep.
pub spec fn reused_from(clip: Clip, part: Part) -> Span? {
  :clip(again) = part else return none
  (first, second) = (clip.quote, again.quote)
  if is_same_tape(clip, again) and any word: Size { first.keeps(word) and second.keeps(word) } {
    first.span.overlap(second.span)
  } else {
    none
  }
}

// What a strike hides from a listener.
pub spec fn hidden_by(strike: Strike) -> Join {
  if strike.period.end.seconds - strike.period.start.seconds >= 30
      or strike.span.end - strike.span.start >= 75 {
    return :distant
  }

  takes_a_whole_turn = strike.after.turn >= strike.before.turn + 2
  is_between_sentences = strike.before.first_of_sentence != strike.after.first_of_sentence
  if takes_a_whole_turn and is_between_sentences { :other_answer } else { :shortened }
}

pub spec fn has_negation(strike: Strike) -> Bool {
  any word in strike.words { negations.is_in(word.text) }
}

pub spec fn is_true_of_strikes(flag: Flag, clip: Clip) -> Bool {
  match flag {
    :strike(kind, which) => clip.strikes.get(which) is some(strike) and kind == hidden_by(strike)
    :negation_struck(which) => clip.strikes.get(which) is some(strike) and has_negation(strike)
    else => false
  }
}

// Whether the clip at `later` takes up at the very word where the one at `earlier` stopped.
spec fn runs_on(parts: [Part], earlier: Size, later: Size) -> Bool {
  earlier < later < parts.size
    and are_joined(parts, earlier, later)
    and parts[earlier] is :clip(first)
    and parts[later] is :clip(second)
    and is_same_tape(first, second)
    and first.quote.span.end == second.quote.span.start
}

// Whether the part at `later` takes up from the clip that's heard before it.
pub spec fn is_run_into(parts: [Part], later: Size) -> Bool {
  any earlier in 0..later { runs_on(parts, earlier, later) }
}

pub spec fn runs_into_another(parts: [Part], earlier: Size) -> Bool {
  any later in earlier + 1..parts.size { runs_on(parts, earlier, later) }
}

// Whether all that's heard from one part to another is a single run of tape.
pub spec fn is_unbroken(parts: [Part], from: Size, to: Size) -> Bool {
  every at in from + 1..to + 1 {
    if parts[at].is_heard() { is_run_into(parts, at) }
  }
}

pub spec fn is_silent_in(parts: [Part], from: Size, end: Size, speaker: Text) -> Bool {
  every at in from..end {
    if parts[at] is :clip(clip) {
      every word in clip.words { word.speaker != speaker }
    }
  }
}

spec fn is_struck_in(parts: [Part], from: Size, end: Size, position: Size) -> Bool {
  any at in from..end { parts[at] is :clip(clip) and clip.quote.is_struck(position) }
}

// A run of tape has this word of a sentence, but not its first. Either the clip at `index` strikes
// that word, or the run starts with this clip and after that word.
pub spec fn is_cut_start(parts: [Part], cut: Cut, index: Size) -> Bool {
  (some(:clip(clip)), some(:clip(own))) = (parts.get(cut.part), parts.get(index)) else return false
  clip.words.get(cut.word)?.first_of_sentence == cut.sentence
    and index <= cut.part
    and is_unbroken(parts, index, cut.part)
    and (own.quote.is_struck(cut.sentence)
      or (not is_run_into(parts, index) and cut.sentence < own.quote.span.start))
}

// A run of tape has this word of a sentence, and the clip at `index` strikes its last. Or the run
// stops with this clip, and this is someone's last word in it and ends no sentence, though no
// strike is to blame.
pub spec fn is_cut_end(parts: [Part], cut: Cut, index: Size) -> Bool {
  (some(:clip(clip)), some(:clip(own))) = (parts.get(cut.part), parts.get(index)) else return false
  word = clip.words.get(cut.word) else return false
  word.first_of_sentence == cut.sentence
    and cut.part <= index
    and is_unbroken(parts, cut.part, index)
    and (own.quote.is_struck(word.last_of_sentence)
      or (not runs_into_another(parts, index)
        and clip.leaves_off_midsentence(cut.word)
        and is_silent_in(parts, cut.part + 1, index + 1, word.speaker)
        and not is_struck_in(parts, cut.part, index + 1, word.last_of_sentence)))
}

pub spec fn flags_start_of(found: [Flag], sentence: Size) -> Bool {
  any flag in found {
    flag is :starts_midsentence(cut) and cut.sentence == sentence
  }
}

pub spec fn flags_end_of(found: [Flag], sentence: Size) -> Bool {
  any flag in found { flag is :ends_midsentence(cut) and cut.sentence == sentence }
}

// Whether the two parts are clips that play back to back, and their join hides this.
pub spec fn is_join(parts: [Part], earlier: Size, later: Size, kind: Join) -> Bool {
  earlier < later < parts.size
    and are_joined(parts, earlier, later)
    and parts[earlier] is :clip(first)
    and parts[later] is :clip(second)
    and is_hidden_by_join(kind, first, second)
}

// Whether what a flag says of the part at `index` is so.
pub spec fn is_true(flag: Flag, parts: [Part], index: Size) -> Bool {
  some(:clip(clip)) = parts.get(index) else return false
  match flag {
    :join(kind, earlier) => is_join(parts, earlier, index, kind)
    :out_of_order(speaker, earlier) => earlier < index
      and parts[earlier] is :clip(first)
      and starts_before_the_end_of(clip, first)
      and any word in first.words { word.speaker == speaker }
      and any word in clip.words { word.speaker == speaker }
    :reused(words, other) =>
      other != index and other < parts.size and reused_from(clip, parts[other]) == words
    :starts_midsentence(cut) => is_cut_start(parts, cut, index)
    :ends_midsentence(cut) => is_cut_end(parts, cut, index)
    :loose_timing => clip.seconds_played() > clip.words.size + 10
    :strike(_, _) | :negation_struck(_) => is_true_of_strikes(flag, clip)
  }
}

// Each clip is whole sentences, with nothing struck. No clip goes back in its recording, or to an
// earlier date. And two that are joined are either unbroken tape, or different people on different
// recordings.
spec fn is_clean(parts: [Part]) -> Bool {
  every later in 0..parts.size {
    if parts[later] is :clip(second) {
      is_whole(second) and every earlier in 0..later {
        if parts[earlier] is :clip(first) {
          is_in_order(first, second)
            and if are_joined(parts, earlier, later) { is_fair_join(first, second) }
        }
      }
    }
  }
}

spec fn is_whole(clip: Clip) -> Bool {
  clip.strikes.is_empty() and every at in 0..clip.words.size {
    not clip.comes_in_midsentence(at) and not clip.leaves_off_midsentence(at)
  }
}

spec fn is_in_order(first: Clip, second: Clip) -> Bool {
  if is_same_tape(first, second) {
    first.quote.span.end <= second.quote.span.start
  } else {
    not starts_before_the_end_of(second, first)
  }
}

spec fn is_fair_join(first: Clip, second: Clip) -> Bool {
  if is_same_tape(first, second) {
    first.quote.span.end == second.quote.span.start and not are_distant(first, second)
  } else {
    not have_a_speaker_in_common(first, second)
  }
}

// The harm is a page that cries wolf. Loose timing is only a note, and is about the stamps.
pub proof fn a_clean_edit_gets_no_warning(parts: [Part], index: Size) {
  require index < parts.size and is_clean(parts)
  claim every flag in flags.of_part(parts, index) { flag == :loose_timing }

  :clip(clip) = parts[index] else return
  prove every cut: Cut { not is_cut_end(parts, cut, index) }
  prove every at in index..parts.size {
    if parts[at] is :clip(later) and is_unbroken(parts, index, at) {
      every word in later.words { word.first_of_sentence >= clip.quote.span.start }
    }
  } by {
    runs_forward(parts, index, at)
  }
}

proof fn runs_forward(parts: [Part], from: Size, to: Size) {
  require from <= to < parts.size and is_unbroken(parts, from, to)
  claim if parts[from] is :clip(first) and parts[to] is :clip(second) {
    first.quote.span.start <= second.quote.span.start
  }

  decreases to

  if from == to or parts[to] is not :clip(_) or parts[from] is not :clip(_) { return }
  earlier = parts[..to].find_last_where(part => part.is_heard()) else return
  runs_forward(parts, from, earlier)
}
