// What a producer should be told about each clip of her story.
import ./clips { Clip, Strike }
import ./cuts { Cut }
import ./negations
import ./order
import ./parts { Part }
import ./promises
import ./transcript { Span }

// Remarks are distant if either is reached, since a few stamps can't always be trusted for time.
const distant_seconds = 30
const distant_words = 75

// What a listener can't hear about two clips that play back to back, or the pieces of one.
pub type Join = reversed | other_recording | distant | other_answer | shortened

// `earlier` and `other` are indexes in the story. Of `words`, those that both clips keep are
// reused. `which` is an index among the clip's strikes.
pub type Flag =
  | join(kind: Join, earlier: Size)
  | out_of_order(speaker: Text, earlier: Size)
  | reused(words: Span, other: Size)
  | starts_midsentence(Cut)
  | ends_midsentence(Cut)
  | loose_timing
  | strike(kind: Join, which: Size)
  | negation_struck(which: Size)

pub fn of_part(parts: [Part], index: Size) -> List<Flag> {
  require index < parts.size

  // There are no false alarms.
  claim every flag in result { promises.is_true(flag, parts, index) }

  // And nothing is missed.
  claim every earlier in 0..index {
    every kind: Join {
      if promises.is_join(parts, earlier, index, kind) { result.has(:join(kind, earlier)) }
    }
  }

  claim every cut: Cut {
    if promises.is_cut_start(parts, cut, index) { promises.flags_start_of(result, cut.sentence) }
  }

  claim every cut: Cut {
    if promises.is_cut_end(parts, cut, index) { promises.flags_end_of(result, cut.sentence) }
  }

  claim if parts[index] is :clip(clip) {
    every speaker in clip.speakers() {
      if order_flag(parts[..index], clip, speaker) is some(flag) { result.has(flag) }
    }
  }

  claim if parts[index] is :clip(clip) {
    every other in 0..parts.size {
      if other != index and promises.reused_from(clip, parts[other]) is some(words) {
        result.has(:reused(words, other))
      }
    }
  }

  claim if parts[index] is :clip(clip) {
    every which, strike in clip.strikes {
      result.has(:strike(promises.hidden_by(strike), which))
        and if promises.has_negation(strike) { result.has(:negation_struck(which)) }
    }
  }

  :clip(clip) = parts[index] else return []
  reversals = order_flags(parts[..index], clip)

  // This keeps the search for the first claim short.
  prove every flag in reversals { promises.is_true(flag, parts, index) }
  found = join_flags(parts[..index], clip)
    + reversals
    + reuse_flags(parts, index, clip)
    + cut_flags(parts, index)
    + timing_flags(clip)
    + strike_flags(clip)
  found
}

pub fn join_of(first: Clip, second: Clip) -> Join? {
  claim every kind: Join {
    (result == kind) == promises.is_hidden_by_join(kind, first, second)
  }

  if order.runs_backward(first, second) { return :reversed }
  if first.quote.recording != second.quote.recording {
    return if order.share_a_speaker(first, second) { :other_recording } else { none }
  }

  words_skipped = second.quote.span.start - first.quote.span.end
  seconds_skipped = second.start.seconds - first.end.seconds
  if is_distant(seconds_skipped, words_skipped) { return :distant }
  if words_skipped <= 0 { return none }
  turns_passed = second.words[0].turn - first.words[first.words.size - 1].turn
  if turns_passed > 1 { :other_answer } else { :shortened }
}

fn is_distant(seconds_skipped: Int, words_skipped: Int) -> Bool {
  seconds_skipped >= distant_seconds or words_skipped >= distant_words
}

fn strike_flags(clip: Clip) -> List<Flag> {
  claim every which, strike in clip.strikes {
    result.has(:strike(promises.hidden_by(strike), which))
      and if promises.has_negation(strike) { result.has(:negation_struck(which)) }
  }

  claim every flag in result { promises.is_true_of_strikes(flag, clip) }

  var found = List<Flag>()
  for which, strike in clip.strikes {
    found.push(:strike(join_at(strike), which))
    if negation_in(strike) is not none { found.push(:negation_struck(which)) }
  }

  found
}

fn join_at(strike: Strike) -> Join {
  claim result == promises.hidden_by(strike)

  if is_distant(strike.skipped().seconds, strike.span.size()) { return :distant }
  is_one_sentence = strike.before.first_of_sentence == strike.after.first_of_sentence
  turns_passed = strike.after.turn - strike.before.turn
  if turns_passed > 1 and not is_one_sentence { :other_answer } else { :shortened }
}

pub fn negation_in(strike: Strike) -> Size? {
  strike.words.find_where(word => negations.is_in(word.text))
}

pub fn last_heard(before: [Part]) -> Size? { before.find_last_where(part => part.is_heard()) }

fn join_flags(before: [Part], clip: Clip) -> List<Flag> {
  earlier = last_heard(before) else return []
  :clip(first) = before[earlier] else return []
  kind = join_of(first, clip) else return []
  [:join(kind, earlier)]
}

// A reversal across narration or another voice. One that's back to back is flagged as a join.
fn order_flags(before: [Part], clip: Clip) -> List<Flag> {
  claim every speaker in clip.speakers() {
    if order_flag(before, clip, speaker) is some(flag) { result.has(flag) }
  }

  claim every flag in result {
    flag is :out_of_order(speaker, earlier)
      and before.get(earlier) is some(:clip(first))
      and order.reverses(first, clip, speaker)
  }

  clip.speakers().filter_map(speaker => order_flag(before, clip, speaker))
}

fn order_flag(before: [Part], clip: Clip, speaker: Str) -> Flag? {
  earlier = try order.earlier_turn_reversed(before, clip, speaker)
  if last_heard(before) == earlier { none } else { :out_of_order(speaker, earlier) }
}

fn reuse_flags(parts: [Part], index: Size, clip: Clip) -> List<Flag> {
  claim every other in 0..parts.size {
    if other != index and promises.reused_from(clip, parts[other]) is some(words) {
      result.has(:reused(words, other))
    }
  }

  claim every flag in result {
    flag is :reused(words, other)
      and other != index
      and other < parts.size
      and promises.reused_from(clip, parts[other]) == words
  }

  var found = List<Flag>()
  for other, part in parts {
    if other != index and shared_words(clip, part) is some(words) {
      found.push(:reused(words, other))
    }
  }

  found
}

fn shared_words(clip: Clip, part: Part) -> Span? {
  claim result == promises.reused_from(clip, part)

  :clip(other) = part else return none
  if other.quote.recording != clip.quote.recording { return none }
  both = try clip.quote.span.overlap(other.quote.span)
  if clip.quote.kept_with(other.quote).is_empty() { none } else { both }
}

fn cut_flags(parts: [Part], index: Size) -> List<Flag> {
  proved require index < parts.size and parts[index] is :clip(_)
  claim every cut: Cut {
    if promises.is_cut_start(parts, cut, index) { promises.flags_start_of(result, cut.sentence) }
  }

  claim every cut: Cut {
    if promises.is_cut_end(parts, cut, index) { promises.flags_end_of(result, cut.sentence) }
  }

  claim every flag in result { promises.is_true(flag, parts, index) }

  cuts.late_starts(parts, index).map(cut => Flag.starts_midsentence(cut))
    + cuts.early_ends(parts, index).map(cut => Flag.ends_midsentence(cut))
}

// Nobody speaks this slowly, so the stamps must span a silence or tape that wasn't transcribed.
fn timing_flags(clip: Clip) -> List<Flag> {
  claim every flag in result {
    flag == :loose_timing and clip.seconds_played() > clip.words.size + 10
  }

  if clip.length().seconds > clip.words.size + 10 { [:loose_timing] } else { [] }
}
