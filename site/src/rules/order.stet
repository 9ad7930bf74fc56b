// Finds the places where the story plays words in another order than they were said in.
import ./clips { Clip }
import ./parts { Part }

// Compares word `i` of one clip with word `j` of another. Two recordings only have an order if
// both have dates.
fn was_said_before(clip: Clip, i: Int, other: Clip, j: Int) -> Bool {
  if clip.quote.recording == other.quote.recording { return clip.positions[i] < other.positions[j] }

  clip.date is some(day) and other.date is some(other_day) and day < other_day
}

// Whether playing `first` and then `second` puts any two of this speaker's words out of order.
pub fn reverses(first: Clip, second: Clip, speaker: Str) -> Bool {
  claim result == any i in 0..first.words.size {
    any j in 0..second.words.size {
      first.words[i].speaker == speaker
        and second.words[j].speaker == speaker
        and was_said_before(second, j, first, i)
    }
  }

  last_heard = first.words.find_last_where(word => word.speaker == speaker) else return false
  next_heard = second.words.find_where(word => word.speaker == speaker) else return false
  was_said_before(second, next_heard, first, last_heard)
}

// Within one recording, names don't matter. So a misspelled name can't hide a reversal, and an
// answer can't be put after a later question.
pub fn runs_backward(first: Clip, second: Clip) -> Bool {
  claim every word in second.words {
    if reverses(first, second, word.speaker) { result }
  }

  was_said_before(second, 0, first, first.words.size - 1)
    and (first.quote.recording == second.quote.recording or share_a_speaker(first, second))
}

pub fn share_a_speaker(first: Clip, second: Clip) -> Bool {
  second.speakers().any(speaker => first.words.any(word => word.speaker == speaker))
}

// Whether the part has this speaker, at a time that's known to be before or after the clip's.
pub fn can_compare(part: Part, clip: Clip, speaker: Str) -> Bool {
  :clip(other) = part else return false
  is_another_day = clip.date is some(day) and other.date is some(other_day) and day != other_day
  (other.quote.recording == clip.quote.recording or is_another_day)
    and other.words.any(word => word.speaker == speaker)
}

// Returns where the speaker was last heard, if this clip goes back to before that. It looks past a
// recording that has no date, which would otherwise hide a reversal in the clips around it.
pub fn earlier_turn_reversed(before: [Part], clip: Clip, speaker: Str) -> Size? {
  earlier = try before.find_last_where(part => can_compare(part, clip, speaker))
  if before[earlier] is :clip(first) and reverses(first, clip, speaker) { earlier } else { none }
}
