// Lets a cue or a range keep its end when someone else's begins before that.
import ./clock { Seconds }
import ./stamps { Stamp, Stamps }
import ./transcript { Word }

// `open_ends` goes by the index of each stamp that begins a cue or a range while another is open.
pub fn marked(take stamps: Stamps, words: [Word], open_ends: Map<Size, Seconds>) -> Stamps {
  for index, written_end in open_ends {
    stamps.talk_over(index, end_of_talk(stamps.all, words, index, written_end))
  }

  stamps
}

// Nobody talks over themselves, so the words before this stamp are over when their speaker goes on.
// It goes by the names that are written, since renaming a speaker changes no time.
fn end_of_talk(stamps: [Stamp], words: [Word], index: Size, written_end: Seconds) -> Seconds {
  talking = Set.of(words_after(stamps, words, index - 1).map(word => word.written_name))
  for at in index..stamps.size {
    if stamps[at].seconds >= written_end { break }
    is_going_on = words_after(stamps, words, at).any(word => talking.has(word.written_name))
    if is_going_on { return stamps[at].seconds }
  }

  written_end
}

// The words from one stamp to the next.
fn words_after(stamps: [Stamp], words: [Word], index: Size) -> [Word] {
  words[stamps[index].position..(stamps.get(index + 1)?.position else words.size)]
}
