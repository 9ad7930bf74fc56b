// What a notice says, in a form that's kept once it's accepted. It has no clip numbers, names or
// places in the transcript, since those change while the tape that she listened to stays the same.
import ./clock { Time }
import ./cuts
import ./flags { Flag, Join }
import ./notices { clip_at }
import ./parts { Part }
import ./project { Item }

// `other` is the item's id, if it's about another clip too.
pub data Finding { fault: Fault, other: Int? = none }

// `seconds` is what a distant join or strike skips. A speaker is known by their first word in the
// clip, and a cut by the word that its notice quotes.
pub type Fault =
  | join(kind: Join, seconds: Int?)
  | out_of_order(first_word: Size)
  | reused
  | starts_midsentence(word: Text, is_at_strike: Bool)
  | ends_midsentence(word: Text, is_at_strike: Bool)
  | loose_timing
  | strike(kind: Join, which: Size, seconds: Int?)
  | negation_struck(which: Size)

// The flag is one that the part at `index` has.
pub fn of(flag: Flag, story: [Item], parts: [Part], index: Size) -> Finding {
  // The harm is a notice that passes for an accepted one of another kind, clip or strike.
  claim match flag {
    :join(kind, at) => result.fault is :join(it, _) and it == kind and result.other == story[at].id
    :out_of_order(_, at) => result.fault is :out_of_order(_) and result.other == story[at].id
    :reused(_, at) => result.fault is :reused and result.other == story[at].id
    :starts_midsentence => result.fault is :starts_midsentence(_, _)
    :ends_midsentence => result.fault is :ends_midsentence(_, _)
    :loose_timing => result.fault is :loose_timing
    :strike(kind, which) => result.fault is :strike(it, at, _) and it == kind and at == which
    :negation_struck(which) => result.fault == :negation_struck(which)
  }

  other = match flag {
    :join(_, at) | :out_of_order(_, at) | :reused(_, at) => some(story[at].id)
    else => none
  }

  Finding { fault: fault_of(flag, parts, index), other }
}

fn fault_of(flag: Flag, parts: [Part], index: Size) -> Fault {
  clip = clip_at(parts, index)
  match flag {
    :join(kind, earlier) =>
      :join(kind, if_distant(kind, clock.between(clip_at(parts, earlier).end, clip.start)))
    :out_of_order(speaker, _) => :out_of_order(
      clip.words.find_where(word => word.speaker == speaker) else panic("only a speaker is flagged")
    )
    :reused(_, _) => :reused
    :starts_midsentence => {
      word = cuts.late_start(parts, index) else panic("only a cut is flagged")
      :starts_midsentence(word.text, clip.quote.is_struck(word.first_of_sentence))
    }
    :ends_midsentence => {
      word = cuts.early_end(parts, index) else panic("only a cut is flagged")
      :ends_midsentence(word.text, clip.quote.is_struck(word.last_of_sentence))
    }
    :loose_timing => :loose_timing
    :strike(kind, which) => :strike(kind, which, if_distant(kind, clip.strikes[which].skipped()))
    :negation_struck(which) => :negation_struck(which)
  }
}

// A short skip's time is left out, since a correction nearby can move an estimate by a second.
fn if_distant(kind: Join, skipped: Time) -> Int? {
  if kind == :distant { skipped.seconds } else { none }
}
