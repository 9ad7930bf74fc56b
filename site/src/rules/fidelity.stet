// What reading promises about a line, whatever is on it. Nothing here runs.
// Each of these builds on the ones above it, and `opaque` keeps a proof from opening them all.
import unicode
import ./clock
import ./cues { Stretch }
import ./editions { Edition }
import ./tokens { Token }

pub spec data Item { is_name: Bool, text: [u8] }

// The names and words, without the times.
pub spec fn untimed(found: [Token]) -> [Item] {
  found.flat_map(token => match token {
    :speaker(text) => [Item { is_name: true, text }]
    :word(text, _) => [Item { is_name: false, text }]
    :stamp(_) | :range(_, _) => []
  })
}

// A piece is what's between spaces. In speech, every one is a word, unless it's a stamp in
// brackets.
pub spec fn spoken(pieces: [Str], edition: Edition) -> [Item] {
  pieces.flat_map(piece => if tokens.bracketed(piece, edition) is none {
    [Item { is_name: false, text: piece }]
  } else {
    []
  })
}

pub spec fn is_time(piece: Str, edition: Edition) -> Bool {
  clock.read(piece) is not none or tokens.bracketed(piece, edition) is not none
}

// Whether it's a time, perhaps with a mark after it, as in "01:05 -". Or it's nothing.
pub spec fn is_lead_in(pieces: [Str], edition: Edition) -> Bool {
  pieces.size == 0
    or (is_time(pieces[0], edition)
      and (pieces.size == 1 or (pieces.size == 2 and pieces[1] is "-" | "–" | ":" | "|")))
}

pub spec fn is_speech(items: [Item], pieces: [Str], edition: Edition) -> Bool {
  opaque
  any count in 0..=pieces.size {
    is_lead_in(pieces[..count], edition) and items == spoken(pieces[count..], edition)
  }
}

// The first `count` pieces are a name, which a colon or a time sets off from the speech.
pub spec fn is_name(name: [u8], pieces: [Str], count: Int, edition: Edition) -> Bool {
  opaque
  1 <= count <= min(pieces.size, 4)
    and if pieces[count - 1].ends_with(":") {
      name + ":" == pieces[..count].join(" ")
    } else {
      name == pieces[..count].join(" ") and count < pieces.size and is_time(pieces[count], edition)
    }
}

pub spec fn is_turn(items: [Item], pieces: [Str], edition: Edition) -> Bool {
  opaque
  items == spoken(pieces, edition)
    or (items.size > 0 and items[0].is_name and any count in 1..=pieces.size {
      any name: Text {
        is_name(name, pieces, count, edition)
          and items[0].text == tokens.speaker_named(name, edition)
      } and is_speech(items[1..], pieces[count..], edition)
    })
}

// A line is a range alone, or speech after any time and any name that open it.
pub spec fn is_line(items: [Item], line: Str, edition: Edition) -> Bool {
  opaque
  pieces = unicode.words(tokens.space_out_stamps(line, edition))
  (items.size == 0 and tokens.bare_range(pieces, edition) is not none)
    or any count in 0..=pieces.size {
      is_lead_in(pieces[..count], edition) and is_turn(items, pieces[count..], edition)
    }
}

// All that follows a label is speech.
pub spec fn is_labeled_line(items: [Item], line: Str, edition: Edition) -> Bool {
  opaque
  line.cut_text(": ").1 is some(said)
    and items.size > 0
    and items[0].is_name
    and is_speech(items[1..], unicode.words(tokens.space_out_stamps(said, edition)), edition)
}

// A stretch is a line, or a voice that its tag names and then speech.
pub spec fn is_stretch(items: [Item], stretch: Stretch, edition: Edition) -> Bool {
  opaque
  name = stretch.voice else return is_cue_text(items, stretch.text, edition)
  items.size > 0
    and items[0] == Item { is_name: true, text: name }
    and if edition.misreads_cues() {
      is_cue_text(items[1..], stretch.text, edition)
    } else {
      is_speech(items[1..], unicode.words(tokens.space_out_stamps(stretch.text, edition)), edition)
    }
}

spec fn is_cue_text(items: [Item], text: Str, edition: Edition) -> Bool {
  is_line(items, text, edition) or is_labeled_line(items, text, edition)
}

// There's a group of tokens for each stretch.
pub spec fn is_tagged_line(groups: [List<Token>], line: Str, edition: Edition) -> Bool {
  if line.is_empty() { return groups.size == 0 }
  stretches = cues.stretches(line, edition)
  groups.size == stretches.size
    and every at, stretch in stretches { is_stretch(untimed(groups[at]), stretch, edition) }
}

pub spec fn is_prose_line(groups: [List<Token>], line: Str, edition: Edition) -> Bool {
  groups.size == 1 and is_line(untimed(groups[0]), line, edition)
}

pub spec fn unspaced(text: [u8]) -> [u8] { text.filter(byte => byte != ' ') }

pub proof fn closing_up_keeps_the_rest(text: [u8]) {
  claim unspaced(text.replace(" ", "")) == unspaced(text)

  if text.size > 0 { closing_up_keeps_the_rest(text[1..]) }
}
