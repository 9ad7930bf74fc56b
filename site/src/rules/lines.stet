// The first half of reading, which finds the stamps, names and words on each line.
import ./clock { Seconds }
import ./cues
import ./fidelity { untimed }
import ./tokens { Edition, Habits, Token }

pub type Kind = prose | paragraph_break | cue(start: Seconds, end: Seconds) | within_cue

pub data Line { kind: Kind, tokens: List<Token> }

pub fn of(source: Str, edition: Edition) -> List<Line> {
  texts = source.lines()
  if cues.are_in(texts) { of_subtitles(texts, edition) } else { of_prose(texts, edition) }
}

fn of_prose(texts: [Str], edition: Edition) -> List<Line> {
  claim result.size == texts.size
  claim every index, text in texts {
    fidelity.is_line(untimed(result[index].tokens), text, edition)
  }

  var found = List<Line>(), habits = Habits {}
  for text in texts {
    on_line = tokens.of_line(text, edit habits, edition)
    if tokens.opens_with_bare_stamp(text, on_line) { habits.stamp_opens_line = true }
    found.push(Line {
      kind: if text.is_blank() { :paragraph_break } else { :prose },
      tokens: on_line,
    })
  }

  found
}

fn of_subtitles(texts: [Str], edition: Edition) -> List<Line> {
  roles = cues.roles(texts, edition)
  are_labels_names = cues.are_labeled(texts, roles, edition)
  var found = List<Line>(), habits = Habits {}
  for index, text in texts {
    (kind, said): (Kind, Str) = match roles[index] {
      :times(start, end) => (:cue(start, end), cues.said_after_times(text, edition))
      :cue_text => (:within_cue, text)
      :stray_text => (:prose, text)
      :unspoken => (:prose, "")
    }

    is_label_a_name = are_labels_names and index > 0 and roles[index - 1] is :times(_, _)
    found.push(Line { kind, tokens: of_tagged(said, is_label_a_name, edit habits, edition) })
  }

  found
}

fn of_tagged(
  line: Str,
  is_label_a_name: Bool,
  edit habits: Habits,
  edition: Edition,
) -> List<Token> {
  var found = List<Token>()
  if line.is_empty() { return found }
  stretches = cues.stretches(line, edition)
  for index, stretch in stretches {
    if stretch.voice is some(name) { found.push(:speaker(name)) }
    labeled = if is_label_a_name {
      tokens.of_labeled_line(stretch.text, edit habits, edition)
    } else {
      none
    }

    on_stretch = labeled else tokens.of_line(stretch.text, edit habits, edition)
    to_come = stretches[index + 1..].sum(later => tokens.size_without_spaces(later.text))
    for token in take on_stretch { found.push(followed_by(token, to_come)) }
  }

  found
}

// A word's `from_end` has to count to the end of its whole line.
fn followed_by(take token: Token, size: Int) -> Token {
  match take token {
    :word(text, from_end) => :word(text, from_end + size)
    other => other
  }
}
