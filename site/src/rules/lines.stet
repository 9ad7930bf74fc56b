// The first half of reading, which finds the stamps, names and words on each line.
import ./clock { Seconds }
import ./cues
import ./tokens { Edition, Habits, Token }

pub type Kind = prose | paragraph_break | cue(start: Seconds, end: Seconds) | within_cue

pub data Line { kind: Kind, tokens: List<Token> }

pub fn of(source: Str, edition: Edition) -> List<Line> {
  texts = source.lines()
  if cues.are_in(texts) { of_subtitles(texts, edition) } else { of_prose(texts, edition) }
}

fn of_prose(texts: [Str], edition: Edition) -> List<Line> {
  var found = List<Line>(), habits = Habits {}
  for text in texts {
    on_line = tokens.of_line(text, edit habits, edition)
    if tokens.opens_with_bare_stamp(text, on_line) { habits.stamp_opens_line = true }
    found.push(Line {
      kind: if text.is_blank() { :paragraph_break } else { :prose },
      tokens: on_line,
    })
  }

  found
}

fn of_subtitles(texts: [Str], edition: Edition) -> List<Line> {
  roles = cues.roles(texts)
  are_labels_names = cues.are_labeled(texts, roles, edition)
  var found = List<Line>(), habits = Habits {}
  for index, text in texts {
    is_label_a_name = are_labels_names and index > 0 and roles[index - 1] is :times(_, _)
    found.push(match roles[index] {
      :times(start, end) => Line { kind: :cue(start, end), tokens: [] }
      :cue_text => Line {
        kind: :within_cue,
        tokens: of_cue_text(text, is_label_a_name, edit habits, edition),
      }
      :unspoken => Line { kind: :prose, tokens: [] }
    })
  }

  found
}

fn of_cue_text(
  line: Str,
  is_label_a_name: Bool,
  edit habits: Habits,
  edition: Edition,
) -> List<Token> {
  text = cues.without_tags(line)
  labeled = if is_label_a_name { tokens.of_labeled_line(text, edit habits, edition) } else { none }
  found = labeled else tokens.of_line(text, edit habits, edition)
  name = cues.opening_voice(line) else return found
  [Token.speaker(name)] + found
}
