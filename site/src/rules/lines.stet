// The first half of reading, which finds the stamps, names and words on each line.
import ./clock { Seconds }
import ./cues { Stretch }
import ./editions { Edition }
import ./fidelity { untimed }
import ./tokens { Habits, Token }

pub type Kind = prose | paragraph_break | cue(start: Seconds, end: Seconds) | within_cue

// Its tokens are in one group, unless a tag changes the voice partway.
pub data Line { kind: Kind, groups: List<List<Token>> }

pub fn of(source: Str, edition: Edition) -> List<Line> {
  claim result.size == source.lines().size
  claim every index, text in source.lines() {
    found = result[index].groups
    if cues.are_in(source.lines()) {
      role = cues.roles(source.lines(), edition)[index]
      fidelity.is_tagged_line(found, cues.said_on(text, role, edition), edition)
    } else {
      fidelity.is_prose_line(found, text, edition)
    }
  }

  texts = source.lines()
  if cues.are_in(texts) { of_subtitles(texts, edition) } else { of_prose(texts, edition) }
}

fn of_prose(texts: [Str], edition: Edition) -> List<Line> {
  claim result.size == texts.size
  claim every index, text in texts { fidelity.is_prose_line(result[index].groups, text, edition) }

  var found = List<Line>(), habits = Habits {}
  for text in texts {
    on_line = tokens.of_line(text, edit habits, edition)
    if tokens.opens_with_bare_stamp(text, on_line) { habits.stamp_opens_line = true }
    found.push(Line {
      kind: if text.is_blank() { :paragraph_break } else { :prose },
      groups: [on_line],
    })
  }

  found
}

fn of_subtitles(texts: [Str], edition: Edition) -> List<Line> {
  claim result.size == texts.size
  claim every index in 0..texts.size {
    fidelity.is_tagged_line(
      result[index].groups,
      cues.said_on(texts[index], cues.roles(texts, edition)[index], edition),
      edition,
    )
  }

  roles = cues.roles(texts, edition)
  are_labels_names = cues.are_labeled(texts, roles, edition)
  var found = List<Line>(), habits = Habits {}
  for index, text in texts {
    kind: Kind = match roles[index] {
      :times(start, end) => :cue(start, end)
      :cue_text => :within_cue
      :stray_text | :unspoken => :prose
    }

    is_label_a_name = are_labels_names and index > 0 and roles[index - 1] is :times(_, _)
    said = cues.said_on(text, roles[index], edition)
    found.push(Line { kind, groups: of_tagged(said, is_label_a_name, edit habits, edition) })
  }

  found
}

fn of_tagged(
  line: Str,
  is_label_a_name: Bool,
  edit habits: Habits,
  edition: Edition,
) -> List<List<Token>> {
  claim fidelity.is_tagged_line(result, line, edition)

  if line.is_empty() { return [] }
  stretches = cues.stretches(line, edition)
  var groups = List<List<Token>>()
  for index, stretch in stretches {
    invariant groups.size == index
    invariant every at in 0..index {
      fidelity.is_stretch(untimed(groups[at]), stretches[at], edition)
    }

    to_come = stretches[index + 1..].sum(later => tokens.size_without_spaces(later.text))
    groups.push(followed_by(of_stretch(stretch, is_label_a_name, edit habits, edition), to_come))
  }

  groups
}

fn of_stretch(
  stretch: Stretch,
  is_label_a_name: Bool,
  edit habits: Habits,
  edition: Edition,
) -> List<Token> {
  claim fidelity.is_stretch(untimed(result), stretch, edition)

  text = stretch.text[..]
  if stretch.voice is some(name) and not edition.misreads_cues() {
    return [Token.speaker(name)] + tokens.of_speech(text, edition)
  }

  labeled = if is_label_a_name { tokens.of_labeled_line(text, edit habits, edition) } else { none }
  found = labeled else tokens.of_line(text, edit habits, edition)
  name = stretch.voice else return found
  [Token.speaker(name)] + found
}

// A word's `from_end` has to count to the end of its whole line.
fn followed_by(take found: List<Token>, size: Int) -> List<Token> {
  claim untimed(result) == untimed(old found)

  if size == 0 { return found }
  found.map(token => if token is :word(text, from_end) {
    Token.word(text, from_end + size)
  } else {
    token
  })
}
