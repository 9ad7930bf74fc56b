// The layout of a file of subtitles: its cues, and the tags in their text.
import unicode
import ./clock { Seconds }
import ./tokens { Edition }

// Whatever is outside a cue, such as its number or the file's header, wasn't spoken.
pub type Role = times(start: Seconds, end: Seconds) | cue_text | unspoken

pub fn are_in(lines: [Str]) -> Bool { lines.any(line => times_on(line) is not none) }

pub fn roles(lines: [Str]) -> List<Role> {
  var found = List<Role>(), is_in_cue = false
  for line in lines {
    if times_on(line) is some((start, end)) {
      found.push(:times(start, end))
      is_in_cue = true
    } else {
      if line.is_blank() { is_in_cue = false }
      found.push(if is_in_cue { :cue_text } else { :unspoken })
    }
  }

  found
}

// Reads "00:00:01,000 --> 00:00:04,000".
fn times_on(line: Str) -> (Seconds, Seconds)? {
  [start, "-->", end, ..] = line.words().list() else return none
  (try clock.read(start), try clock.read(end))
}

// A few labels could be speech, as in "she said: no". If most cues have one, they're names.
pub fn are_labeled(lines: [Str], roles_found: [Role], edition: Edition) -> Bool {
  var cues = 0, labeled = 0
  for index, role in roles_found {
    if role is not :times(_, _) { continue }
    cues += 1
    if lines.get(index + 1) is some(first) and tokens.has_label(without_tags(first), edition) {
      labeled += 1
    }
  }

  labeled >= 2 and 2 * labeled > cues
}

pub fn opening_voice(line: Str) -> Text? {
  unicode.upper((try line.trim().strip_prefix("<v ")).cut('>').0.trim())
}

pub fn without_tags(line: Str) -> Text {
  var text = "", rest = line
  while rest.cut('<') is (before, some(tag)) and tag.cut('>') is (_, some(after)) {
    text.add(before)
    rest = after
  }

  text + rest
}
