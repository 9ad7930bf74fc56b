// The layout of a file of subtitles: its cues, and the tags in their text.
import unicode
import ./clock { Seconds }
import ./editions { Edition }
import ./escapes
import ./tokens

const note_openers: List<Text> = ["WEBVTT", "NOTE", "STYLE", "REGION"]
const spaces = ascii_set(" \t")

// Stray text is speech that's outside any cue, as after a blank line.
pub type Role = times(start: Seconds, end: Seconds) | cue_text | stray_text | unspoken

pub fn are_in(lines: [Str]) -> Bool { lines.any(line => times_on(line) is not none) }

pub fn roles(lines: [Str], edition: Edition) -> List<Role> {
  claim result.size == lines.size
  claim every index, line in lines {
    match result[index] {
      :times(start, end) => times_on(line) == some((start, end))
      :unspoken => edition.skims_subtitles() or is_furniture(lines, index)
      :cue_text | :stray_text => times_on(line) is none
    }
  }

  is_webvtt = lines.first_where(line => not line.is_blank())?.starts_with("WEBVTT") == true
  var found = List<Role>(), is_in_cue = false, is_in_note = false, cue_number: Int? = none
  spec var note_start = 0
  for index, line in lines {
    invariant if is_in_note { note_start < index and is_note(lines, note_start, index) }

    if times_on(line) is some((start, end)) {
      (is_in_cue, is_in_note) = (true, false)
      cue_number = number_above(lines[..index], found)
      found.push(:times(start, end))
    } else if line.is_blank() {
      (is_in_cue, is_in_note) = (false, false)
      found.push(:unspoken)
    } else if is_in_cue {
      is_next_number = not edition.misreads_cues() and numbers_next_cue(lines, index, cue_number)
      found.push(if is_next_number { :unspoken } else { :cue_text })
    } else {
      if opens_note(line) {
        is_in_note = true
        spec note_start = index
      }

      prove if is_in_note { is_note(lines, note_start, index + 1) }
      is_left_out = edition.skims_subtitles() or is_in_note or names_a_cue(lines, index, is_webvtt)
      found.push(if is_left_out { :unspoken } else { :stray_text })
    }
  }

  found
}

// All that may be left out: a blank line, a header or a note, and a cue's number or name.
spec fn is_furniture(lines: [Str], index: Size) -> Bool {
  lines[index].is_blank()
    or (any start in 0..=index { is_note(lines, start, index + 1) })
    or is_above_times(lines, index)
}

spec fn is_above_times(lines: [Str], index: Size) -> Bool {
  any below in index + 1..lines.size {
    times_on(lines[below]) is not none and every at in index + 1..below { lines[at].is_blank() }
  }
}

spec fn is_note(lines: [Str], start: Int, end: Int) -> Bool {
  0 <= start < end <= lines.size
    and opens_note(lines[start])
    and every at in start..end { not lines[at].is_blank() and times_on(lines[at]) is none }
}

fn opens_note(line: Str) -> Bool { note_openers.has(line.trim().cut_in(spaces).0) }

// A cue's number or name stands above its times. Only WebVTT has names that aren't numbered.
fn names_a_cue(lines: [Str], index: Size, is_webvtt: Bool) -> Bool {
  claim if result { is_above_times(lines, index) }

  (name, below) = (lines[index].trim(), lines[index + 1..])
  next = if name.parse_digits(10) is none {
    below.first()
  } else {
    below.first_where(line => not line.is_blank())
  }

  next is some(line)
    and times_on(line) is not none
    and (is_webvtt or name.bytes.last()?.is_digit() == true)
}

// The number of the cue whose times come after these lines.
fn number_above(lines: [Str], roles_found: [Role]) -> Int? {
  at = try lines.find_last_where(line => not line.is_blank())
  if roles_found[at] == :unspoken { bare_number(lines[at]) } else { none }
}

// With no blank line before it, only the number that's due can be told from one that's spoken.
fn numbers_next_cue(lines: [Str], index: Size, previous: Int?) -> Bool {
  claim if result { is_above_times(lines, index) }

  number = bare_number(lines[index]) else return false
  previous == number - 1 and lines.get(index + 1) is some(below) and times_on(below) is not none
}

// A file may open with a byte-order mark.
fn bare_number(line: Str) -> Int? { line.trim_prefix("\u{feff}").trim().parse_digits(10) }

// Reads "00:00:01,000 --> 00:00:04,000".
fn times_on(line: Str) -> (Seconds, Seconds)? {
  [start, "-->", end, ..] = line.words().list() else return none
  (try clock.read(start), try clock.read(end))
}

// The part of a line that may have speech in it.
pub fn said_on(line: Str, role: Role, edition: Edition) -> Str {
  claim if role is :cue_text | :stray_text { result == line }

  match role {
    :times(_, _) => said_after_times(line, edition)
    :cue_text | :stray_text => line
    :unspoken => ""
  }
}

// Whatever follows a cue's times on their line, unless it's all settings, such as "align:start".
fn said_after_times(line: Str, edition: Edition) -> Str {
  if edition.skims_subtitles() { return "" }
  rest = line.cut_text("-->").1?.trim().cut_in(spaces).1 else return ""
  if rest.words().list().all(is_setting) { "" } else { rest }
}

fn is_setting(piece: Str) -> Bool {
  piece[0] is 'a'..='z' | 'A'..='Z' and piece.has(':') and not piece.ends_with(":")
}

// A few labels could be speech, as in "she said: no". If most cues have one, they're names.
pub fn are_labeled(lines: [Str], roles_found: [Role], edition: Edition) -> Bool {
  var cues = 0, labeled = 0
  for index, role in roles_found {
    if role is not :times(_, _) { continue }
    cues += 1
    if lines.get(index + 1) is some(first)
        and stretches(first, edition).any(stretch => stretch.has_label(edition)) {
      labeled += 1
    }
  }

  labeled >= 2 and 2 * labeled > cues
}

// Some of a line, without its tags or escapes. `voice` is who a tag such as <v Ann> says that it's
// by.
pub data Stretch { voice: Text?, text: Text }

fn Stretch.has_label(self, edition: Edition) -> Bool {
  (@voice is none or edition.misreads_cues()) and tokens.has_label(@text, edition)
}

pub fn stretches(line: Str, edition: Edition) -> List<Stretch> {
  claim result.flat_map(stretch => stretch.text.bytes) == untagged(runs(line, edition), edition)

  var found = List<Stretch>(), current = Stretch { voice: none, text: "" }
  if edition.skims_subtitles() and line.trim().strip_prefix("<v ") is some(rest) {
    current.voice = unicode.upper(rest.cut('>').0.trim())
  }

  for at, run in runs(line, edition) {
    invariant found.flat_map(stretch => stretch.text.bytes) + current.text
      == untagged(runs(line, edition)[..at], edition)

    if not run.is_tag {
      current.text.add(escapes.read(run.text, edition))
    } else if voice_in(run.text, edition) is some(name) {
      if not current.text.is_empty() { found.push(current) }
      current = Stretch { voice: name, text: "" }
    }
  }

  found.push(current)
  found
}

// Reads <v Ann> or <v.loud Ann>.
fn voice_in(tag: Str, edition: Edition) -> Text? {
  if edition.skims_subtitles() { return none }
  (kind, name) = try split_tag(tag)
  if kind == "v" {
    tokens.speaker_named(escapes.read(try name, edition), edition)
  } else {
    none
  }
}

// Returns "v" and "Ann Lee" for <v.loud Ann Lee>.
fn split_tag(tag: Str) -> (Str, Str?)? {
  (first, rest) = (try tag.strip_prefix("<")?.strip_suffix(">")).trim_end().cut_in(spaces)
  (first.cut('.').0, rest?.trim())
}

data Run { text: Str, is_tag: Bool }

spec fn untagged(found: [Run], edition: Edition) -> [u8] {
  found.flat_map(run => if run.is_tag { "".bytes } else { escapes.read(run.text, edition).bytes })
}

fn runs(line: Str, edition: Edition) -> List<Run> {
  claim result.flat_map(run => run.text.bytes) == line
  claim every run in result {
    if run.is_tag {
      run.text.starts_with("<") and run.text.ends_with(">") and is_tag(run.text, edition)
    }
  }

  var found = List<Run>(), copied = 0, opened: Size? = none
  for at, byte in line.bytes {
    invariant if opened is some(from) { copied <= from < at and line[from] == '<' }

    if byte == '<' and (opened is none or not edition.skims_subtitles()) { opened = at }
    if byte == '>' and opened.take() is some(from) and is_tag(line[from..at + 1], edition) {
      found.push(Run { text: line[copied..from], is_tag: false })
      found.push(Run { text: line[from..at + 1], is_tag: true })
      copied = at + 1
    }
  }

  found.push(Run { text: line[copied..], is_tag: false })
  found
}

// There's none in "x < 5 and y > 3".
fn is_tag(text: Str, edition: Edition) -> Bool {
  if edition.skims_subtitles() { return true }
  (kind, rest) = split_tag(text) else return false
  if kind.bytes.first() is not some('a'..='z' | 'A'..='Z' | '/') {
    return rest is none and clock.read(kind) is not none
  }

  rest is none or kind is "v" | "lang" or text.has('=')
}

// Editions disagree about tags and escapes. So this adds those back into a token's `from_end`.
pub fn from_end_as_written(line: Str, from_end: Int, edition: Edition) -> Int {
  var said_size = 0, written_size = 0
  for _, run in reverse runs(line, edition) {
    if run.is_tag {
      written_size += tokens.size_without_spaces(run.text)
      continue
    }

    for _, piece in reverse escapes.pieces(run.text, edition) {
      said_size += tokens.size_without_spaces(piece.said)
      written_size += tokens.size_without_spaces(piece.written)
      if said_size >= from_end { return from_end + written_size - said_size }
    }
  }

  panic("a word is within its line")
}
