// Tells the stamps and the speaker's name on a line of a transcript from the words that were said.
import unicode
import ./clock { Seconds }
import ./editions { Edition }
import ./fidelity { unspaced, untimed }
import ./sentences

const longest_name = 4
const name_particles: List<Text> = ["al", "bin", "da", "de", "del", "der", "la", "van", "von"]
const prepositions: List<Text> = ["About", "After", "Around", "At", "Before", "By", "Until"]
const dashes: List<Text> = ["-", "--", "–", "—"]
const dashes_and_arrows: List<Text> = dashes + ["->", "-->", "→"]
const first_edition_links: List<Text> = ["-", "-->"]
const times_and_spaces = ascii_set_where(c => c.is_space() or c is '0'..='9' | ':' | '.' | ',')

// `from_end` counts the bytes from a word's start to its line's end, apart from spaces. So it's the
// same however the line is read.
pub type Token =
  | stamp(Seconds)
  | range(start: Seconds, end: Seconds)
  | speaker(Text)
  | word(text: Text, from_end: Int)

// Where a transcript has put bare stamps so far. Anywhere else, the time in "4:30 was the first
// sailing" is taken to be spoken.
pub data Habits { stamp_opens_line: Bool = false, stamp_follows_name: Bool = false }

pub fn of_line(line: Str, edit habits: Habits, edition: Edition) -> List<Token> {
  claim fidelity.is_line(untimed(result), line, edition)

  spaced = space_out_stamps(line, edition)
  pieces = unicode.words(spaced)
  if bare_range(pieces, edition) is some((start, end)) { return [:range(start, end)] }
  stamp = opening_stamp(pieces, habits.stamp_opens_line, edition)
    else return turn(pieces, edit habits, edition)
  [stamp] + turn(pieces[lead_in_size(pieces)..], edit habits, edition)
}

// Reads text that has no name in it, though it may open with a stamp that nobody would say.
pub fn of_speech(text: Str, edition: Edition) -> List<Token> {
  claim fidelity.is_speech(untimed(result), unicode.words(space_out_stamps(text, edition)), edition)

  spaced = space_out_stamps(text, edition)
  pieces = unicode.words(spaced)
  first = pieces.first() else return []
  stamp = unmistakable(first).map(seconds => Token.stamp(seconds))
    else bracketed(first, edition)
    else return speech(pieces, edition)
  [stamp] + speech(pieces[lead_in_size(pieces)..], edition)
}

// Counts an opening stamp, and any mark after it.
fn lead_in_size(pieces: [Str]) -> Size {
  if pieces[1..] is ["-" | "–" | ":" | "|", ..] { 2 } else { 1 }
}

pub fn bare_range(pieces: [Str], edition: Edition) -> (Seconds, Seconds)? {
  if edition.ignores_ranges() or pieces.size > 3 { return none }
  two_times(pieces.join(" "), dashes)
}

// Reads speech, and any name before it.
fn turn(pieces: [Str], edit habits: Habits, edition: Edition) -> List<Token> {
  claim fidelity.is_turn(untimed(result), pieces, edition)

  found = heading(pieces, edition) else return speech(pieces, edition)
  rest = pieces[found.piece_count..]
  said = if found.stamp is some(stamp) {
    [stamp] + speech(rest, edition)
  } else {
    after_name(rest, edit habits, edition)
  }

  [Token.speaker(speaker_named(found.name, edition))] + said
}

// Names that look the same have to be one person, or a join between them would go unflagged.
pub fn speaker_named(name: Str, edition: Edition) -> Text {
  if edition.reads_as_typed() { return unicode.upper(name) }
  unicode.nfc(unicode.upper(unicode.words(name).join(" ").replace("’", "'")))
}

// Reads a line whose label is a name, however it's spelled. Returns none if it has no label.
pub fn of_labeled_line(line: Str, edit habits: Habits, edition: Edition) -> List<Token>? {
  claim if result is some(found) { fidelity.is_labeled_line(untimed(found), line, edition) }

  (label, said) = try split_label(line, edition)
  label + after_name(unicode.words(space_out_stamps(said, edition)), edit habits, edition)
}

pub fn has_label(line: Str, edition: Edition) -> Bool { split_label(line, edition) is not none }

// A label is the text before a line's first colon and space. A stamp there is still a stamp.
fn split_label(line: Str, edition: Edition) -> (List<Token>, Str)? {
  claim if result is some((found, said)) {
    line.cut_text(": ").1 == said and untimed(found).size == 1 and untimed(found)[0].is_name
  }

  if edition.ignores_labels() { return none }
  (label, some(said)) = line.cut_text(": ") else return none
  var tokens = List<Token>(), name_parts = List<Text>(), no_habits = Habits {}
  for token in of_line("{label}:", edit no_habits, edition) {
    match token {
      :speaker(text) | :word(text, _) => name_parts.push(text)
      else => tokens.push(token)
    }
  }

  name = name_parts.join(" ").trim_suffix(":").trim()
  if name.is_empty() { return none }
  tokens.push(:speaker(speaker_named(name, edition)))
  (tokens, said)
}

// Whether a line that was read as `found` shows that the transcript's lines open with bare stamps.
pub fn opens_with_bare_stamp(line: Str, found: [Token]) -> Bool {
  match found {
    [:stamp(_), :word(_, _), ..] => line.trim()[0].is_digit()
    [:range(_, _)] => unmistakable(unicode.words(line)[0]) is not none
    else => false
  }
}

// Reads what comes straight after a name and its colon.
fn after_name(pieces: [Str], edit habits: Habits, edition: Edition) -> List<Token> {
  claim fidelity.is_speech(untimed(result), pieces, edition)

  first = pieces.first() else return []
  time = if habits.stamp_follows_name { clock.read(first) } else { unmistakable(first) }
  seconds = time else return speech(pieces, edition)
  if not edition.forgets_stamps_after_names() { habits.stamp_follows_name = true }
  [Token.stamp(seconds)] + speech(pieces[1..], edition)
}

fn speech(pieces: [Str], edition: Edition) -> List<Token> {
  claim untimed(result) == fidelity.spoken(pieces, edition)

  var tokens = List<Token>(), from_end = pieces.sum(piece => piece.size)
  for piece in pieces {
    tokens.push(bracketed(piece, edition) else :word(piece, from_end))
    from_end -= piece.size
  }

  tokens
}

pub fn size_without_spaces(text: Str) -> Int { unicode.words(text).sum(piece => piece.size) }

// A stamp may touch its neighbors, as in "home.[03:10]Then".
pub fn space_out_stamps(line: Str, edition: Edition) -> Text {
  claim unspaced(result) == unspaced(line)

  var spaced = "", copied = 0, opened = 0
  for at, byte in line.bytes {
    invariant unspaced(spaced) == unspaced(line.bytes[..copied])

    if byte is '[' | '(' { opened = at }
    if byte is ']' | ')'
        and opened >= copied
        and bracketed(line[opened..at + 1], edition) is not none {
      spaced.add(line[copied..opened])
      spaced.add(set_apart(line[opened..at + 1]))
      copied = at + 1
    }
  }

  spaced + line[copied..]
}

fn set_apart(stamp: Str) -> Text {
  claim unspaced(result) == unspaced(stamp)

  proof fidelity.closing_up_keeps_the_rest(stamp)
  " {stamp.replace(" ", "")} "
}

// Reads a stamp such as [00:07], or a range such as [00:07 --> 00:12].
pub fn bracketed(piece: Str, edition: Edition) -> Token? {
  claim if result is some(token) {
    token is :stamp(_) | :range(_, _)
      and piece[0] is '[' | '('
      and piece[piece.size - 1] is ']' | ')'
  }

  inside =
    try (piece.strip_prefix("[")?.strip_suffix("]") else piece.strip_prefix("(")?.strip_suffix(")"))
  if clock.read(inside.trim()) is some(seconds) { return :stamp(seconds) }
  if edition.ignores_ranges() {
    return :stamp((try two_times(inside, first_edition_links)).0)
  }

  (start, end) = try two_times(inside, dashes_and_arrows)
  :range(start, end)
}

fn two_times(text: Str, links: [Text]) -> (Seconds, Seconds)? {
  link = text.trim_chars(times_and_spaces)
  if not links.has(link) { return none }
  (start, end) = text.cut_text(link)
  (try clock.read(start.trim()), try clock.read((try end).trim()))
}

// Nobody says 04:30 or 1:04:30 aloud, so those are stamps even without brackets.
fn unmistakable(piece: Str) -> Seconds? {
  if piece.starts_with("0") or piece.count(":") > 1 { clock.read(piece) } else { none }
}

fn opening_stamp(pieces: [Str], expects_stamp: Bool, edition: Edition) -> Token? {
  first = try pieces.first()
  seconds = clock.read(first) else return bracketed(first, edition)
  is_stamp = expects_stamp
    or unmistakable(first) is not none
    or pieces.size == 1
    or heading(pieces[1..], edition) is not none
  if is_stamp { :stamp(seconds) } else { none }
}

data Heading { name: Text, stamp: Token?, name_size: Int, piece_count: Int }

// Reads "Ann Lee:", "Ann Lee (00:12):", or a whole line such as "Ann Lee  0:12".
fn heading(pieces: [Str], edition: Edition) -> Heading? {
  claim if result is some(found) {
    fidelity.is_name(found.name, pieces, found.name_size, edition)
      and found.name_size <= found.piece_count <= pieces.size
      and fidelity.is_lead_in(pieces[found.name_size..found.piece_count], edition)
      and if found.stamp is some(token) {
        token is :stamp(_) | :range(_, _)
      } else {
        found.piece_count == found.name_size
      }
  }

  for count in 1..=min(pieces.size, longest_name) {
    piece = pieces[count - 1]
    if not is_name_part(piece.trim_suffix(":"), is_first: count == 1) { return none }
    (name, after) = (pieces[..count].join(" "), pieces[count..])
    if piece.ends_with(":") {
      return Heading {
        name: name.trim_suffix(":"),
        stamp: none,
        name_size: count,
        piece_count: count,
      }
    }

    if after is [time, ":", ..] and bracketed(time, edition) is some(stamp) {
      return Heading { name, stamp, name_size: count, piece_count: count + 2 }
    }

    if after is [time]
        and (clock.read(time).map(seconds => Token.stamp(seconds)) else bracketed(time, edition))
          is some(stamp)
        and not prepositions.has(piece) {
      return Heading { name, stamp, name_size: count, piece_count: count + 1 }
    }
  }

  none
}

fn is_name_part(piece: Str, is_first: Bool) -> Bool {
  if not is_first and (name_particles.has(piece) or piece.parse_digits(10) is not none) {
    return true
  }

  letters = piece.char_list()
  initial = letters.first() else return false
  if not unicode.is_letter(initial) or unicode.is_lower(initial) { return false }
  sentences.is_abbreviation(piece)
    or letters.all(c => unicode.is_word_char(c) or c is '-' | '\'' | '’')
}
