// Tells the stamps and the speaker's name on a line of a transcript from the words that were said.
import unicode
import ./clock { Seconds }
import ./sentences

const longest_name = 4
const name_particles: List<Text> = ["al", "bin", "da", "de", "del", "der", "la", "van", "von"]
const prepositions: List<Text> = ["About", "After", "Around", "At", "Before", "By", "Until"]

// The rules for what counts as a word. Saved quotes count words, so an edition never changes.
pub type Edition = first | second

pub const latest_edition = Edition.second

// `from_end` counts the bytes from a word's start to its line's end, apart from spaces. So it's the
// same however the line is read.
pub type Token = stamp(Seconds) | speaker(Text) | word(text: Text, from_end: Int)

// Where a transcript has put bare stamps so far. Anywhere else, the time in "4:30 was the first
// sailing" is taken to be spoken.
pub data Habits { stamp_opens_line: Bool = false, stamp_follows_name: Bool = false }

pub fn of_line(line: Str, edit habits: Habits, edition: Edition) -> List<Token> {
  spaced = space_out_stamps(line)
  pieces = unicode.words(spaced)
  var tokens = List<Token>(), rest = pieces[..]

  if opening_stamp(rest, habits.stamp_opens_line) is some(seconds) {
    tokens.push(:stamp(seconds))
    rest = rest[1..]
    if rest is ["-" | "–" | ":" | "|", ..] { rest = rest[1..] }
  }

  found = heading(rest) else return tokens + speech(rest)
  tokens.push(:speaker(unicode.upper(found.name)))
  rest = rest[found.piece_count..]
  seconds = found.seconds else return tokens + after_name(rest, edit habits, edition)
  tokens.push(:stamp(seconds))
  tokens + speech(rest)
}

// Reads what comes straight after a name and its colon.
fn after_name(pieces: [Str], edit habits: Habits, edition: Edition) -> List<Token> {
  first = pieces.first() else return []
  time = if habits.stamp_follows_name { clock.read(first) } else { unmistakable(first) }
  seconds = time else return speech(pieces)
  if edition != :first { habits.stamp_follows_name = true }
  [Token.stamp(seconds)] + speech(pieces[1..])
}

fn speech(pieces: [Str]) -> List<Token> {
  var tokens = List<Token>(), from_end = pieces.sum(piece => piece.size)
  for piece in pieces {
    tokens.push(
      if bracketed(piece) is some(seconds) { :stamp(seconds) } else { :word(piece, from_end) }
    )
    from_end -= piece.size
  }

  tokens
}

// A stamp may touch its neighbors, as in "home.[03:10]Then".
fn space_out_stamps(line: Str) -> Text {
  var spaced = "", copied = 0, opened = 0
  for at, byte in line.bytes {
    if byte is '[' | '(' { opened = at }
    if byte is ']' | ')' and opened >= copied and bracketed(line[opened..at + 1]) is not none {
      spaced.add("{line[copied..opened]} {line[opened..at + 1].replace(" ", "")} ")
      copied = at + 1
    }
  }

  spaced + line[copied..]
}

// Of a range, such as [00:07 --> 00:12], only the start is kept.
fn bracketed(piece: Str) -> Seconds? {
  inside =
    piece.strip_prefix("[")?.strip_suffix("]") else piece.strip_prefix("(")?.strip_suffix(")")
  (start, end) = (try inside).cut('-')
  if end is some(rest) { _ = try clock.read(rest.trim_prefix("->").trim()) }
  clock.read(start.trim())
}

// Nobody says 04:30 or 1:04:30 aloud, so those are stamps even without brackets.
fn unmistakable(piece: Str) -> Seconds? {
  if piece.starts_with("0") or piece.count(":") > 1 { clock.read(piece) } else { none }
}

fn opening_stamp(pieces: [Str], expects_stamp: Bool) -> Seconds? {
  first = try pieces.first()
  if (bracketed(first) else unmistakable(first)) is some(seconds) { return seconds }
  seconds = try clock.read(first)
  if expects_stamp or pieces.size == 1 or heading(pieces[1..]) is not none { seconds } else { none }
}

data Heading { name: Text, seconds: Seconds?, piece_count: Int }

// Reads "Ann Lee:", "Ann Lee (00:12):", or a whole line such as "Ann Lee  0:12".
fn heading(pieces: [Str]) -> Heading? {
  for count in 1..=min(pieces.size, longest_name) {
    piece = pieces[count - 1]
    if not is_name_part(piece.trim_suffix(":"), is_first: count == 1) { return none }
    (name, after) = (pieces[..count].join(" "), pieces[count..])
    if piece.ends_with(":") {
      return Heading { name: name.trim_suffix(":"), seconds: none, piece_count: count }
    }

    if after is [stamp, ":", ..] and bracketed(stamp) is some(seconds) {
      return Heading { name, seconds, piece_count: count + 2 }
    }

    if after is [stamp]
        and (clock.read(stamp) else bracketed(stamp)) is some(seconds)
        and not prepositions.has(piece) {
      return Heading { name, seconds, piece_count: count + 1 }
    }
  }

  none
}

fn is_name_part(piece: Str, is_first: Bool) -> Bool {
  if not is_first and (name_particles.has(piece) or piece.parse_digits(10) is not none) {
    return true
  }

  letters = piece.char_list()
  initial = letters.first() else return false
  if not unicode.is_letter(initial) or unicode.is_lower(initial) { return false }
  sentences.is_abbreviation(piece)
    or letters.all(c => unicode.is_word_char(c) or c is '-' | '\'' | '’')
}
