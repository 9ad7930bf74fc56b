// Tells the stamps and the speaker's name on a line of a transcript from the words that were said.
import unicode
import ./clock { Seconds }
import ./sentences

const longest_name = 4
const name_particles: List<Text> = ["al", "bin", "da", "de", "del", "der", "la", "van", "von"]
const prepositions: List<Text> = ["About", "After", "Around", "At", "Before", "By", "Until"]

pub type Token = stamp(Seconds) | speaker(Text) | word(Text)

// "4:30 was the first sailing" begins with a spoken time, unless `expects_stamp` says that the
// lines of this transcript begin with bare stamps.
pub fn of_line(line: Str, expects_stamp: Bool = false) -> List<Token> {
  spaced = space_out_stamps(line)
  pieces = unicode.words(spaced)
  var tokens = List<Token>(), rest = pieces[..]

  if opening_stamp(rest, expects_stamp) is some(seconds) {
    tokens.push(:stamp(seconds))
    rest = rest[1..]
    if rest is ["-" | "–" | ":" | "|", ..] { rest = rest[1..] }
  }

  if heading(rest) is some(found) {
    tokens.push(:speaker(unicode.upper(found.name)))
    if found.seconds is some(seconds) { tokens.push(:stamp(seconds)) }
    rest = rest[found.piece_count..]
  }

  for piece in rest {
    tokens.push(if bracketed(piece) is some(seconds) { :stamp(seconds) } else { :word(piece) })
  }

  tokens
}

// A stamp may touch its neighbors, as in "home.[03:10]Then".
fn space_out_stamps(line: Str) -> Text {
  var spaced = "", copied = 0, opened = 0
  for at, byte in line.bytes {
    if byte is '[' | '(' { opened = at }
    if byte is ']' | ')' and opened >= copied and bracketed(line[opened..at + 1]) is not none {
      spaced.add("{line[copied..opened]} {line[opened..at + 1].replace(" ", "")} ")
      copied = at + 1
    }
  }

  spaced + line[copied..]
}

// Of a range, such as [00:07 --> 00:12], only the start is kept.
fn bracketed(piece: Str) -> Seconds? {
  inside =
    piece.strip_prefix("[")?.strip_suffix("]") else piece.strip_prefix("(")?.strip_suffix(")")
  (start, end) = (try inside).cut('-')
  if end is some(rest) { _ = try clock.read(rest.trim_prefix("->").trim()) }
  clock.read(start.trim())
}

// Nobody says 04:30 or 1:04:30 aloud, so those are stamps even without brackets.
fn unmistakable(piece: Str) -> Seconds? {
  if piece.starts_with("0") or piece.count(":") > 1 { clock.read(piece) } else { none }
}

fn opening_stamp(pieces: [Str], expects_stamp: Bool) -> Seconds? {
  first = try pieces.first()
  if (bracketed(first) else unmistakable(first)) is some(seconds) { return seconds }
  seconds = try clock.read(first)
  if expects_stamp or pieces.size == 1 or heading(pieces[1..]) is not none { seconds } else { none }
}

data Heading { name: Text, seconds: Seconds?, piece_count: Int }

// Reads "Ann Lee:", "Ann Lee: 00:12", "Ann Lee (00:12):", or a whole line such as "Ann Lee  0:12".
fn heading(pieces: [Str]) -> Heading? {
  for count in 1..=min(pieces.size, longest_name) {
    piece = pieces[count - 1]
    if not is_name_part(piece.trim_suffix(":"), is_first: count == 1) { return none }
    (name, after) = (pieces[..count].join(" "), pieces[count..])
    if piece.ends_with(":") {
      seconds = unmistakable(after.first() else "")
      return Heading {
        name: name.trim_suffix(":"),
        seconds,
        piece_count: if seconds is none { count } else { count + 1 },
      }
    }

    if after is [stamp, ":", ..] and bracketed(stamp) is some(seconds) {
      return Heading { name, seconds, piece_count: count + 2 }
    }

    if after is [stamp]
        and (clock.read(stamp) else bracketed(stamp)) is some(seconds)
        and not prepositions.has(piece) {
      return Heading { name, seconds, piece_count: count + 1 }
    }
  }

  none
}

fn is_name_part(piece: Str, is_first: Bool) -> Bool {
  if not is_first and (name_particles.has(piece) or piece.parse_digits(10) is not none) {
    return true
  }

  letters = piece.char_list()
  initial = letters.first() else return false
  if not unicode.is_letter(initial) or unicode.is_lower(initial) { return false }
  sentences.is_abbreviation(piece)
    or letters.all(c => unicode.is_word_char(c) or c is '-' | '\'' | '’')
}
