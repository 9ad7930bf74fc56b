import ./clock
import ./reading

fn revision_of(before: Str, after: Str) -> Revision {
  Revision(reading.read(before), reading.read(after))
}

// `places` has each old word's new position, or none if it was deleted. Every quote has to run from
// the first of its words that's left to the last.
fn expect_quotes_to_follow(before: Str, after: Str, places: [Int?]) {
  moves = revision_of(before, after)
  for end in 1..=places.size {
    for start in 0..end {
      kept = places[start..end].filter_map(place => place)
      expected = kept.first().map(first => Span { start: first, end: kept[kept.size - 1] + 1 })
      expect (start, end, moves.follow(Span { start, end })) == (start, end, expected)
    }
  }
}

test "a deleted answer's quote doesn't pass to someone else who said the same" {
  (both, one) = ("Ann: Did you?\nTom: No.\nJo: No.", "Ann: Did you?\nJo: No.")
  expect_quotes_to_follow(both, one, [0, 1, none, 2])
  expect_quotes_to_follow(one, both, [0, 1, 3])
}

test "a quote stays in its sentence when one that begins alike is deleted" {
  expect_quotes_to_follow("I was wet. I was sad.", "I was sad.", [none, none, none, 0, 1, 2])
}

test "a quote keeps its words when the same word is added or deleted beside it" {
  (long, short) = ("So I said I was sad.", "So I was sad.")
  expect revision_of(long, short).follow(Span { start: 3, end: 6 }) == Span { start: 1, end: 4 }
  expect revision_of(short, long).follow(Span { start: 1, end: 4 }) == Span { start: 3, end: 6 }
}

type Voice = ann | tom | jo

table Saying | text: Str {
  no         | "No."
  no_i_was   | "No I was."
  i_was      | "I was."
  i_was_cold | "I was cold."
  i_was_not  | "I was not cold."
  was_i      | "Was I cold."
}

data Remark { voice: Voice, saying: Saying }

fn Remark.line(self) -> Text { "{@voice.name.upper_ascii()}: {@saying.text}\n" }

fn Remark.size(self) -> Int { @saying.text.words().list().size }

test "quotes stay on their very words as sentences come and go, though they're much alike" (
  drawn: List<(Remark, Bool)>,
) {
  var long = "", short = "", in_short = List<Int?>(), in_long = List<Int?>()

  // If one person said one thing twice, nothing could tell which of the two was deleted.
  for remark, is_in_both in Map.of(drawn, pair => pair) {
    long.add(remark.line())
    if is_in_both { short.add(remark.line()) }
    for _ in 0..remark.size() {
      in_short.push(if is_in_both { in_long.size } else { none })
      if is_in_both { in_long.push(in_short.size - 1) }
    }
  }

  expect_quotes_to_follow(long, short, in_short)
  expect_quotes_to_follow(short, long, in_long)
}

// Each way to give a line its own time. `A` is when it starts, and `B` when it ends.
table Stamping | pattern: Str {
  opening      | "[A] #"
  closing      | "# [B]"
  both         | "[A] # [B]"
  own_line     | "[A]\n#"
  range        | "[A - B] #"
  cue          | "A --> B\n#\n"
}

type Lines = List<(Remark, Bool)> where it.size <= 8

test "where each line has a stamp, quotes stay on their own take as others come and go" (
  drawn: Lines,
  stamping: Stamping,
  has_stops: Bool,
) {
  var long = "", short = "", in_short = List<Int?>(), in_long = List<Int?>()
  for index, (remark, is_in_both) in drawn {
    said = if has_stops { remark.line().trim() } else { remark.line().trim().replace(".", "") }
    line = stamping.pattern
      .replace("A", clock.write(10 * index))
      .replace("B", clock.write(10 * index + 5))
      .replace("#", said)
    long.add("{line}\n")
    if is_in_both { short.add("{line}\n") }
    for _ in 0..remark.size() {
      in_short.push(if is_in_both { in_long.size } else { none })
      if is_in_both { in_long.push(in_short.size - 1) }
    }
  }

  expect_quotes_to_follow(long, short, in_short)
  expect_quotes_to_follow(short, long, in_long)
}

test "a quote doesn't stop short at a take that's added inside it, though it begins alike" {
  (before, after) =
    ("[0:00] I was [0:20] I was cold", "[0:00] I was [0:10] I was [0:20] I was cold")
  expect_quotes_to_follow(before, after, [0, 1, 4, 5, 6])
}

type Shift = Int where 0 <= it <= 3

test "putting every stamp later moves no quote, though the same words now have an old time" (
  drawn: Lines,
  shift: Shift,
) {
  [before, after] = [0, shift].map(
    later => List
      .filled_by(drawn.size, at => "[{clock.write(at + later)}] {drawn[at].0.line()}")
      .join("")
  ) else panic("there are two")
  size = drawn.sum(((remark, _)) => remark.size())
  expect_quotes_to_follow(before, after, List.filled_by(size, at => some(at)))
}

type Retakes = List<(Remark, Voice)> where it.size <= 12

test "correcting who spoke, and when, moves no quote" (retakes: Retakes) {
  before = retakes.map(((remark, _)) => remark.line()).join("")
  after = retakes.map(((remark, voice)) => "[0:05] {Remark { ..remark, voice }.line()}").join("")
  size = retakes.sum(((remark, _)) => remark.size())
  expect_quotes_to_follow(before, after, List.filled_by(size, at => some(at)))
}

// Each is followed by a word that stays, since a deletion beside an addition is a replacement.
type Fate = kept | deleted | added | respelled
type Fates = List<(Fate, Bool)> where it.size <= 15

test "quotes stay on their very words through many small corrections at once" (fates: Fates) {
  var before = "", after = "", places = List<Int?>(), next = 0
  for index, (fate, ends_sentence) in fates {
    if fate != :added {
      before.add(" Old{index}")
      places.push(if fate == :deleted { none } else { next })
    }

    if fate != :deleted {
      after.add(if fate == :kept { " Old{index}" } else { " New{index}" })
      next += 1
    }

    stays = " Same{index}{if ends_sentence { "." } else { "" }}"
    before.add(stays)
    after.add(stays)
    places.push(next)
    next += 1
  }

  expect_quotes_to_follow(before, after, places)
}

// Each is followed by a word that stays, and each of the two may be struck.
type StruckFates = List<(Fate, Bool, Bool)> where 1 <= it.size <= 10

test "a word is struck after a correction just if it's from one word of a strike to another" (
  fates: StruckFates,
) {
  var before = "", after = "", struck = Set<Size>(), size = 0, strike = 0

  // For each new word, the number of its strike if it was struck and is as it was.
  var survivors = List<Int?>()
  for index, (fate, is_struck, is_next_struck) in fates {
    for (word, change, wanted) in [
      ("W{index}", fate, is_struck),
      ("S{index}", Fate.kept, is_next_struck),
    ] {
      if change != :added {
        before.add(" {word}")
        if wanted { struck.add(size) } else { strike += 1 }
        size += 1
      }

      if change == :deleted { continue }
      after.add(if change == :kept { " {word}" } else { " New{word}" })
      survivors.push(if change == :kept and wanted { strike } else { none })
    }
  }

  // The quote has one more word at each edge, which is kept.
  span = Span { start: 0, end: size + 2 }
  quote = Quote { recording: 1, span }.with_words(span, Set.of(struck.keys().map(at => at + 1)))
  moved = revision_of("First{before} Last", "First{after} Last")
    .follow_quote(quote else panic("its edges are kept"))
  expect moved?.span == Span { start: 0, end: survivors.size + 2 }
  for at in 0..survivors.size {
    is_struck = survivors[..at + 1].any(first => first is not none and survivors[at..].has(first))
    expect (before, after, at, moved?.is_struck(at + 1)) == (before, after, at, some(is_struck))
  }
}
