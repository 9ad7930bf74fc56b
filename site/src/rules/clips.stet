// A quote says which words were selected, and a clip is that quote cut from its recording.
import time
import ./clock { Seconds, Time }
import ./periods { Period }
import ./stamps { Stamps }
import ./transcript { Span, Transcript, Word }

part shortening

pub data Recording { name: Text, date: time.Date?, source: Text, transcript: Transcript }

pub data Quote {
  recording: Int,
  span: Span,
  labels: List<Text> = [],
  note: Text = "",
  strikes: List<Span> = [],
} where are_inside(strikes, span)

// There are kept words on both sides of every strike.
fn are_inside(strikes: [Span], span: Span) -> Bool {
  claim result == every at, strike in strikes {
    span.start < strike.start
      and strike.end < span.end
      and every earlier in strikes[..at] { earlier.end < strike.start }
  }

  var piece_start = span.start
  for strike in strikes {
    if strike.start <= piece_start { return false }
    piece_start = strike.end
  }

  piece_start < span.end
}

pub fn Quote.is_struck(self, position: Int) -> Bool { @strikes.any(strike => strike.has(position)) }

pub fn Quote.keeps(self, position: Int) -> Bool { @span.has(position) and not @is_struck(position) }

pub fn Quote.has_same_words_as(self, other: Quote) -> Bool {
  @recording == other.recording and @span == other.span and @strikes == other.strikes
}

pub fn Quote.struck(self) -> Set<Size> { Set.of(@strikes.flat_map(strike => strike.positions())) }

// Each unbroken stretch of kept words.
pub fn Quote.pieces(self) -> List<Span> {
  claim every position: Size { is_in_any(result, position) == @keeps(position) }
  claim result.first()?.start == @span.start and result.last()?.end == @span.end
  claim every later in 0..result.size {
    every earlier in 0..later { result[earlier].end < result[later].start }
  }

  var pieces = List<Span>(), start = @span.start
  for at, strike in @strikes {
    invariant start == if at == 0 { @span.start } else { @strikes[at - 1].end }
    invariant every position: Size {
      is_in_any(pieces, position) == (position < start and @keeps(position))
    }

    pieces.push(Span { start, end: strike.start })
    start = strike.end
  }

  pieces.push(Span { start, end: @span.end })
  pieces
}

pub spec fn is_in_any(spans: [Span], position: Size) -> Bool {
  any span in spans { span.has(position) }
}

// Each stretch of positions that both quotes keep.
pub fn Quote.kept_with(self, other: Quote) -> List<Span> {
  claim every position: Size {
    is_in_any(result, position) == (@keeps(position) and other.keeps(position))
  }

  (own, others) = (@pieces(), other.pieces())
  var shared = List<Span>()
  for at, piece in own {
    invariant every position: Size {
      is_in_any(shared, position) == (is_in_any(own[..at], position) and other.keeps(position))
    }

    shared += overlaps(piece, others)
  }

  shared
}

fn overlaps(span: Span, others: [Span]) -> List<Span> {
  claim every position: Size {
    is_in_any(result, position) == (span.has(position) and is_in_any(others, position))
  }

  others.filter_map(other => span.overlap(other))
}

pub fn Quote.kept(self) -> List<Size> {
  claim result == @kept_before(@span.end)
  claim are_kept_by(result, self)

  var positions = List<Size>(), passed = 0
  for position in @span.start..@span.end {
    // `passed` counts the strikes that are over, so only the next one can have this word.
    invariant every at, strike in @strikes { (at < passed) == (strike.end <= position) }

    if @strikes.get(passed) is some(strike) and strike.has(position) {
      if position == strike.end - 1 { passed += 1 }
    } else {
      positions.push(position)
    }
  }

  prove @keeps(@span.start) and @keeps(@span.end - 1)
  positions
}

spec fn Quote.kept_before(self, end: Size) -> [Int] {
  range_list(@span.start, end).filter(position => @keeps(position))
}

// The quote with other words, less any struck ones at its edges. Returns none if it would keep
// none.
pub fn Quote.with_words(self, span: Span, struck: Set<Size>) -> Quote? {
  claim (result is none) == every at in span.start..span.end { struck.has(at) }
  claim if result is some(quote) {
    quote.differs_only_in_words_from(self)
      and every at: Size { quote.keeps(at) == (span.has(at) and not struck.has(at)) }
  }

  var start = span.start
  while struck.has(start) {
    start += 1
    if start == span.end { return none }
  }

  var strikes = List<Span>(), end = start + 1
  for at in start + 1..span.end {
    if struck.has(at) { continue }
    if end < at { strikes.push(Span { start: end, end: at }) }
    end = at + 1
  }

  Quote { ..self, span: Span { start, end }, strikes }
}

// Its place and strikes may or may not have changed, and nothing else has.
pub spec fn Quote.differs_only_in_words_from(self, other: Quote) -> Bool {
  @recording == other.recording and @labels == other.labels and @note == other.note
}

pub data Strike {
  span: Span,
  words: List<Word>,
  // The kept words on either side.
  before: Word,
  after: Word,
  // The tape that it skips, from when the kept words before it are over until one is next heard.
  period: Period,
}

pub type Clip {
  pub readonly quote: Quote,
  pub readonly recording_name: Text,
  pub readonly date: time.Date?,
  // The kept words, and where each of them is in the transcript.
  pub readonly words: List<Word>,
  pub readonly positions: List<Size>,
  pub readonly strikes: List<Strike>,
  // When each piece is heard.
  pub readonly pieces: List<Period>,
  pub readonly start: Time,
  pub readonly end: Time,
  // The nearest stamps on either side, between which the clip is sure to be found.
  pub readonly stamp_before: Seconds?,
  pub readonly stamp_after: Seconds?,
}
  claim are_kept_by(@positions, @quote) and @words.size == @positions.size
  claim @strikes.size == @quote.strikes.size
    and every at, strike in @strikes { strike.span == @quote.strikes[at] }

// They're every position that the quote keeps and no other, in order.
spec fn are_kept_by(positions: [Size], quote: Quote) -> Bool {
  positions.first() == quote.span.start
    and positions.last() == quote.span.end - 1
    and are_kept_before(positions, quote, quote.span.end)
}

spec fn are_kept_before(positions: [Size], quote: Quote, end: Size) -> Bool {
  (every position in positions { position < end and quote.keeps(position) })
    and (every position in 0..end {
      if quote.keeps(position) { positions.has(position) }
    })
    and every later in 0..positions.size {
      every earlier in 0..later { positions[earlier] < positions[later] }
    }
}

pub fn Recording.size(self) -> Size { @transcript.words.size }

pub fn Recording.cut(self, quote: Quote) -> Clip {
  require quote.span.end <= @size()
  claim result.is_cut_from(self, quote)
  claim result.start.seconds <= result.end.seconds

  // The pull list says to listen between these two stamps, so the clip has to be there.
  claim if result.stamp_before is some(seconds) { seconds <= result.start.seconds }
  claim if result.stamp_after is some(seconds) { result.end.seconds <= seconds }

  (words, stamps, span) = (@transcript.words[..], @transcript.stamps, quote.span)
  positions = quote.kept()
  times = stamps.of_words(positions)
  var kept = List<Word>(), strikes = List<Strike>()
  for position in positions { kept.push(words[position]) }
  for struck in quote.strikes {
    strikes.push(strike_at(words, struck, skipped_by(struck, positions, times)))
  }

  Period { start, end } = periods.extent(times)
  Clip {
    quote,
    recording_name: @name,
    date: @date,
    words: kept,
    positions,
    strikes,
    pieces: quote.pieces().map(piece => period_of(piece, stamps)),
    start,
    end,
    stamp_before: stamps.at_or_before(span.start)?.seconds,
    stamp_after: stamps.closing_of(positions),
  }
}

fn period_of(piece: Span, stamps: Stamps) -> Period {
  claim is_time_of(result, piece, stamps)

  times = stamps.of_words(piece.positions())
  prove every at in piece.start..piece.end { times[at - piece.start] == stamps.of_word(at) }
  periods.extent(times)
}

spec fn is_time_of(period: Period, piece: Span, stamps: Stamps) -> Bool {
  (any at in piece.start..piece.end { stamps.of_word(at).start == period.start })
    and (any at in piece.start..piece.end { stamps.of_word(at).end == period.end })
    and every at in piece.start..piece.end { stamps.of_word(at).is_within(period) }
}

// `times` has the period of the kept word at each of `positions`.
fn skipped_by(strike: Span, positions: [Size], times: [Period]) -> Period {
  count = positions.partition_point(position => position < strike.start)
  periods.gap_between(times[..count], times[count..])
}

fn strike_at(words: [Word], span: Span, skipped: Period) -> Strike {
  require 0 < span.start and span.end < words.size
  claim result.span == span and result.is_cut_from(words, skipped)

  Strike {
    span,
    words: words[span.start..span.end],
    before: words[span.start - 1],
    after: words[span.end],
    period: skipped,
  }
}

// The clip has exactly the kept words, and runs from their earliest start to their latest end.
pub spec fn Clip.is_cut_from(self, recording: Recording, quote: Quote) -> Bool {
  (words, stamps) = (recording.transcript.words, recording.transcript.stamps)
  (start, end, times) = (quote.span.start, quote.span.end, stamps.of_words(@positions))
  @quote == quote
    and @recording_name == recording.name
    and @date == recording.date
    and @positions == quote.kept_before(end)
    and (every at, position in @positions { @words[at] == words[position] })
    and (every strike in @strikes {
      strike.is_cut_from(words, skipped_by(strike.span, @positions, times))
    })
    and @pieces.size == quote.pieces().size
    and (every at, piece in quote.pieces() { @pieces[at] == period_of(piece, stamps) })
    and @start == periods.extent(times).start
    and @end == periods.extent(times).end
    and @stamp_before == stamps.at_or_before(start)?.seconds
    and @stamp_after == stamps.closing_of(@positions)
}

spec fn Strike.is_cut_from(self, words: [Word], skipped: Period) -> Bool {
  @words == words[@span.start..@span.end]
    and @before == words[@span.start - 1]
    and @after == words[@span.end]
    and @period == skipped
}

// Whether this word's sentence began before the clip.
pub fn Clip.comes_in_midsentence(self, at: Size) -> Bool {
  @words[at].first_of_sentence < @quote.span.start
}

// Whether this is its speaker's last word in the clip, and its sentence isn't over.
pub spec fn Clip.leaves_off_midsentence(self, at: Size) -> Bool {
  not @words[at].ends_sentence
    and every after in at + 1..@words.size { @words[after].speaker != @words[at].speaker }
}

pub spec fn Clip.is_same_cut_as(self, other: Clip) -> Bool {
  @start == other.start
    and @end == other.end
    and @pieces == other.pieces
    and @words.size == other.words.size
    and (every at, word in @words { word.text == other.words[at].text })
    and @strikes.size == other.strikes.size
    and every at, strike in @strikes { strike.period == other.strikes[at].period }
}

// The kept words as they're exported. A strike's mark goes with the word before it, so that it ends
// that speaker's line.
pub fn Clip.marked_words(self) -> List<Word> {
  claim result.size == @words.size and every at, word in @words {
    result[at].speaker == word.speaker
      and result[at].text
        == if @quote.is_struck(@positions[at] + 1) { "{word.text} //" } else { word.text }
  }

  List.filled_by(@words.size, at => {
    is_at_strike = @positions.get(at + 1) is some(next) and next > @positions[at] + 1
    if is_at_strike { Word { ..@words[at], text: "{@words[at].text} //" } } else { @words[at] }
  })
}

pub fn Clip.text(self) -> Text { transcript.text_of(@marked_words()) }

// Words side by side from one speaker, which are all kept or all struck.
pub data MarkedText { text: Text, is_struck: Bool }

pub data MarkedTurn { speaker: Text, texts: List<MarkedText> }

// Every turn from the first word to the last, even one that's all struck.
pub fn Clip.marked_turns(self) -> List<MarkedTurn> {
  var found = List<MarkedTurn>()
  for at, piece in @quote.pieces() {
    if at > 0 {
      add_turns(edit found, @strikes[at - 1].words, is_struck: true)
    }

    add_turns(edit found, @words_in(piece), is_struck: false)
  }

  found
}

fn add_turns(edit found: List<MarkedTurn>, words: [Word], is_struck: Bool) {
  for turn in transcript.turns(words) {
    marked = MarkedText { text: turn.text, is_struck }
    if edit found.last() is some(last) and last.speaker == turn.speaker {
      last.texts.push(marked)
    } else {
      found.push(MarkedTurn { speaker: turn.speaker, texts: [marked] })
    }
  }
}

pub fn Clip.speakers(self) -> List<Text> { transcript.speakers(@words) }

// The words of a stretch that has no strike in it.
pub fn Clip.words_in(self, span: Span) -> [Word] {
  first = @positions.partition_point(position => position < span.start)
  @words[first..first + span.size()]
}

// Times are in whole seconds, so a word or two could otherwise seem to take no time at all.
pub fn Clip.length(self) -> Time {
  claim result.seconds == max(@seconds_played(), 1)
  claim result.is_estimate
    == (@seconds_played() < 1
      or any piece in @pieces { piece.start.is_estimate or piece.end.is_estimate })

  seconds = periods.seconds_in(@pieces)
  Time {
    seconds: max(seconds, 1),
    is_estimate: seconds < 1
      or @pieces.any(piece => piece.start.is_estimate or piece.end.is_estimate),
  }
}

// Each second of the recording that's in any of the pieces.
pub spec fn Clip.seconds_played(self) -> Int { periods.seconds_heard(@pieces) }

pub fn Strike.skipped(self) -> Time { clock.between(@period.start, @period.end) }
