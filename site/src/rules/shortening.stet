// Why striking never makes a clip longer. Nothing here runs. It's all checked by `stet prove`.
part of clips

// The second clip keeps no word that the first doesn't, whether by striking or by trimming.
pub proof fn striking_never_lengthens(recording: Recording, first: Clip, second: Clip) {
  require first.quote.span.end <= recording.size()
  require first.is_cut_from(recording, first.quote) and second.is_cut_from(recording, second.quote)
  require every position: Size {
    if second.quote.keeps(position) { first.quote.keeps(position) }
  }

  // No time overflows, which would take trillions of words.
  require every at in 0..recording.size() + 1 {
    recording.transcript.stamps.time_at(at, :start) returns _
  }

  require every at in 0..recording.size() + 1 {
    recording.transcript.stamps.time_at(at, :end) returns _
  }

  claim second.seconds_played() <= first.seconds_played()

  // Either length can be counted a word at a time, and no word counts for more in the second.
  (stamps, size) = (recording.transcript.stamps, recording.size())
  gaps = Gaps {
    ends: range_list(0, size + 1).map(at => stamps.time_at(at, :end).seconds),
    starts: range_list(0, size + 1).map(at => stamps.time_at(at, :start).seconds),
  }

  // Time runs forward, through each gap and from one to the next.
  prove every at in 0..size { gaps.ends[at] <= gaps.starts[at] }
  prove every to in 0..size + 1 {
    every from in 0..to { gaps.starts[from] <= gaps.ends[to] }
  } by {
    prove gaps.ends[to] == stamps.time_at(to, :end).seconds
    prove gaps.starts[from] == stamps.time_at(from, :start).seconds
    stamps.time_runs_forward(from, to)
  }

  prove second.quote.span.end <= size by { prove second.quote.keeps(second.quote.span.end - 1) }
  is_timed_by_its_gaps(recording, first, gaps)
  is_timed_by_its_gaps(recording, second, gaps)
  all_is_counted(first, gaps, size)
  all_is_counted(second, gaps, size)
  fewer_count_for_less(first.quote, second.quote, gaps, size)
}

// For each gap between words, the second at which a clip would end there, or start there.
spec data Gaps { ends: [Int], starts: [Int] }

// The time that's heard before a position. A silence counts if the words on both sides are kept.
spec fn counted(quote: Quote, gaps: Gaps, end: Size) -> Int {
  require end < gaps.ends.size and end < gaps.starts.size

  if end == 0 { return 0 }
  at = end - 1
  if not quote.keeps(at) { return counted(quote, gaps, at) }
  from = if quote.keeps(at - 1) { gaps.ends[at] } else { gaps.starts[at] }
  counted(quote, gaps, at) + gaps.ends[end] - from
}

proof fn fewer_count_for_less(first: Quote, second: Quote, gaps: Gaps, end: Size) {
  require end < gaps.ends.size and end < gaps.starts.size
  require every at in 0..end { gaps.ends[at] <= gaps.starts[at] <= gaps.ends[at + 1] }
  require every position: Size {
    if second.keeps(position) { first.keeps(position) }
  }

  claim counted(second, gaps, end) <= counted(first, gaps, end)

  if end > 0 { fewer_count_for_less(first, second, gaps, end - 1) }
}

proof fn kept_count_in_full(quote: Quote, gaps: Gaps, from: Size, to: Size) {
  require from < to < gaps.ends.size and to < gaps.starts.size
  require not quote.keeps(from - 1) and every at in from..to { quote.keeps(at) }
  claim counted(quote, gaps, to) == counted(quote, gaps, from) + gaps.ends[to] - gaps.starts[from]

  if from < to - 1 { kept_count_in_full(quote, gaps, from, to - 1) }
}

spec fn Clip.is_timed_by(self, gaps: Gaps) -> Bool {
  @quote.span.end < gaps.ends.size
    and @quote.span.end < gaps.starts.size
    and @start.seconds == gaps.starts[@quote.span.start]
    and @end.seconds == gaps.ends[@quote.span.end]
    and every strike in @strikes {
      strike.from.seconds == gaps.ends[strike.span.start]
        and strike.to.seconds == gaps.starts[strike.span.end]
    }
}

proof fn is_timed_by_its_gaps(recording: Recording, clip: Clip, gaps: Gaps) {
  require clip.quote.span.end <= recording.size() and clip.is_cut_from(recording, clip.quote)
  require gaps.ends.size == recording.size() + 1 and gaps.starts.size == recording.size() + 1
  require every at, seconds in gaps.ends {
    seconds == recording.transcript.stamps.time_at(at, :end).seconds
  }

  require every at, seconds in gaps.starts {
    seconds == recording.transcript.stamps.time_at(at, :start).seconds
  }

  claim clip.is_timed_by(gaps)
}

// Counts to the end of the piece that has this many strikes before it.
proof fn pieces_are_counted(clip: Clip, gaps: Gaps, count: Size, end: Size) {
  require clip.is_timed_by(gaps) and count <= clip.strikes.size
  require end
    == if count < clip.strikes.size { clip.quote.strikes[count].start } else { clip.quote.span.end }
  claim counted(clip.quote, gaps, end)
    == clip.strikes[..count].sum(strike => strike.from.seconds)
      + gaps.ends[end]
      - clip.start.seconds
      - clip.strikes[..count].sum(strike => strike.to.seconds)
  decreases count

  quote = clip.quote
  if count == 0 {
    kept_count_in_full(quote, gaps, quote.span.start, end)
  } else {
    strike = quote.strikes[count - 1]
    pieces_are_counted(clip, gaps, count - 1, strike.start)
    kept_count_in_full(quote, gaps, strike.end, end)
  }
}

proof fn all_is_counted(clip: Clip, gaps: Gaps, size: Size) {
  require clip.is_timed_by(gaps)
  require clip.quote.span.end <= size < gaps.ends.size and size < gaps.starts.size
  claim counted(clip.quote, gaps, size) == clip.seconds_played()

  pieces_are_counted(clip, gaps, clip.strikes.size, clip.quote.span.end)
}
