// Why striking never makes a clip longer. Nothing here runs. It's all checked by `stet prove`.
part of clips

// The second clip keeps no word that the first doesn't, whether by striking or by trimming.
pub proof fn striking_never_lengthens(recording: Recording, first: Clip, second: Clip) {
  require first.quote.span.end <= recording.size() and second.quote.span.end <= recording.size()
  require first.is_cut_from(recording, first.quote) and second.is_cut_from(recording, second.quote)
  require every position: Size {
    if second.quote.keeps(position) { first.quote.keeps(position) }
  }

  // No time overflows, which would take trillions of words.
  require first.quote.pieces() returns _ and second.quote.pieces() returns _
  require every piece in first.quote.pieces() + second.quote.pieces() {
    period_of(piece, recording.transcript.stamps) returns _
  }

  claim second.seconds_played() <= first.seconds_played()

  // Each piece of the second is within a piece of the first, so it has no second that's new.
  prove every at, piece in second.quote.pieces() {
    any whole in first.pieces { second.pieces[at].is_within(whole) }
  } by {
    prove every position in piece.start..piece.end { is_in_any(second.quote.pieces(), position) }
    index = piece_around(first.quote, piece)
    prove second.pieces[at].is_within(first.pieces[index])
  }

  // And a clip's length is a count of its seconds.
  periods.less_takes_no_longer(second.pieces, first.pieces)
}

// The index of the piece that has all of these words.
spec fn piece_around(quote: Quote, span: Span) -> Size {
  require every position in span.start..span.end { quote.keeps(position) }
  claim result < quote.pieces().size
  claim quote.pieces()[result].start <= span.start and span.end <= quote.pieces()[result].end

  prove is_in_any(quote.pieces(), span.start)

  index = quote.pieces().find_where(piece => piece.has(span.start)) else 0
  prove not is_in_any(quote.pieces(), quote.pieces()[index].end)
  index
}
