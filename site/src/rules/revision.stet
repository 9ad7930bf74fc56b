// Follows words through a correction to their transcript, so that quotes stay on them.
import ./clips { Quote }
import ./pairing { Pair, Texts }
import ./takes { Takes }
import ./transcript { Span, Transcript, text_of }

pub type Revision {
  words: Texts,
  anchors: List<Anchor>,
  takes: Takes,
  // For each of the old words, the new ones that stand for it, or none if it was deleted.
  places: List<Span?>,
}

// A whole sentence that the same person says in both transcripts.
data Anchor { before: Span, after: Span }

pub fn Revision.new(old_tape: Transcript, new_tape: Transcript) -> Revision {
  words = Texts {
    before: old_tape.words.map(word => word.text),
    after: new_tape.words.map(word => word.text),
  }

  (old_size, new_size) = (words.before.size, words.after.size)

  // Words alone can't tell one "No." from the next, so sentences are paired first. But those can
  // mislead, as when two names are swapped, and then they leave more of the words unpaired.
  var anchors = same_sentences(old_tape, new_tape), pairs = paired_around(anchors, words)
  if not anchors.is_empty() and pairs.size < min(old_size, new_size) {
    by_words_alone = paired_around([], words)
    if by_words_alone.size > pairs.size { (anchors, pairs) = ([], by_words_alone) }
  }

  takes = Takes(words, old_tape.stamps, new_tape.stamps)
  places = places_by(takes.mended(pairs), takes, old_size, new_size)
  anchors.retain(anchor => anchor.is_kept_in(places))
  Revision { words, anchors, takes, places }
}

fn places_by(pairs: [Pair], takes: Takes, old_size: Size, new_size: Size) -> List<Span?> {
  is_deleted = takes.deleted_whole(pairs)
  var places = List<Span?>.filled(old_size, none), from: Pair = (0, 0)
  for (was_at, is_at) in pairs + [(old_size, new_size)] {
    if from.0 < was_at {
      // What's typed beside a deleted take doesn't stand for it, unless it has a new stamp.
      var replaced = Span { start: from.0, end: was_at }.positions()
      if takes.has_old_stamps(from.1, is_at) { replaced.retain(at => not is_deleted[at]) }
      for index, place in spread(replaced.size, from.1, is_at) { places[replaced[index]] = place }
    }

    if was_at < old_size { places[was_at] = Span { start: is_at, end: is_at + 1 } }
    from = (was_at + 1, is_at + 1)
  }

  places
}

fn same_sentences(old_tape: Transcript, new_tape: Transcript) -> List<Anchor> {
  (before, after) = (old_tape.sentences(), new_tape.sentences())
  said = Texts { before: said_in(old_tape, before), after: said_in(new_tape, after) }
  said.same_between((0, 0), said.end())
    .map(((was_at, is_at)) => Anchor { before: before[was_at], after: after[is_at] })
}

fn said_in(tape: Transcript, sentences: [Span]) -> List<Text> {
  sentences.map(
    span => "{tape.words[span.start].speaker}\n{text_of(tape.words[span.start..span.end])}"
  )
}

// Pairs each anchor's words, and compares the words between one anchor and the next.
fn paired_around(anchors: [Anchor], words: Texts) -> List<Pair> {
  var pairs = List<Pair>(), from: Pair = (0, 0)
  for Anchor { before, after } in anchors {
    pairs += words.same_between(from, (before.start, after.start))
    pairs += List.filled_by(before.size(), at => (before.start + at, after.start + at))
    from = (before.end, after.end)
  }

  pairs + words.same_between(from, words.end())
}

// Shares out the new words from `start` to `end` among the old ones that they replaced.
fn spread(old_count: Int, start: Int, end: Int) -> List<Span?> {
  new_count = end - start
  List.filled_by(old_count, index => {
    if new_count == 0 { return none }
    some(Span {
      start: start + index * new_count / old_count,
      end: start + ((index + 1) * new_count).ceil_div(old_count),
    })
  })
}

// Returns none if all of the span's words were deleted.
pub fn Revision.follow(self, span: Span) -> Span? {
  kept = @places[span.start..span.end].filter_map(place => place)
  (start, end, size) = ((try kept.first()).start, (try kept.last()).end, span.size())

  // If words that were added or deleted beside the span begin or end as it does, the comparison may
  // have paired the wrong two. So look for the span unchanged at either end first.
  for from in [start, end - size] {
    if 0 <= from <= @words.after.size - size {
      moved = Span { start: from, end: from + size }
      if @is_unchanged(span, moved)
          and @anchors.all(anchor => anchor.allows(span, moved))
          and @takes.allows(span, moved) {
        return moved
      }
    }
  }

  Span { start, end }
}

fn Revision.is_unchanged(self, from: Span, to: Span) -> Bool {
  @words.after[to.start..to.end] == @words.before[from.start..from.end]
}

// Returns none if the quote is left with no kept word.
pub fn Revision.follow_quote(self, quote: Quote) -> Quote? {
  claim if result is some(moved) { moved.differs_only_in_words_from(quote) }

  span = try @follow(quote.span)
  quote.with_words(span, @struck_words(quote, span))
}

fn Revision.struck_words(self, quote: Quote, span: Span) -> Set<Size> {
  if quote.strikes.is_empty() or @is_unchanged(quote.span, span) {
    return Set.of(quote.struck().keys().map(at => Size(at - quote.span.start + span.start)))
  }

  strikes = quote.strikes.filter_map(strike => @follow_strike(strike))
  var struck = Set.of(strikes.flat_map(strike => strike.positions()))

  // If one word of a stutter is deleted, either could be paired. It's taken to be the struck one.
  for piece in quote.pieces() {
    if @follow(piece) is some(moved) and @is_unchanged(piece, moved) {
      for at in moved.positions() { _ = struck.swap_remove(at) }
    }
  }

  struck
}

// It runs from the first of its words that wasn't deleted or retyped to the last.
fn Revision.follow_strike(self, strike: Span) -> Span? {
  moved = try @follow(strike)
  if @is_unchanged(strike, moved) { return moved }
  left = strike.positions().filter_map(at => {
    place = try @places[at]
    if @is_unchanged(Span { start: at, end: at + 1 }, place) { some(place) } else { none }
  })

  Span { start: (try left.first()).start, end: (try left.last()).end }
}

fn Anchor.is_kept_in(self, places: [Span?]) -> Bool {
  @before.positions().all(at => places[at]?.start == at - @before.start + @after.start)
}

// A span that has any of an anchor's words has to move just as the anchor did.
fn Anchor.allows(self, from: Span, to: Span) -> Bool {
  to.start - from.start == @after.start - @before.start
    or (@before.overlap(from) is none and @after.overlap(to) is none)
}
