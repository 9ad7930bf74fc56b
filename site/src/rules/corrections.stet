// What correcting a transcript does to each of its quotes. The form's list and the saving of the
// correction both come from this.
import ./clips { Quote }
import ./revision { Revision }
import ./transcript { Transcript }

pub data QuotedWord { text: Text, is_struck: Bool }

// `after` is empty for a quote that would be removed.
pub data ChangedQuote { before: List<QuotedWord>, after: List<QuotedWord> }

pub data Outcome {
  // The quote in the corrected transcript, or none if it has no kept word left.
  moved: Quote?,
  // It's none if its kept and struck words are as they were, wherever they now are.
  change: ChangedQuote?,
}

// Follows each quote of one recording, and gives what becomes of it under its id.
pub fn outcomes(
  quotes: Map<Int, Quote>,
  recording: Int,
  tape: Transcript,
  corrected: Transcript,
) -> Map<Int, Outcome> {
  claim every id: Int { result.has(id) == (quotes.get(id)?.recording == recording) }
  claim every id, outcome in result {
    Revision(tape, corrected).follow_quote(quotes[id]) returns _
      and outcome.moved == Revision(tape, corrected).follow_quote(quotes[id])
      and outcome.is_true_of(quotes[id], tape, corrected)
  }

  claim every id, outcome in result {
    if outcome.moved is some(moved) { moved.differs_only_in_words_from(quotes[id]) }
  }

  moves = Revision(tape, corrected)
  var found = Map<Int, Outcome>()
  for id, quote in quotes {
    if quote.recording == recording {
      found[id] = outcome_of(quote, moves.follow_quote(quote), tape, corrected)
    }
  }

  found
}

pub fn changes_in(found: Map<Int, Outcome>) -> List<ChangedQuote> {
  claim every _, outcome in found {
    if outcome.change is some(change) { result.has(change) }
  }

  claim every change in result {
    any _, outcome in found { outcome.change == change }
  }

  found.values().filter_map(outcome => outcome.change)
}

pub fn changed_ids(found: Map<Int, Outcome>) -> List<Int> {
  claim every id: Int { result.has(id) == (found.get(id)?.change is not none) }

  found.keys().filter(id => found[id].change is not none)
}

// The quotes once the correction is made. One with no outcome is another recording's, and stays.
pub fn moved_by(found: Map<Int, Outcome>, quotes: Map<Int, Quote>) -> Map<Int, Quote> {
  claim every id, _ in result { quotes.has(id) }
  claim every id, quote in quotes {
    result.get(id) == if found.get(id) is some(outcome) { outcome.moved } else { quote }
  }

  var kept = Map<Int, Quote>()
  for id, quote in quotes {
    invariant every done, _ in kept { quotes.has(done) and not _rest.has(done) }
    invariant every done, before in quotes {
      if not _rest.has(done) {
        kept.get(done) == if found.get(done) is some(outcome) { outcome.moved } else { before }
      }
    }

    kept[id] = if found.get(id) is some(outcome) { outcome.moved else continue } else { quote }
  }

  kept
}

fn outcome_of(
  quote: Quote,
  take moved: Quote?,
  tape: Transcript,
  corrected: Transcript,
) -> Outcome {
  claim result.moved == old moved and result.is_true_of(quote, tape, corrected)

  (before, after) = (words_of(tape, quote), words_of(corrected, moved))
  Outcome { moved, change: if before == after { none } else { ChangedQuote { before, after } } }
}

spec fn Outcome.is_true_of(self, quote: Quote, tape: Transcript, corrected: Transcript) -> Bool {
  (before, after) = (said_in(tape, quote), said_in(corrected, @moved))
  change = @change else return before == after
  before != after and change.before == before and change.after == after
}

fn words_of(tape: Transcript, found: read Quote?) -> List<QuotedWord> {
  claim result == said_in(tape, found)

  quote = found else return []
  words = tape.words[quote.span.start..quote.span.end]
  List.filled_by(words.size, at => QuotedWord {
    text: words[at].text,
    is_struck: quote.is_struck(quote.span.start + at),
  })
}

pub spec fn said_in(tape: Transcript, found: Quote?) -> [QuotedWord] {
  if found is some(quote) and quote.span.end <= tape.words.size {
    range_list(quote.span.start, quote.span.end)
      .map(at => QuotedWord { text: tape.words[at].text, is_struck: not quote.keeps(at) })
  } else {
    []
  }
}
