// What correcting a transcript does to each of its quotes. The form's list and the saving of the
// correction both come from this.
import ./clips { Quote }
import ./revision { Revision }
import ./transcript { Transcript }

pub data QuotedWord { text: Text, is_struck: Bool }

// `after` is empty for a quote that would be removed.
pub data ChangedQuote { before: List<QuotedWord>, after: List<QuotedWord> }

pub data Outcome {
  // The quote in the corrected transcript, or none if it has no kept word left.
  moved: Quote?,
  // It's none if its kept and struck words are as they were, wherever they now are.
  change: ChangedQuote?,
}

// Follows each quote of one recording, and gives what becomes of it under its id.
pub fn outcomes(
  quotes: Map<Int, Quote>,
  recording: Int,
  tape: Transcript,
  corrected: Transcript,
) -> Map<Int, Outcome> {
  claim every id: Int { result.has(id) == (quotes.get(id)?.recording == recording) }
  claim every id, outcome in result {
    Revision(tape, corrected).follow_quote(quotes[id]) returns _
      and outcome.moved == Revision(tape, corrected).follow_quote(quotes[id])
      and outcome.is_true_of(quotes[id], tape, corrected)
  }

  moves = Revision(tape, corrected)
  var found = Map<Int, Outcome>()
  for id, quote in quotes {
    if quote.recording == recording {
      found[id] = outcome_of(quote, moves.follow_quote(quote), tape, corrected)
    }
  }

  found
}

fn outcome_of(
  quote: Quote,
  take moved: Quote?,
  tape: Transcript,
  corrected: Transcript,
) -> Outcome {
  claim result.moved == old moved and result.is_true_of(quote, tape, corrected)

  (before, after) = (words_of(tape, quote), words_of(corrected, moved))
  Outcome { moved, change: if before == after { none } else { ChangedQuote { before, after } } }
}

spec fn Outcome.is_true_of(self, quote: Quote, tape: Transcript, corrected: Transcript) -> Bool {
  (before, after) = (said_in(tape, quote), said_in(corrected, @moved))
  change = @change else return before == after
  before != after and change.before == before and change.after == after
}

fn words_of(tape: Transcript, found: read Quote?) -> List<QuotedWord> {
  claim result == said_in(tape, found)

  quote = found else return []
  words = tape.words[quote.span.start..quote.span.end]
  List.filled_by(words.size, at => QuotedWord {
    text: words[at].text,
    is_struck: quote.is_struck(quote.span.start + at),
  })
}

pub spec fn said_in(tape: Transcript, found: Quote?) -> [QuotedWord] {
  if found is some(quote) and quote.span.end <= tape.words.size {
    range_list(quote.span.start, quote.span.end)
      .map(at => QuotedWord { text: tape.words[at].text, is_struck: not quote.keeps(at) })
  } else {
    []
  }
}
