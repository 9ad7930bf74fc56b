// A saved quote counts words, and an earlier edition of reading may have found other ones.
import ../clips { Quote }
import ../cues
import ../editions { Edition, latest_edition }
import ../findings { Fault }
import ../saved { Saved, SavedFinding }
import ../scanner { Origin, Scan }
import ../transcript { Span }

// Moves each quote to where the latest edition has its spoken words. One that has none, since it
// was all stamps or names, goes with its clips.
pub fn recounted(file: Saved) -> Saved? {
  var moves = Map<Int, List<(Size, Size)>>()
  for tape in file.recordings {
    moves[tape.id] = latest_positions(tape.source, file.edition) else continue
  }

  var latest = Saved { ..file, edition: latest_edition }
  for id, quote in file.quotes {
    positions = moves.get(quote.recording) else continue
    if quote.span.end > positions.size { return none }
    if recount(quote, positions) is some(moved) {
      latest.quotes[id] = moved
      for edit item in latest.story {
        if item.content != :clip(id) { continue }
        item.accepted = Set.of(item.accepted.filter_map(finding => SavedFinding {
          ..finding,
          fault: try recount_fault(finding.fault, quote, moved, positions),
        }))
      }
    } else {
      latest.quotes.retain((other, _) => other != id)
      latest.story.retain(item => item.content != :clip(id))
    }
  }

  latest
}

fn recount(quote: Quote, positions: [(Size, Size)]) -> Quote? {
  struck = quote.strikes.filter_map(strike => latest_span(strike, positions))
  quote.with_words(
    try latest_span(quote.span, positions),
    Set.of(struck.flat_map(strike => strike.positions())),
  )
}

// A fault counts its clip's strikes or kept words. Returns none if it's about a strike that's gone.
fn recount_fault(fault: Fault, quote: Quote, moved: Quote, positions: [(Size, Size)]) -> Fault? {
  match fault {
    :strike(kind, which, seconds) =>
      :strike(kind, try recount_strike(which, quote, moved, positions), seconds)
    :negation_struck(which) => :negation_struck(try recount_strike(which, quote, moved, positions))
    :out_of_order(first_word) => {
      // A word that's gained just before it was the start of the same turn.
      at = try quote.kept().get(first_word)
      start = if at == 0 { 0 } else { positions[at - 1].1 }
      :out_of_order(moved.kept().count(position => position < start))
    }
    else => fault
  }
}

fn recount_strike(which: Size, quote: Quote, moved: Quote, positions: [(Size, Size)]) -> Size? {
  span = try latest_span(try quote.strikes.get(which), positions)
  moved.strikes.find_where(strike => strike.has(span.start))
}

fn latest_span(span: Span, positions: [(Size, Size)]) -> Span? {
  (start, end) = (positions[span.start].0, positions[span.end - 1].1)
  if start < end { Span { start, end } } else { none }
}

// For each word that a story saved under `edition` counted, the positions before and after it
// today. They're equal if it's no longer a word. This goes by where words are written. Comparing
// their text could mistake a name for the same word spoken beside it.
fn latest_positions(source: Str, edition: Edition) -> List<(Size, Size)>? {
  (before, after) = (try origins_in(source, edition), try origins_in(source, latest_edition))
  before.map(
    origin => (
      after.partition_point(other => (other.line, other.last) < (origin.line, origin.first)),
      after.partition_point(other => (other.line, other.first) <= (origin.line, origin.last)),
    )
  )
}

fn origins_in(source: Str, newest: Edition) -> List<Origin>? {
  Scan { edition, origins, .. } = try scanner.newest_scan(source, newest)
  texts = source.lines()
  if not cues.are_in(texts) { return origins }
  origins.map(origin => Origin {
    line: origin.line,
    first: -cues.from_end_as_written(texts[origin.line - 1], -origin.first, edition),
    last: -cues.from_end_as_written(texts[origin.line - 1], -origin.last, edition),
  })
}
