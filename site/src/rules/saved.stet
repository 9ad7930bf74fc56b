// A project as it's kept in the browser or in a file. Transcripts are kept as they were pasted, and
// quotes count their words. So a change to what the reader takes for a word needs a new Edition.
import json { Json }
import time
import ./clips { Quote, Recording }
import ./clock { Seconds }
import ./findings { Fault, Finding }
import ./names { Names }
import ./project { Item, Project }
import ./reading
import ./tokens { Edition, latest_edition }
import ./transcript { Span }

pub data Saved {
  edition: Edition,
  title: Text,
  target: Seconds?,
  recordings: List<SavedRecording>,
  quotes: Map<Int, Quote>,
  story: List<Item>,
}

// A page that only knows an earlier version refuses this, and so can't misplace its quotes, or save
// it again without the names that she gave, the words that she struck or the clips she accepted.
pub Saved is Json {
  is_saved = true
  version = 5
  fn upgrade(take old: SavedV4) -> Saved {
    Saved {
      edition: old.edition,
      title: old.title,
      target: old.target,
      recordings: old.recordings,
      quotes: old.quotes,
      story: old.story,
    }
  }
}

data SavedV4 {
  edition: Edition,
  title: Text,
  target: Seconds?,
  recordings: List<SavedRecording>,
  quotes: Map<Int, Quote>,
  story: List<Item>,
}

pub SavedV4 is Json {
  version = 4
  fn upgrade(take old: SavedV3) -> SavedV4 {
    SavedV4 {
      edition: old.edition,
      title: old.title,
      target: old.target,
      recordings: old.recordings,
      quotes: old.quotes,
      story: old.story,
    }
  }
}

data SavedV3 {
  edition: Edition,
  title: Text,
  target: Seconds?,
  recordings: List<SavedRecording>,
  quotes: Map<Int, Quote>,
  story: List<Item>,
}

pub SavedV3 is Json {
  version = 3
  fn upgrade(take old: SavedV2) -> SavedV3 {
    SavedV3 {
      edition: old.edition,
      title: old.title,
      target: old.target,
      recordings: old.recordings,
      quotes: old.quotes,
      story: old.story,
    }
  }
}

data SavedV2 {
  edition: Edition,
  title: Text,
  target: Seconds?,
  recordings: List<SavedRecording>,
  quotes: Map<Int, Quote>,
  story: List<Item>,
}

pub SavedV2 is Json {
  version = 2
  fn upgrade(take old: SavedV1) -> SavedV2 {
    SavedV2 {
      edition: :first,
      title: old.title,
      target: old.target,
      recordings: old.recordings,
      quotes: old.quotes,
      story: old.story,
    }
  }
}

data SavedV1 {
  title: Text,
  target: Seconds?,
  recordings: List<SavedRecording>,
  quotes: Map<Int, Quote>,
  story: List<Item>,
}

pub SavedV1 is Json

pub data SavedRecording {
  id: Int,
  name: Text,
  date: time.Date?,
  source: Text,
  names: Names = Map(),
}

pub fn of(project: Project) -> Saved {
  Saved {
    edition: latest_edition,
    title: project.title,
    target: project.target,
    recordings: project.recordings.map((id, tape) => SavedRecording {
      id,
      name: tape.name,
      date: tape.date,
      source: tape.source,
      names: tape.transcript.names,
    }),
    quotes: project.quotes,
    story: project.story,
  }
}

// Returns none if its parts don't fit together, as in a file that was changed by hand.
pub fn Saved.restore(self) -> Project? {
  if @edition != latest_edition { return (try @recounted()).restore() }

  var project = Project()
  project.title = @title
  project.target = @target
  for tape in @recordings {
    recording = Recording {
      name: tape.name,
      date: tape.date,
      source: tape.source,
      transcript: reading.renamed(try reading.reread(tape.source), tape.names),
    }

    if not project.add_recording(tape.id, recording) { return none }
  }

  for id, quote in @quotes {
    if not project.set_quote(id, quote) { return none }
  }

  for item in @story {
    if not project.insert(project.story.size, item) { return none }
  }

  with_cuts_completed(project)
}

fn with_cuts_completed(take project: Project) -> Project {
  if not project.story.any(item => item.accepted.any(finding => finding.lacks_repeats())) {
    return project
  }

  all = project.parts()
  for index, item in copy project.story {
    accepted = item.accepted.keys().map(finding => findings.completed(finding, project, all, index))
    project.remove_item(item.id)
    project.insert(index, Item { ..item, accepted: Set.of(accepted) })
  }

  project
}

// Moves each quote to where the latest edition has its spoken words. One that has none, since it
// was all stamps or names, goes with its clips.
fn Saved.recounted(self) -> Saved? {
  var moves = Map<Int, List<(Size, Size)>>()
  for tape in @recordings {
    moves[tape.id] = reading.latest_positions(tape.source, @edition) else continue
  }

  var latest = Saved { ..self, edition: latest_edition }
  for id, quote in @quotes {
    positions = moves.get(quote.recording) else continue
    if quote.span.end > positions.size { return none }
    if recount(quote, positions) is some(moved) {
      latest.quotes[id] = moved
      for edit item in latest.story {
        if item.content != :clip(id) { continue }
        item.accepted = Set.of(item.accepted.filter_map(finding => Finding {
          ..finding,
          fault: try recount_fault(finding.fault, quote, moved, positions),
        }))
      }
    } else {
      latest.quotes.retain((other, _) => other != id)
      latest.story.retain(item => item.content != :clip(id))
    }
  }

  latest
}

fn recount(quote: Quote, positions: [(Size, Size)]) -> Quote? {
  struck = quote.strikes.filter_map(strike => latest_span(strike, positions))
  quote.reworded(
    try latest_span(quote.span, positions),
    Set.of(struck.flat_map(strike => strike.positions())),
  )
}

// A fault counts its clip's strikes or kept words. Returns none if it's about a strike that's gone.
fn recount_fault(fault: Fault, quote: Quote, moved: Quote, positions: [(Size, Size)]) -> Fault? {
  match fault {
    :strike(kind, which, seconds) =>
      :strike(kind, try recount_strike(which, quote, moved, positions), seconds)
    :negation_struck(which) => :negation_struck(try recount_strike(which, quote, moved, positions))
    :out_of_order(first_word) => {
      // A word that's gained just before it was the start of the same turn.
      at = try quote.kept().get(first_word)
      start = if at == 0 { 0 } else { positions[at - 1].1 }
      :out_of_order(moved.kept().count(position => position < start))
    }
    else => fault
  }
}

fn recount_strike(which: Size, quote: Quote, moved: Quote, positions: [(Size, Size)]) -> Size? {
  span = try latest_span(try quote.strikes.get(which), positions)
  moved.strikes.find_where(strike => strike.has(span.start))
}

fn latest_span(span: Span, positions: [(Size, Size)]) -> Span? {
  (start, end) = (positions[span.start].0, positions[span.end - 1].1)
  if start < end { Span { start, end } } else { none }
}

pub fn to_file(project: Project) -> Text { json.encode(of(project)) }

pub fn from_file(text: Str) -> Project? { (try json.try_decode<Saved>(text)).restore() }
