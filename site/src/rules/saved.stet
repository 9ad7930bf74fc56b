// A project as it's kept in the browser or in a file. Transcripts are kept as they were pasted, and
// quotes count their words. So a change to what the reader takes for a word needs a new Edition.
// All that's only for what earlier pages saved is in old_saves/.
import json { Json }
import time
import ./clips { Quote, Recording }
import ./clock { Seconds }
import ./editions { Edition, latest_edition }
import ./findings { Fault, Finding }
import ./names { Names }
import ./old_saves/old_cuts
import ./old_saves/recounting
import ./old_saves/versions { SavedV4 }
import ./project { Content, Item, Project }
import ./reading

pub data Saved {
  edition: Edition,
  title: Text,
  target: Seconds?,
  recordings: List<SavedRecording>,
  quotes: Map<Int, Quote>,
  story: List<SavedItem>,
}

// Version 5 added `SavedItem.accepted`. A page that only knows an earlier version refuses this, and
// so can't misplace its quotes, or save it again without something that she did.
pub Saved is Json {
  is_saved = true
  version = 5
  fn upgrade(take old: SavedV4) -> Saved {
    Saved {
      edition: old.edition,
      title: old.title,
      target: old.target,
      recordings: old.recordings,
      quotes: old.quotes,
      story: old.story,
    }
  }
}

pub data SavedRecording {
  id: Int,
  name: Text,
  date: time.Date?,
  source: Text,
  names: Names = Map(),
}

pub data SavedItem { id: Int, content: Content, accepted: Set<SavedFinding> = Set() }

// Unlike a Finding, this may be a cut with no `repeats`, if an earlier page saved it.
pub data SavedFinding { fault: Fault, other: Int? = none, repeats: Size? = none }

pub fn of(project: Project) -> Saved {
  Saved {
    edition: latest_edition,
    title: project.title,
    target: project.target,
    recordings: project.recordings.map((id, tape) => SavedRecording {
      id,
      name: tape.name,
      date: tape.date,
      source: tape.source,
      names: tape.transcript.names,
    }),
    quotes: project.quotes,
    story: project.story.map(saved_item),
  }
}

fn saved_item(item: Item) -> SavedItem {
  accepted = item.accepted.keys()
    .map(found => SavedFinding { fault: found.fault, other: found.other, repeats: found.repeats })
  SavedItem { id: item.id, content: item.content, accepted: Set.of(accepted) }
}

// Returns none if its parts don't fit together, as in a file that was changed by hand.
pub fn Saved.restore(self) -> Project? {
  if @edition != latest_edition { return (try recounting.recounted(self)).restore() }

  var project = Project()
  project.title = @title
  project.target = @target
  for tape in @recordings {
    recording = Recording {
      name: tape.name,
      date: tape.date,
      source: tape.source,
      transcript: names.renamed(try reading.reread(tape.source), tape.names),
    }

    if not project.add_recording(tape.id, recording) { return none }
  }

  for id, quote in @quotes {
    if not project.set_quote(id, quote) { return none }
  }

  for item in @story {
    if not project.insert(project.story.size, Item { id: item.id, content: item.content }) {
      return none
    }
  }

  // An old cut can only be told from the whole story, so what's accepted comes last.
  for index, item in old_cuts.completed(@story, project) {
    project.restore_acceptance(index, Set.of(item.accepted.filter_map(found => found.restore())))
  }

  project
}

// Returns none for one that no notice could match.
fn SavedFinding.restore(self) -> Finding? {
  if (@repeats is not none) != @fault.is_cut() { return none }
  Finding { fault: @fault, other: @other, repeats: @repeats }
}

pub fn to_file(project: Project) -> Text { json.encode(of(project)) }

pub fn from_file(text: Str) -> Project? { (try json.try_decode<Saved>(text)).restore() }
