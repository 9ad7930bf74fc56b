// A project as it's kept in the browser or in a file. Transcripts are kept as they were pasted, and
// quotes count their words. So a change to what the reader takes for a word needs a new Edition.
// All that's only for what earlier pages saved is in old_saves/.
import json { Json }
import time
import ./clips { Quote, Recording }
import ./clock { Seconds }
import ./editions { Edition, latest_edition }
import ./findings
import ./names { Names }
import ./old_saves/recounting
import ./old_saves/versions { SavedV4 }
import ./project { Item, Project }
import ./reading

pub data Saved {
  edition: Edition,
  title: Text,
  target: Seconds?,
  recordings: List<SavedRecording>,
  quotes: Map<Int, Quote>,
  story: List<Item>,
}

// Version 5 added `Item.accepted`. A page that only knows an earlier version refuses this, and so
// can't misplace its quotes, or save it again without something that she did.
pub Saved is Json {
  is_saved = true
  version = 5
  fn upgrade(take old: SavedV4) -> Saved {
    Saved {
      edition: old.edition,
      title: old.title,
      target: old.target,
      recordings: old.recordings,
      quotes: old.quotes,
      story: old.story,
    }
  }
}

pub data SavedRecording {
  id: Int,
  name: Text,
  date: time.Date?,
  source: Text,
  names: Names = Map(),
}

pub fn of(project: Project) -> Saved {
  Saved {
    edition: latest_edition,
    title: project.title,
    target: project.target,
    recordings: project.recordings.map((id, tape) => SavedRecording {
      id,
      name: tape.name,
      date: tape.date,
      source: tape.source,
      names: tape.transcript.names,
    }),
    quotes: project.quotes,
    story: project.story,
  }
}

// Returns none if its parts don't fit together, as in a file that was changed by hand.
pub fn Saved.restore(self) -> Project? {
  if @edition != latest_edition { return (try recounting.recounted(self)).restore() }

  var project = Project()
  project.title = @title
  project.target = @target
  for tape in @recordings {
    recording = Recording {
      name: tape.name,
      date: tape.date,
      source: tape.source,
      transcript: names.renamed(try reading.reread(tape.source), tape.names),
    }

    if not project.add_recording(tape.id, recording) { return none }
  }

  for id, quote in @quotes {
    if not project.set_quote(id, quote) { return none }
  }

  for item in @story {
    if not project.insert(project.story.size, item) { return none }
  }

  with_cuts_completed(project)
}

fn with_cuts_completed(take project: Project) -> Project {
  if not project.story.any(item => item.accepted.any(finding => finding.lacks_repeats())) {
    return project
  }

  all = project.parts()
  for index, item in copy project.story {
    accepted = item.accepted.keys().map(finding => findings.completed(finding, project, all, index))
    project.remove_item(item.id)
    project.insert(index, Item { ..item, accepted: Set.of(accepted) })
  }

  project
}

pub fn to_file(project: Project) -> Text { json.encode(of(project)) }

pub fn from_file(text: Str) -> Project? { (try json.try_decode<Saved>(text)).restore() }
