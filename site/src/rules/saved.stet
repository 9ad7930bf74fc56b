// A project as it's kept in the browser or in a file. Transcripts are kept as they were pasted, and
// quotes count their words. So a change to what reading.stet takes for a word needs a new version.
import json { Json }
import time
import ./clips { Quote, Recording }
import ./clock { Seconds }
import ./project { Item, Project }
import ./reading

pub data Saved {
  title: Text,
  target: Seconds?,
  recordings: List<SavedRecording>,
  quotes: Map<Int, Quote>,
  story: List<Item>,
}

pub Saved is Json { is_saved = true }

pub data SavedRecording { id: Int, name: Text, date: time.Date?, source: Text }

pub fn of(project: Project) -> Saved {
  Saved {
    title: project.title,
    target: project.target,
    recordings: project.recordings.map((id, tape) => SavedRecording {
      id,
      name: tape.name,
      date: tape.date,
      source: tape.source,
    }),
    quotes: project.quotes,
    story: project.story,
  }
}

// Returns none if its parts don't fit together, as in a file that was changed by hand.
pub fn Saved.restore(self) -> Project? {
  var project = Project()
  project.title = @title
  project.target = @target
  for tape in @recordings {
    transcript = reading.read(tape.source) catch _ { return none }
    recording = Recording { name: tape.name, date: tape.date, source: tape.source, transcript }
    if not project.add_recording(tape.id, recording) { return none }
  }

  for id, quote in @quotes {
    if not project.set_quote(id, quote) { return none }
  }

  for item in @story {
    if not project.insert(project.story.size, item) { return none }
  }

  project
}

pub fn to_file(project: Project) -> Text { json.encode(of(project)) }

pub fn from_file(text: Str) -> Project? { (try json.try_decode<Saved>(text)).restore() }
