// The project that's open, and all that's worked out from it. Every change goes through here, so
// that it's saved and can be undone.
import browser
import extra/undo { History }
import ./keeper
import ./rules/project { Project }
import ./rules/rundown
import ./rules/transcript

const hue_count = 6

live browser_copy = keeper.of_story(on.take_up: take_up(value))

pub var project = @browser_copy.stored_story()
var history = History<Project>.new(max_steps: 200)

// The field that made the last change, if it was typed.
var typing_in: Text? = none
var unsaved_keys = 0

pub live can_undo = @history.can_undo()
pub live can_redo = @history.can_redo()
pub live saving = @browser_copy.status

pub live title: Text = if @project.title.is_blank() {
  "Untitled story"
} else {
  @project.title.trim()
}

pub live rows = rundown.of(@project)
pub live running_time = rundown.running_time(@rows)

pub live labels = Set.of(@project.quotes.values().flat_map(quote => quote.labels)).keys().sorted()
pub live recordings = @project.recordings
live speakers = @recordings.values().flat_map(tape => transcript.speakers(tape.transcript.words))
live cast = Set.of(@speakers).keys()

// Each speaker keeps one color, wherever they appear.
pub fn hue_of(speaker: Str) -> Int { (@cast.find(speaker) else 0) % hue_count }

pub fn change(make_change: fn(edit Project)) {
  @history.change(edit @project, make_change)
  save()
}

// A run of typing in one field is a single step to undo.
pub fn type_in(field: Str, make_change: fn(edit Project)) {
  if @typing_in != field { @history.record(@project) }
  make_change(edit @project)
  @typing_in = field
  @unsaved_keys += 1
}

// Saving hours of transcripts at every key would make typing lag, so it waits for a pause.
task save_after_typing {
  run while @unsaved_keys > 0
  restart on @unsaved_keys

  window.on_blur(_ => store())
  window.on_pagehide(_ => store())
  await sleep(400ms)
  store()
}

pub fn undo() {
  if @history.undo(edit @project) { save() }
}

pub fn redo() {
  if @history.redo(edit @project) { save() }
}

fn save() {
  @typing_in = none
  store()
}

fn store() {
  @browser_copy.save(@project)
  @unsaved_keys = 0
}

pub fn keep_own_story() {
  @browser_copy.keep_own(@project)
  @unsaved_keys = 0
}

pub fn keep_rival_story() { @browser_copy.keep_rival() }

pub fn replace_unreadable() { @browser_copy.replace_unreadable(@project) }

// Undo would otherwise erase what the other tab did.
fn take_up(take story: Project) {
  @project = story
  @history.clear()
  @typing_in = none
}
