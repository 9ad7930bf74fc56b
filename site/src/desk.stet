// The project that's open, and all that's worked out from it. Every change goes through here, so
// that it's saved and can be undone.
import browser
import storage
import extra/undo { History }
import ./rules/project { Project }
import ./rules/rundown
import ./rules/saved { Saved }
import ./rules/transcript
import ./sample/sample

const hue_count = 6
const slot_key = "paper-edit"

live slot = storage.slot(
  slot_key,
  saved.of(sample.story()),
  from_text: read_saved,
  area: :unsent,
  shows_notice: false,
  on.outside_change: take_outside_change(),
)

pub var project = stored_project()
var history = History<Project>.new(max_steps: 200)

// The field that made the last change, if it was typed.
var typing_in: Text? = none
var unsaved_keys = 0

// Changes wait while the browser holds a story that can't be read, since they'd replace it.
var is_held_back = false

pub live can_undo = @history.can_undo()
pub live can_redo = @history.can_redo()
pub live is_unsaved = @slot.has_failed or @is_held_back
pub live is_unreadable = @slot.is_unreadable

pub live title: Text = if @project.title.is_blank() {
  "Untitled story"
} else {
  @project.title.trim()
}

pub live rows = rundown.of(@project)
pub live running_time = rundown.running_time(@rows)

pub live labels = Set.of(@project.quotes.values().flat_map(quote => quote.labels)).keys().sorted()
pub live recordings = @project.recordings
live speakers = @recordings.values().flat_map(tape => transcript.speakers(tape.transcript.words))
live cast = Set.of(@speakers).keys()

// Each speaker keeps one color, wherever they appear.
pub fn hue_of(speaker: Str) -> Int { (@cast.find(speaker) else 0) % hue_count }

pub fn change(make_change: fn(edit Project)) {
  @history.change(edit @project, make_change)
  save()
}

// A run of typing in one field is a single step to undo.
pub fn type_in(field: Str, make_change: fn(edit Project)) {
  if @typing_in != field { @history.record(@project) }
  make_change(edit @project)
  @typing_in = field
  @unsaved_keys += 1
}

// Saving hours of transcripts at every key would make typing lag, so it waits for a pause.
task save_after_typing {
  run while @unsaved_keys > 0
  restart on @unsaved_keys

  window.on_blur(_ => store())
  window.on_pagehide(_ => store())
  await sleep(400ms)
  store()
}

pub fn undo() {
  if @history.undo(edit @project) { save() }
}

pub fn redo() {
  if @history.redo(edit @project) { save() }
}

fn save() {
  @typing_in = none
  store()
}

fn store() {
  @is_held_back = @slot.is_unreadable
  if not @is_held_back { @slot.set(saved.of(@project)) }
  @unsaved_keys = 0
}

pub fn replace_unreadable() {
  if Storage.get(:unsent, slot_key) is some(text) {
    Files.download(File([text], "Unreadable story - paper edit.json"))
  }

  @slot.set(saved.of(@project))
  @is_held_back = false
}

fn read_saved(text: Str) -> Saved? { saved.of(try saved.from_file(text)) }

fn stored_project() -> Project {
  @slot.value.restore() else panic("the slot only holds what can be restored")
}

// Undo would otherwise erase what the other tab did.
fn take_outside_change() {
  @project = stored_project()
  @is_held_back = false
  @history.clear()
  @typing_in = none
}
