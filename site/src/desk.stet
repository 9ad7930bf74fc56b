// The project that's open, and all that's worked out from it. Every change goes through here, so
// that it's saved and can be undone.
import browser
import storage
import extra/undo { History }
import ./rules/project { Project }
import ./rules/rundown
import ./rules/saved { Saved }
import ./rules/transcript
import ./sample/sample

const hue_count = 6
const slot_key = "paper-edit"

live slot = storage.slot(
  slot_key,
  saved.of(sample.story()),
  from_text: read_saved,
  area: :unsent,
  shows_notice: false,
  on.outside_change: take_outside_change(),
)

// Once a save has failed, the slot no longer tells of other tabs' saves.
live other_tabs = storage.watch(slot_key, on.outside_change: look_for_rival())

pub var project = stored_project()
var history = History<Project>.new(max_steps: 200)

// The field that made the last change, if it was typed.
var typing_in: Text? = none
var unsaved_keys = 0

// Changes wait while the browser holds a story that they mustn't replace.
var is_held_back = false

// While this tab has changes that aren't saved, this is the text that the browser was last seen to
// hold. It's a rival if another tab has put it there since.
var last_seen: Text? = none
var has_rival = false

live rival: Project? = if @has_rival and @last_seen is some(text) {
  saved.from_file(text)
} else {
  none
}

pub live can_undo = @history.can_undo()
pub live can_redo = @history.can_redo()
pub live is_unsaved = @slot.has_failed or @is_held_back
pub live is_unreadable = if @has_rival { @rival is none } else { @slot.is_unreadable }
pub live must_choose = @rival is not none

pub live title: Text = if @project.title.is_blank() {
  "Untitled story"
} else {
  @project.title.trim()
}

pub live rows = rundown.of(@project)
pub live running_time = rundown.running_time(@rows)

pub live labels = Set.of(@project.quotes.values().flat_map(quote => quote.labels)).keys().sorted()
pub live recordings = @project.recordings
live speakers = @recordings.values().flat_map(tape => transcript.speakers(tape.transcript.words))
live cast = Set.of(@speakers).keys()

// Each speaker keeps one color, wherever they appear.
pub fn hue_of(speaker: Str) -> Int { (@cast.find(speaker) else 0) % hue_count }

pub fn change(make_change: fn(edit Project)) {
  @history.change(edit @project, make_change)
  save()
}

// A run of typing in one field is a single step to undo.
pub fn type_in(field: Str, make_change: fn(edit Project)) {
  if @typing_in != field { @history.record(@project) }
  make_change(edit @project)
  @typing_in = field
  @unsaved_keys += 1
}

// Saving hours of transcripts at every key would make typing lag, so it waits for a pause.
task save_after_typing {
  run while @unsaved_keys > 0
  restart on @unsaved_keys

  window.on_blur(_ => store())
  window.on_pagehide(_ => store())
  await sleep(400ms)
  store()
}

pub fn undo() {
  if @history.undo(edit @project) { save() }
}

pub fn redo() {
  if @history.redo(edit @project) { save() }
}

fn save() {
  @typing_in = none
  store()
}

fn store() {
  look_for_rival()
  if @has_rival or @slot.is_unreadable {
    @is_held_back = true
    @last_seen = stored_text()
  } else {
    replace_stored()
  }

  @unsaved_keys = 0
}

fn replace_stored() {
  @slot.set(saved.of(@project))
  @is_held_back = false
  @has_rival = false
  @last_seen = if @slot.has_failed { stored_text() } else { none }
}

fn stored_text() -> Text? { Storage.get(:unsent, slot_key) }

fn look_for_rival() {
  if not @is_unsaved { return }
  text = stored_text()
  if text == @last_seen { return }
  @has_rival = text is not none
  @last_seen = text
}

pub fn keep_own_story() {
  @has_rival = false
  store()
}

// Saving it again is what makes the slot follow other tabs once more.
pub fn keep_rival_story() {
  look_for_rival()
  take_up(@rival else return)
  replace_stored()
}

pub fn replace_unreadable() {
  if stored_text() is some(text) {
    Files.download(File([text], "Unreadable story - paper edit.json"))
  }

  replace_stored()
}

fn read_saved(text: Str) -> Saved? { saved.of(try saved.from_file(text)) }

fn stored_project() -> Project {
  @slot.value.restore() else panic("the slot only holds what can be restored")
}

fn take_outside_change() {
  if @is_unsaved { look_for_rival() } else { take_up(stored_project()) }
}

// Undo would otherwise erase what the other tab did.
fn take_up(take story: Project) {
  @project = story
  @history.clear()
  @typing_in = none
}
