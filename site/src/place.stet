// Where the producer is looking. None of this is saved or undone.
import ./desk

pub table Sheet | label: Str    | is_source: Bool {
  transcripts   | "Transcripts" | true
  quotes        | "Quotes"      | true
  story         | "Story"       | false
  script        | "Script"      | false
  pull_list     | "Pull list"   | false
}

// A wide window shows a source beside the story, and a narrow one only the sheet last opened.
pub var source_sheet = Sheet.transcripts
pub var story_sheet = Sheet.story
pub var last_sheet = Sheet.story

pub type Form = recording(Int?) | quote(Int)

pub var form: Form? = none

var chosen_recording: Int? = none

pub live recording_id: Int? = if @chosen_recording is some(id) and desk.recordings.has(id) {
  id
} else {
  desk.recordings.keys().first()
}

pub fn open(sheet: Sheet) {
  if sheet.is_source { @source_sheet = sheet } else { @story_sheet = sheet }
  @last_sheet = sheet
}

pub fn open_recording(id: Int) {
  @chosen_recording = id
  open(:transcripts)
}

pub fn show_part(item_id: Int) {
  open(:story)
  Window.scroll_into_view("part-{item_id}")
  Window.focus("part-{item_id}")
}

pub fn open_form(wanted: Form) { @form = wanted }

pub fn close_form() { @form = none }
