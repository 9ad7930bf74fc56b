// The open recording's transcript, and the way to the others.
import icons { Icon }
import widgets/menus { Menu, MenuItem }
import ../desk
import ../edits
import ../marker
import ../place
import ../rules/clips { Recording }
import ../rules/selection
import ./finder { Finder }
import ./paragraph { Mark, Paragraph }
import ./selection_bar { SelectionBar }

pub view Transcripts() {
  if place.recording_id is some(id) and desk.recordings.get(id) is some(recording) {
    <OpenTranscript id={id} recording={recording}/>
  } else {
    <div class="empty">
      <Icon name={icons.cassette_tape}/>
      <h2>"Start with your tape"</h2>
      <p>"Paste an interview’s transcript. A timestamp every minute or so is plenty."</p>
      <button class="primary" on.click={place.open_form(:recording(none))}>
        "Add a transcript"
      </button>
    </div>
  }
}

view OpenTranscript(id: Int, recording: Frozen<Recording>) {
  live paragraphs = recording.transcript.paragraphs()
  live marks = marks_in(id)

  <div class="transcripts">
    <div class="toolbar">
      <select aria-label="Recording" value={id} on.change={place.open_recording(value)}>
        for other_id, other in desk.recordings { <option value="{other_id}">{other.name}</option> }
      </select>
      <Menu class="ghost icon" aria-label="This transcript" data-tip="Correct or remove">
        view label() { <Icon name={icons.pencil}/> }
        <MenuItem on.click={place.open_form(:recording(id))}>"Correct or rename"</MenuItem>
        <MenuItem on.click={edits.remove_recording(id)}>"Remove transcript"</MenuItem>
      </Menu>
      <button aria-label="Add a transcript" on.click={place.open_form(:recording(none))}>
        <Icon name={icons.plus}/><span class="wide-only">"Add"</span>
      </button>
      <Finder recording_id={id} recording={recording}/>
    </div>
    <div
      id="transcript"
      class="transcript"
      key={id}
      tabindex="0"
      role="group"
      aria-label="Transcript. The arrow keys move, and select with Shift."
      on.keydown={press_key(event)}
    >
      for span in @paragraphs key span.start row_height 110 {
        <Paragraph recording={recording} span={span} marks={@marks}/>
      }
    </div>
    <SelectionBar recording_id={id} recording={recording}/>
  </div>
}

fn press_key(event: KeyEvent) {
  if event.key == "Escape" { marker.clear() }
  step = selection.step_for(event.key) else return
  event.prevent_default()
  marker.step(step, extends: event.shift)
}

fn marks_in(recording_id: Int) -> List<Mark> {
  var marks = List<Mark>()
  for id, quote in desk.project.quotes {
    if quote.recording == recording_id {
      marks.push(Mark { span: quote.span, numbers: desk.project.clip_numbers(id) })
    }
  }

  marks
}
