// The form for pasting a transcript, or correcting one.
import time
import unicode
import uploads { DropZone, FileButton }
import widgets/dialog { AlertDialog }
import ../desk
import ../place
import ../rules/clips { Recording }
import ../rules/names { Names, Renaming }
import ../rules/reading
import ../rules/transcript { Transcript }
import ./bits { ChangedElsewhere, UnsavedWork, confirm_discard }
import ./preview { ChangedQuotes, Copies, MissedNames, Outcome }
import ./speaker_fields { SpeakerFields }

const example = """
  [00:15] ANA: Where were you when the lights went out?

  BEN: On the roof, of all places. [00:42] You could see every star.
  """

// `recording_id` is none for a new one.
pub view RecordingDialog(recording_id: Int?, on.close) {
  live existing: Frozen<Recording>? = if recording_id is some(id) {
    desk.recordings.get(id)
  } else {
    none
  }

  var original = @existing
  var name: Text = @existing?.name else ""
  var date: time.Date? = @existing?.date
  var source: Text = @existing?.source else ""
  var renaming = Renaming { saved: names_in(@existing) }
  var file_problem = ""
  live has_new_text = @source != (@original?.source else "")
  live has_edits = @has_new_text
    or @name != (@original?.name else "")
    or @date != @original?.date
    or @given != names_in(@original)
  live outcome = preview.try_reading(@source)
  live written: List<Text> = if @outcome is :understood(tape) {
    transcript.speakers(tape.words)
  } else {
    []
  }

  live given = @renaming.given(@written)
  live speakers =
    Set.of(@written.map(name => names.called(@given else @renaming.saved, name))).keys()

  // Quotes follow a correction partly by who's speaking, so it's made before anyone is renamed.
  live corrected: Transcript? = if @outcome is :understood(tape) {
    names.renamed(tape, names_in(@existing))
  } else {
    none
  }

  live changes = if recording_id is some(id) and @corrected is some(tape) {
    desk.project.changed_quotes(id, tape)
  } else {
    []
  }

  live copies = if @outcome is :understood(tape) {
    desk.project.copies_of(tape, recording_id)
  } else {
    []
  }

  action open_file(file: File) {
    restart if running

    text = await Files.read_text(file)
    @file_problem = if text is none {
      "That file isn’t plain text. Open it, and paste its words here."
    } else {
      ""
    }

    contents = text else return
    if @has_new_text and not await confirm_discard() { return }
    @source = contents
    if @name.is_blank() { @name = Files.name(file).cut_last('.').0 }
  }

  action cancel() {
    skip if running

    if not @has_edits or await confirm_discard() { await on.close() }
  }

  fn save() {
    (some(tape), some(new_names)) = (@corrected, @given) else return
    id = recording_id else desk.project.unused_id()
    recording = Recording {
      name: desk.project.unused_name(unicode.trim(@name), id),
      date: @date,
      source: @source,
      transcript: tape,
    }

    desk.change(it => {
      if it.recordings.has(id) {
        it.revise_recording(id, recording)
      } else {
        it.add_recording(id, recording)
      }

      it.rename_speakers(id, new_names)
    })

    place.open_recording(id)
    on.close()
  }

  <AlertDialog class="wide-dialog" aria-label="A transcript" on.close={cancel()}>
    <form on.submit={save()}>
      <h2>
        if recording_id is none { "Add a transcript" } else { "Correct the transcript" }
      </h2>
      <div class="columns">
        <label>
          "Recording’s name"
          <input value={edit @name} placeholder="ben-roof.wav"/>
          <small>"Its audio file’s name is best."</small>
        </label>
        <label>
          "Recorded on"
          <input type="date" value={edit @date}/>
          <small>"Optional. It puts a speaker’s recordings in order."</small>
        </label>
      </div>
      <DropZone on.files={if value.first() is some(file) { open_file(file) }}>
        <label>
          "Transcript"
          <textarea
            class="source"
            autofocus={true}
            placeholder={example}
            value={edit @source}
          ></textarea>
          <small>
            "Begin each turn with a name and a colon. Put stamps such as [12:40] anywhere. SRT and VTT subtitles work too."
          </small>
        </label>
      </DropZone>
      if not @file_problem.is_empty() { <p class="alert danger" role="alert">{@file_problem}</p> }
      if @existing != @original { <ChangedElsewhere thing="transcript"/> }
      if @has_edits { <UnsavedWork/> }
      <Outcome outcome={@outcome} speakers={@speakers}/>
      <Copies names={@copies}/>
      <MissedNames source={@source}/>
      <SpeakerFields written={@written} speakers={@speakers} renaming={edit @renaming}/>
      if @given is none {
        <p class="alert danger" role="alert">"A speaker’s name can’t be blank."</p>
      }
      <ChangedQuotes changes={@changes}/>
      <footer>
        <FileButton
          class="ghost apart"
          accept=".txt,.srt,.vtt"
          multiple={false}
          on.files={if value.first() is some(file) { open_file(file) }}
        >
          "Open a text file"
        </FileButton>
        <button type="button" on.click={cancel()}>"Cancel"</button>
        <button class="primary" disabled={@corrected is none or @given is none}>
          if @changes.is_empty() {
            "Save"
          } else {
            "Save and change {@changes.size.with_noun("quote", "quotes")}"
          }
        </button>
      </footer>
    </form>
  </AlertDialog>
}

fn names_in(recording: Frozen<Recording>?) -> Names { recording?.transcript.names else Map() }
