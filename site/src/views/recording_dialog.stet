// The form for pasting a transcript.
import time
import unicode
import uploads { DropZone, FileButton }
import widgets/dialog { AlertDialog }
import ../desk
import ../place
import ../rules/clips { Recording }
import ../rules/clock
import ../rules/reading
import ../rules/transcript { Transcript }

const example = """
  [00:15] ANA: Where were you when the lights went out?

  BEN: On the roof, of all places. [00:42] You could see every star.
  """

type Reading = blank | refused(Text) | understood(Transcript)

pub view RecordingDialog(on.close) {
  var name = ""
  var date: time.Date? = none
  var source = ""
  var file_problem = ""
  live outcome = try_reading(@source)

  action open_file(file: File) {
    restart if running

    text = await Files.read_text(file)
    @file_problem = if text is none {
      "That file isn’t plain text. Open it, and paste its words here."
    } else {
      ""
    }

    @source = text else return
    if @name.is_blank() { @name = Files.name(file).cut_last('.').0 }
  }

  action cancel() {
    skip if running

    if @source.is_blank()
        or await dialog.confirm(
          "Discard what you’ve entered?",
          accept: "Discard",
          decline: "Keep editing",
          is_destructive: true,
        ) {
      await on.close()
    }
  }

  fn save() {
    :understood(tape) = @outcome else return
    id = desk.project.unused_id()
    recording = Recording {
      name: desk.project.unused_name(unicode.trim(@name), id),
      date: @date,
      source: @source,
      transcript: tape,
    }

    desk.change(it => it.add_recording(id, recording))
    place.open_recording(id)
    on.close()
  }

  <AlertDialog class="wide-dialog" aria-label="A transcript" on.close={cancel()}>
    <form on.submit={save()}>
      <h2>"Add a transcript"</h2>
      <div class="columns">
        <label>
          "Recording’s name"
          <input value={edit @name} placeholder="ben-roof.wav"/>
          <small>"Its audio file’s name is best."</small>
        </label>
        <label>
          "Recorded on"
          <input type="date" value={edit @date}/>
          <small>"Optional. It puts a speaker’s recordings in order."</small>
        </label>
      </div>
      <DropZone on.files={if value.first() is some(file) { open_file(file) }}>
        <label>
          "Transcript"
          <textarea
            class="source"
            autofocus={true}
            placeholder={example}
            value={edit @source}
          ></textarea>
          <small>
            "Begin each turn with a name and a colon. Put stamps such as [12:40] anywhere. SRT and VTT subtitles work too."
          </small>
        </label>
      </DropZone>
      if not @file_problem.is_empty() { <p class="alert danger" role="alert">{@file_problem}</p> }
      <Outcome outcome={@outcome}/>
      <footer>
        <FileButton
          class="ghost apart"
          accept=".txt,.srt,.vtt,.md"
          multiple={false}
          on.files={if value.first() is some(file) { open_file(file) }}
        >
          "Open a text file"
        </FileButton>
        <button type="button" on.click={cancel()}>"Cancel"</button>
        <button class="primary" disabled={@outcome is not :understood(_)}>"Save"</button>
      </footer>
    </form>
  </AlertDialog>
}

// Shows what was understood, so that a name or a stamp that was misread is noticed before saving.
view Outcome(outcome: Reading) {
  match outcome {
    :blank => {}
    :refused(reason) => <p class="alert danger" role="alert">{reason}</p>
    :understood(tape) => <p class="alert outcome">{summary(tape)}</p>
  }
}

fn summary(tape: Transcript) -> Text {
  speakers = transcript.speakers(tape.words).join(", ")
  words = "{tape.words.size.with_noun("word", "words")}, spoken by {speakers}."
  match tape.stamps.all {
    [] => "{words} No stamps were found, so every time will be a rough guess."
    [only] => "{words} 1 stamp, at {clock.write(only.seconds)}."
    [first, .., last] => "{words} {tape.stamps.all.size} stamps, from {clock.write(first.seconds)} to {clock.write(last.seconds)}."
  }
}

fn try_reading(source: Str) -> Reading {
  if source.is_blank() { return :blank }
  tape = reading.read(source) catch stamp {
    (found, previous) = (clock.write(stamp.seconds), clock.write(stamp.previous))
    return :refused(
      "On line {stamp.line_number}, the time goes back from {previous} to {found}. Correct that stamp, or if a new file starts there, add it as another transcript."
    )
  }

  if tape.words.is_empty() {
    :refused("There are no spoken words here yet.")
  } else {
    :understood(tape)
  }
}
