// The words that are selected in the open transcript.
import ./desk
import ./place
import ./rules/clips { Quote, Recording }
import ./rules/selection { Selection, Step }
import ./rules/transcript { Span }
import ./selector

live words = selector.of_words(on.hold: note_transcript())

// The transcript that they were selected in. With `source`, a selection lapses if that's edited,
// undone or replaced.
data Origin { recording: Int, source: Text }

var origin: Origin? = none

live recording: Frozen<Recording>? = if place.recording_id is some(id) {
  desk.recordings.get(id)
} else {
  none
}

live current: Selection? = if @origin is some(origin)
    and origin.recording == place.recording_id
    and origin.source == @recording?.source {
  @words.held
} else {
  none
}

pub live span: Span? = @current?.span()

pub fn press(word: Size, event: PointerEvent) { @words.press(word, event) }

pub fn drag_over(word: Size) { @words.drag_over(word) }

pub fn click(word: Size, extends: Bool) {
  tape = @recording else return
  @words.hold(selection.after_click(@current, word, extends, tape.transcript))
}

pub fn step(direction: Step, extends: Bool) {
  tape = @recording else return
  moved = selection.after_step(@current, direction, extends, tape.transcript)
  @words.hold(moved)
  scroll_to(moved.focus)
}

// Opens a quote's transcript at its words, and selects them.
pub fn show(quote: Quote) {
  place.open_recording(quote.recording)
  @words.hold(selection.of_span(quote.span))
  scroll_to(quote.span.start)
}

pub fn clear() { @words.clear() }

fn note_transcript() {
  (some(id), some(tape)) = (place.recording_id, @recording) else return
  @origin = Origin { recording: id, source: tape.source }
}

// Only the paragraphs in view are drawn, so the word's paragraph has to be brought there first.
action scroll_to(word: Size) {
  restart if running

  paragraph = @recording?.transcript.paragraphs().first_where(span => span.has(word)) else return
  await next_draw()
  Window.reveal_row("transcript", "{paragraph.start}")
  await next_draw()
  Window.scroll_into_view("word-{word}")
}
