// The words that are selected in the open transcript.
import ./desk
import ./place
import ./rules/clips { Quote, Recording }
import ./rules/selection { Selection, Step }
import ./rules/transcript { Span }

// With `source`, a selection lapses if its transcript is edited, undone or replaced.
data Held { recording: Int, source: Text, selection: Selection }

var held: Held? = none

// The word that the mouse went down on, for as long as it's down.
var pressed: Size? = none

live recording: Frozen<Recording>? = if place.recording_id is some(id) {
  desk.recordings.get(id)
} else {
  none
}

live current: Selection? = if @held is some(held)
    and held.recording == place.recording_id
    and held.source == @recording?.source {
  held.selection
} else {
  none
}

pub live span: Span? = @current?.span()

task await_release {
  run while @pressed is not none

  await Window.wait_for(["pointerup", "pointercancel", "blur"])
  @pressed = none
}

pub fn press(word: Size) { @pressed = word }

pub fn drag_over(word: Size) {
  if @pressed is some(anchor) { hold(Selection { anchor, focus: word }) }
}

pub fn click(word: Size, extends: Bool) {
  tape = @recording else return
  hold(selection.after_click(@current, word, extends, tape.transcript))
}

pub fn step(direction: Step, extends: Bool) {
  tape = @recording else return
  moved = selection.after_step(@current, direction, extends, tape.transcript)
  hold(moved)
  scroll_to(moved.focus)
}

// Opens a quote's transcript at its words, and selects them.
pub fn show(quote: Quote) {
  place.open_recording(quote.recording)
  hold(selection.of_span(quote.span))
  scroll_to(quote.span.start)
}

pub fn clear() {
  @held = none
  @pressed = none
}

fn hold(chosen: Selection) {
  (some(id), some(tape)) = (place.recording_id, @recording) else return
  @held = Held { recording: id, source: tape.source, selection: chosen }
}

// Only the paragraphs in view are drawn, so the word's paragraph has to be brought there first.
action scroll_to(word: Size) {
  restart if running

  paragraph = @recording?.transcript.paragraphs().first_where(span => span.has(word)) else return
  await next_draw()
  Window.reveal_row("transcript", "{paragraph.start}")
  await next_draw()
  Window.scroll_into_view("word-{word}")
}
