// Holds a selection of words, and follows a drag across them. The transcript and the quote's form
// each have one. rules/selection.stet says what a click or a key selects.
import ./rules/selection { Selection }

// `on.hold` runs whenever words are selected.
pub helper of_words(on.hold) {
  pub var held: Selection? = none

  // The word that the mouse went down on, for as long as it's down.
  var pressed: Size? = none

  task await_release {
    run while @pressed is not none

    await Window.wait_for(["pointerup", "pointercancel", "blur"])
    @pressed = none
  }

  pub fn hold(chosen: Selection) {
    @held = chosen
    on.hold()
  }

  pub fn press(word: Size, event: PointerEvent) {
    if event.button == 0 and not event.touch { @pressed = word }
  }

  pub fn drag_over(word: Size) {
    if @pressed is some(anchor) { hold(Selection { anchor, focus: word }) }
  }

  pub fn clear() {
    @held = none
    @pressed = none
  }
}
