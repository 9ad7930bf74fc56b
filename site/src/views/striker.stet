// A quote's words among those around it, to select and then strike or restore.
import icons { Icon }
import ../rules/clips { Recording }
import ../rules/selection { Selection }
import ../rules/transcript { Span, Word }
import ../selector

const context_words = 18

pub view Striker(span: Span, recording: Frozen<Recording>, edit struck: Set<Size>) {
  // The context holds still until an edge reaches it, so the buttons don't move between clicks.
  var first_span = span
  live chooser = selector.of_words()

  // A trim may leave the selection partly or wholly outside the quote.
  live current: Selection? = if @chooser.held is some(held)
      and held.span().overlap(span) is not none {
    held.within(span)
  } else {
    none
  }

  live selected: Span? = @current?.span()
  live positions: List<Size> = @selected?.positions() else []
  live can_strike = @positions.any(at => not @struck.has(at))
  live can_restore = @positions.any(at => @struck.has(at))

  fn set_struck(is_struck: Bool) {
    chosen = @current else return
    for at in chosen.span().positions() {
      if is_struck { @struck.add(at) } else { _ = @struck.swap_remove(at) }
    }

    // The next click begins another selection.
    @chooser.hold(Selection { ..chosen, awaits_last_word: false })
    Window.focus("striker")
  }

  fn press_key(event: KeyEvent) {
    match event.key {
      " " => set_struck(@can_strike)
      "Delete" | "Backspace" => set_struck(true)
      else => {
        step = selection.step_for(event.key) else return
        moved = selection.after_step(@current, step, event.shift, recording.transcript).within(span)
        @chooser.hold(moved)
        Window.scroll_into_view("quoted-{moved.focus}")
      }
    }

    event.prevent_default()
  }

  fn click(word: Size, extends: Bool) {
    @chooser.hold(selection.after_click(@current, word, extends, recording.transcript).within(span))
  }

  words = recording.transcript.words[..]
  from = min(max(@first_span.start - context_words, 0), span.start)
  to = max(min(@first_span.end + context_words, words.size), span.end)

  <p
    id="striker"
    class="context"
    tabindex="0"
    role="group"
    aria-label="The quote’s words. The arrow keys move, and select with Shift. Space strikes or restores."
    aria-live="polite"
    on.keydown={press_key(event)}
  >
    "{with_names(words, from, span.start)} "
    <mark>
      for at in span.start..span.end {
        if shows_name(words, at) { "{words[at].speaker}: " }
        <span
          id="quoted-{at}"
          class="quoted"
          role="presentation"
          class.selected={@selected?.has(at) else false}
          class.struck={@struck.has(at)}
          on.pointerdown={@chooser.press(at, event)}
          on.pointerenter={@chooser.drag_over(at)}
          on.click={click(at, extends: event.shift)}
        >
          "{words[at].text} "
        </span>
      }
    </mark>
    "{with_names(words, span.end, to)}"
  </p>
  <div class="striking">
    <button type="button" class="small" disabled={not @can_strike} on.click={set_struck(true)}>
      <Icon name={icons.strikethrough}/>"Strike"
    </button>
    <button type="button" class="small" disabled={not @can_restore} on.click={set_struck(false)}>
      <Icon name={icons.undo_2}/>"Restore"
    </button>
    <small class="muted">
      "Select a word or a stretch, as in the transcript. Space also strikes or restores it."
    </small>
    <span class="sr-only" role="status">
      if @selected is some(chosen) {
        state = if not @can_strike {
          "Struck"
        } else if @can_restore {
          "Partly struck"
        } else {
          "Kept"
        }
        "{state}: {transcript.text_of(words[chosen.start..chosen.end])}"
      }
    </span>
  </div>
}

// A name shows where an edge would cross into someone else's words, so the first speaker has none.
fn shows_name(words: [Word], at: Size) -> Bool { at > 0 and transcript.starts_turn(words, at) }

fn with_names(words: [Word], start: Size, end: Size) -> Text {
  var pieces = List<Text>()
  for at in start..end {
    if shows_name(words, at) { pieces.push("{words[at].speaker}:") }
    pieces.push(words[at].text)
  }

  pieces.join(" ")
}
