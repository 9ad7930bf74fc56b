// Describes the selected words, and keeps them as a quote.
import icons { Icon }
import ../desk
import ../edits
import ../marker
import ../rules/clips { Quote, Recording }
import ./bits { IconButton, InAndOut, TimeText }
import ./label_field { LabelField }

pub view SelectionBar(recording_id: Int, recording: Frozen<Recording>) {
  <div class="selection-bar">
    if marker.span is some(span) {
      <Selected quote={Quote { recording: recording_id, span }} recording={recording}/>
    } else {
      <p class="hint">
        <Icon name={icons.highlighter}/>
        <span>
          <strong>"Drag across a good line,"</strong>
          " or click its first word and then its last. Click a word twice for its whole sentence. Times with a ~ are estimates."
        </span>
      </p>
    }
  </div>
}

view Selected(quote: Quote, recording: Frozen<Recording>) {
  var labels = List<Text>()
  live clip = recording.cut(quote)
  live whole = recording.transcript.whole_sentences(quote.span)

  fn keep(is_for_story: Bool) {
    edits.highlight(Quote { ..quote, labels: @labels }, is_for_story)
    marker.clear()
    Window.focus("transcript")
  }

  <div class="facts">
    <span class="summary" role="status">
      <strong>
        {@clip.words.size.with_noun("word", "words")}", "<TimeText time={@clip.length()}/>
      </strong>
      " at "<InAndOut clip={@clip}/>
    </span>
    <span class="sr-only" aria-live="polite">{@clip.text()}</span>
    if @whole != quote.span {
      <button class="link widen" on.click={marker.show(Quote { ..quote, span: @whole })}>
        "Take whole sentences"
      </button>
    }
    <IconButton
      class="end"
      icon={icons.x}
      label="Clear the selection"
      tip="Clear"
      on.click={marker.clear()}
    />
  </div>
  <div class="actions">
    <div class="labels"><LabelField labels={edit @labels}/></div>
    <button on.click={keep(is_for_story: false)}>
      <Icon name={icons.highlighter}/>"Highlight"
    </button>
    <button class="primary" on.click={keep(is_for_story: true)}>
      <Icon name={icons.plus}/>"Add to story"
    </button>
  </div>
}
