// Steps through a transcript's matches for a phrase, selecting each.
import ../marker
import ../rules/clips { Quote, Recording }
import ../rules/search { Index }

pub view Finder(recording_id: Int, recording: Frozen<Recording>) {
  var query = ""
  live index = Index(recording.transcript.words)
  live matches = if @query.is_blank() { [] } else { @index.find(@query) }
  live current: Size? = @matches.find_where(span => span == marker.span)

  fn go_to(position: Int) {
    if @matches.is_empty() { return }
    marker.show(Quote {
      recording: recording_id,
      span: @matches[position.floor_mod(@matches.size)],
    })
  }

  <div class="input finder">
    <input
      enterkeyhint="search"
      aria-label="Find in the transcript"
      placeholder="Find…"
      value={edit @query}
      on.input={go_to(0)}
      on.keydown={
        if event.key == "Enter" {
          go_to(if event.shift { (@current else 0) - 1 } else { (@current else -1) + 1 })
        }
      }
    />
    if not @query.is_blank() {
      <small class="muted matches" role="status" data-tip="Enter finds the next">
        if @current is some(position) {
          "{position + 1} of {@matches.size}"
        } else {
          "{@matches.size} found"
        }
      </small>
    }
  </div>
}
