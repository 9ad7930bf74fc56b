// Where a clip comes from, with the ways to see it in context and to change it.
import ../desk
import ../marker
import ../place
import ../rules/clips { Clip }
import ./bits { InAndOut, percent }

pub view SourceLine(quote_id: Int, clip: Clip) {
  if not clip.quote.note.is_empty() { <p class="note">{clip.quote.note}</p> }
  <footer>
    <button
      class="plain source"
      data-tip="Show in the transcript"
      on.click={marker.show(clip.quote)}
    >
      <PlaceInTranscript clip={clip}/>{clip.recording_name}<InAndOut clip={clip}/>
    </button>
    <button class="link" on.click={place.open_form(:quote(quote_id))}>"Trim or label"</button>
  </footer>
}

// Down a run of clips, a mark that jumps to the left shows a step back in the interview.
view PlaceInTranscript(clip: Clip) {
  size = desk.recordings.get(clip.quote.recording)?.size() else return

  <span class="reel">
    <span
      style.left="{percent(clip.quote.span.start, size)}%"
      style.width="{percent(clip.quote.span.size(), size)}%"
    ></span>
  </span>
}
