// One paragraph of a transcript, with its stamps and highlights.
import ../marker
import ../rules/clips { Recording }
import ../rules/clock
import ../rules/stamps { Stamp, with_ends }
import ../rules/transcript { Span, Transcript }
import ./bits { Speaker, TimeText }

// A highlighted quote, and the numbers of its clips in the story.
pub data Mark { span: Span, numbers: List<Int> }

pub view Paragraph(recording: Frozen<Recording>, span: Span, marks: [Mark]) {
  live own_marks = marks.filter(mark => mark.span.overlap(span) is not none)
  live stamps = stamps_within(recording.transcript, span)

  words = recording.transcript.words[..]

  <div class="paragraph">
    <div class="gutter">
      <TimeText time={recording.transcript.stamps.time_at(span.start, :start)}/>
    </div>
    <div>
      if transcript.starts_turn(words, span.start) {
        <Speaker name={words[span.start].speaker}/>
      }
      <p dir="auto">
        for position in span.start..span.end {
          <WordSpan position={position} text={words[position].text} marks={@own_marks}/>
          for index, stamp in @stamps.filter(stamp => stamp.position == position + 1) key index {
            <span class="stamp time">{clock.write(stamp.seconds)}</span>" "
          }
        }
      </p>
    </div>
  </div>
}

view WordSpan(position: Size, text: Str, marks: [Mark]) {
  for number in marks.filter(mark => mark.span.start == position).flat_map(mark => mark.numbers) {
    <span class="clip-number">"{number}"</span>
  }
  <span
    id="word-{position}"
    class="word"
    role="presentation"
    class.selected={marker.span?.has(position) else false}
    on.pointerdown={marker.press(position, event)}
    on.pointerenter={marker.drag_over(position)}
    on.click={marker.click(position, extends: event.shift)}
    class.marked={marks.any(mark => mark.span.has(position))}
    class.used={marks.any(mark => mark.span.has(position) and not mark.numbers.is_empty())}
  >
    "{text} "
  </span>
}

// The stamp that opens the next paragraph is left for that one's gutter.
fn stamps_within(tape: Transcript, span: Span) -> List<Stamp> {
  var found = with_ends(tape.stamps.all.filter(stamp => span.start < stamp.position <= span.end))
  if span.end < tape.words.size and found.last()?.position == span.end { _ = found.pop() }
  found
}
