// What saving the transcript's form would do.
import extra/diff_view
import extra/prose_diff
import ../desk
import ../rules/clock
import ../rules/reading
import ../rules/revision { Revision }
import ../rules/transcript { Transcript, text_of }

pub type Reading = blank | refused(Text) | understood(Transcript)

// Shows what was understood, so that a name or a stamp that was misread is noticed before saving.
pub view Outcome(outcome: Reading) {
  match outcome {
    :blank => {}
    :refused(reason) => <p class="alert danger" role="alert">{reason}</p>
    :understood(tape) => <p class="alert outcome">{summary(tape)}</p>
  }
}

fn summary(tape: Transcript) -> Text {
  speakers = transcript.speakers(tape.words).join(", ")
  words = "{tape.words.size.with_noun("word", "words")}, spoken by {speakers}."
  match tape.stamps.all {
    [] => "{words} No stamps were found, so every time will be a rough guess."
    [only] => "{words} 1 stamp, at {clock.write(only.seconds)}."
    [first, .., last] => "{words} {tape.stamps.all.size} stamps, from {clock.write(first.seconds)} to {clock.write(last.seconds)}."
  }
}

pub fn try_reading(source: Str) -> Reading {
  if source.is_blank() { return :blank }
  tape = reading.read(source) catch stamp {
    (found, previous) = (clock.write(stamp.seconds), clock.write(stamp.previous))
    return :refused(
      "On line {stamp.line_number}, the time goes back from {previous} to {found}. Correct that stamp, or if a new file starts there, add it as another transcript."
    )
  }

  if tape.words.is_empty() {
    :refused("There are no spoken words here yet.")
  } else {
    :understood(tape)
  }
}

// `after` is empty for a quote that would be removed.
pub data ChangedQuote { before: Text, after: Text }

pub fn changed_quotes(recording_id: Int, tape: Transcript) -> List<ChangedQuote> {
  words = (desk.recordings.get(recording_id) else return []).transcript.words[..]
  moves = Revision(desk.recordings[recording_id].transcript, tape)
  desk.project.quotes.values()
    .filter(quote => quote.recording == recording_id)
    .map(quote => ChangedQuote {
      before: text_of(words[quote.span.start..quote.span.end]),
      after: moves.follow(quote.span).map(span => text_of(tape.words[span.start..span.end]))
        else "",
    })
    .filter(change => change.before != change.after)
}

pub view ChangedQuotes(changes: [ChangedQuote]) {
  if not changes.is_empty() {
    <div class="changed-quotes">
      <strong>"This changes words that you’ve highlighted:"</strong>
      for index, change in changes key index {
        <diff_view.Prose
          before={prose_diff.from_text(change.before)}
          after={prose_diff.from_text(change.after)}
          whole_text={true}
        />
      }
    </div>
  }
}
