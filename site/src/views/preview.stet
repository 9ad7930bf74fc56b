// What saving the transcript's form would do.
import extra/diff_view
import extra/prose_diff
import ../rules/clock
import ../rules/corrections { ChangedQuote, QuotedWord }
import ../rules/missed_names
import ../rules/reading
import ../rules/stamps
import ../rules/transcript { Transcript }

const most_names_shown = 3

pub type Reading = blank | refused(Text) | understood(Transcript)

// Shows what was understood, so that a name or a stamp that was misread is noticed before saving.
pub view Outcome(outcome: Reading, speakers: [Text]) {
  match outcome {
    :blank => {}
    :refused(reason) => <p class="alert danger" role="alert">{reason}</p>
    :understood(tape) => <p class="alert outcome">{summary(tape, speakers)}</p>
  }
}

fn summary(tape: Transcript, speakers: [Text]) -> Text {
  words = "{tape.words.size.with_noun("word", "words")}, spoken by {speakers.join(", ")}."
  times = stamps.with_ends(tape.stamps.all).map(stamp => stamp.seconds).sorted()
  match times {
    [] => "{words} No stamps were found, so every time will be a rough guess."
    [only] => "{words} 1 stamp, at {clock.write(only)}."
    [first, .., last] =>
      "{words} {times.size} stamps, from {clock.write(first)} to {clock.write(last)}."
  }
}

pub fn try_reading(source: Str) -> Reading {
  if source.is_blank() { return :blank }
  tape = reading.read(source) catch stamp {
    (found, previous) = (clock.write(stamp.seconds), clock.write(stamp.previous))
    return :refused(
      "On line {stamp.line_number}, the time goes back from {previous} to {found}. Correct that stamp, or if a new file starts there, add it as another transcript."
    )
  }

  if tape.words.is_empty() {
    :refused("There are no spoken words here yet.")
  } else {
    :understood(tape)
  }
}

pub view MissedNames(source: Str) {
  live missed = missed_names.of(source)
  live shown = @missed[..min(@missed.size, most_names_shown)].map(
    name => "“{name.label}” on line {name.line_number}"
  )
  live others = @missed.size - @shown.size

  if not @missed.is_empty() {
    <p class="alert warning" role="status">
      "Taken for speech, and given to whoever spoke last: {@shown.join(", ")}"
      if @others > 0 { ", and {@others} more" }
      ". If it’s a name, start a line with it, in up to four plain capitalized words, as in “Tom Lee: Hello.”"
    </p>
  }
}

pub view Copies(names: [Text]) {
  if not names.is_empty() {
    <p class="alert warning" role="status">
      "This has the same words as {names.join(" and ")}. A line that’s used from more than one of them won’t be reported as reused."
    </p>
  }
}

pub view ChangedQuotes(changes: [ChangedQuote]) {
  if not changes.is_empty() {
    <div class="changed-quotes">
      <strong>"This changes words that you’ve highlighted:"</strong>
      for index, change in changes key index {
        <diff_view.Prose
          before={prose_diff.from_text(spelled_out(change.before))}
          after={prose_diff.from_text(spelled_out(change.after))}
          whole_text={true}
        />
      }
    </div>
  }
}

// Crossing out already means "deleted" here, so strikes are named.
fn spelled_out(words: [QuotedWord]) -> Text {
  var text = ""
  for at, word in words {
    if at > 0 { text.add(" ") }
    if word.is_struck and not words[at - 1].is_struck { text.add("[struck: ") }
    text.add(word.text)
    if word.is_struck and not words[at + 1].is_struck { text.add("]") }
  }

  text
}
