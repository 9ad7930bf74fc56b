// The story as a script in plain text.
import unicode
import ./clips { Clip }
import ./rundown { Row }
import ./transcript

pub const estimate_note = "Times with a ~ are estimates."

// The warnings go with it, so that an editor sees what the producer saw.
pub fn as_text(title: Str, rows: [Row]) -> Text {
  heading =
    "{unicode.upper(title)}\nRunning time {rundown.running_time(rows).text()}. {estimate_note}\n"
  heading + rows.map(row => "\n{lines_of(row).join("\n")}\n").join("")
}

fn lines_of(row: Row) -> List<Text> {
  cue = "{row.number}. [{row.starts_at.text()}]"
  length = "({row.length.text()})"
  lines: List<Text> = match row.part {
    :clip(clip) => [
      "{cue} TAPE {length} {clip.recording_name}, {clip.start.text()} to {clip.end.text()}",
      spoken(clip),
    ]
    :narration(text) => ["{cue} NARRATION {length}", or_to_come(text)]
    :sound(sound) => ["{cue} SOUND {length}", or_to_come(sound.description)]
  }

  lines + row.notices.map(notice => "  ! {notice.title}. {notice.detail}")
}

pub fn spoken(clip: Clip) -> Text {
  var lines = transcript.turns(clip.words).map(turn => "{turn.speaker}: {turn.text}")
  if not clip.quote.note.is_empty() { lines.push("  Note: {clip.quote.note}") }
  lines.join("\n")
}

pub fn or_to_come(text: Str) -> Text {
  if text.is_blank() { "(To come.)" } else { text.trim() }
}
