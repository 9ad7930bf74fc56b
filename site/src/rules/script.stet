// The story as a script in plain text.
import unicode
import ./clips { Clip }
import ./rundown { Row }
import ./transcript

pub const estimate_note = "Times with a ~ are estimates."

// The warnings go with it, so that an editor sees what the producer saw.
pub fn as_text(title: Str, rows: [Row]) -> Text {
  claim result.contains("Running time {rundown.running_time(rows).text()}.")
  claim result.ends_with(rows.map(entry).join(""))

  heading =
    "{unicode.upper(title)}\nRunning time {rundown.running_time(rows).text()}. {estimate_note}\n"
  heading + rows.map(entry).join("")
}

fn entry(row: Row) -> Text {
  claim every line in lines_of(row) { result.contains("\n{line}\n") }

  "\n{lines_of(row).join("\n")}\n"
}

fn lines_of(row: Row) -> List<Text> {
  claim result.size == 2 + row.notices.size
  claim result[0].starts_with("{row.number}. [{row.starts_at.text()}]")
  claim result[0].contains("({row.length.text()})")
  claim if row.part is :clip(clip) {
    result[0].ends_with(" {clip.recording_name}, {clip.start.text()} to {clip.end.text()}")
      and result[1] == spoken(clip)
  }

  claim every index, notice in row.notices {
    result[2 + index].ends_with("{notice.title}. {notice.detail}")
      and result[2 + index].starts_with(
        if row.accepted.has(notice.flag) { "  OK " } else { "  ! " }
      )
  }

  cue = "{row.number}. [{row.starts_at.text()}]"
  length = "({row.length.text()})"
  lines: List<Text> = match row.part {
    :clip(clip) => [
      "{cue} TAPE {length} {clip.recording_name}, {clip.start.text()} to {clip.end.text()}",
      spoken(clip),
    ]
    :narration(text) => ["{cue} NARRATION {length}", or_to_come(text)]
    :sound(sound) => ["{cue} SOUND {length}", or_to_come(sound.description)]
  }

  lines + row.notices.map(notice => {
    mark = if row.is_accepted(notice) { "OK" } else { "!" }
    "  {mark} {notice.title}. {notice.detail}"
  })
}

pub fn spoken(clip: Clip) -> Text {
  spec note = if clip.quote.note.is_empty() { "" } else { "\n  Note: {clip.quote.note}" }
  claim result == transcript.dialogue(clip.marked_words()) + note

  words =
    transcript.turns(clip.marked_words()).map(turn => "{turn.speaker}: {turn.text}").join("\n")
  if clip.quote.note.is_empty() { words } else { "{words}\n  Note: {clip.quote.note}" }
}

pub fn or_to_come(text: Str) -> Text {
  if text.is_blank() { "(To come.)" } else { text.trim() }
}
