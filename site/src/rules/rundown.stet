// The story as it's shown and exported, with each part's number, times and notices.
import ./clock { Seconds, Time }
import ./flags
import ./notices { Notice }
import ./parts { Part }
import ./project { Item, Project }

pub data Row {
  item: Item,
  number: Int,
  part: Part,
  starts_at: Time,
  length: Time,
  notices: List<Notice>,
  // The words that are left out between this clip and the one that it's joined to.
  skipped: Text?,
}

pub fn of(project: Project) -> List<Row> {
  all = project.parts()
  lengths = all.map(part => part.length())
  List.filled_by(all.size, index => Row {
    item: project.story[index],
    number: index + 1,
    part: all[index],
    starts_at: parts.total(lengths[..index]),
    length: lengths[index],
    notices: notices.of_part(all, index),
    skipped: skipped_words(project, all, index),
  })
}

pub fn running_time(rows: [Row]) -> Time { parts.total(rows.map(row => row.length)) }

pub fn Row.name(self) -> Text {
  match @part {
    :clip(_) => "Clip {@number}"
    :narration(_) => "Narration {@number}"
    :sound(_) => "Sound {@number}"
  }
}

pub fn Row.warning_count(self) -> Int { @notices.count(notice => notice.is_warning()) }

pub fn against_target(running: Time, target: Seconds) -> Text {
  difference = Time { ..running, seconds: (running.seconds - target).abs() }.text()
  if running.seconds > target { "{difference} over" } else { "{difference} to spare" }
}

fn skipped_words(project: Project, all: [Part], index: Size) -> Text? {
  :clip(first) = all[try flags.last_heard(all[..index])] else return none
  :clip(second) = all[index] else return none
  (start, end) = (first.quote.span.end, second.quote.span.start)
  if first.quote.recording != second.quote.recording or start >= end { return none }
  notices.excerpt(
    project.recordings[first.quote.recording].transcript.words[start..end],
    each_end: 60,
  )
}
