// The story as it's shown and exported, with each part's number, times and notices.
import ./clock { Seconds, Time }
import ./findings
import ./flags { Flag }
import ./mending { Mend }
import ./notices { Notice }
import ./parts { Part }
import ./project { Item, Project }

pub data Row {
  item: Item,
  number: Int,
  part: Part,
  starts_at: Time,
  length: Time,
  notices: List<Notice>,
  // The flags of those notices that she has accepted.
  accepted: Set<Flag>,
  // The words that are left out between this clip and the one that it's joined to.
  skipped: Text?,
  // The cuts that one press can mend, by their flags.
  mends: Map<Flag, Mend>,
}

pub fn of(project: Project) -> List<Row> {
  claim are_rows_of(result, project)
  claim every index, row in result {
    are_accepted_flags(row.accepted, project, project.parts(), index)
  }

  all = project.parts()
  lengths = all.map(part => part.length())
  List.filled_by(all.size, index => {
    found = notices.of_part(all, index)
    Row {
      item: project.story[index],
      number: index + 1,
      part: all[index],
      starts_at: parts.total(lengths[..index]),
      length: lengths[index],
      mends: mends_for(found, project, all, index),
      notices: found,
      accepted: accepted_flags(project, all, index),
      skipped: skipped_words(project, all, index),
    }
  })
}

// Each part has a row, with all of its flags. It starts when the rows above it have played.
pub spec fn are_rows_of(rows: [Row], project: Project) -> Bool {
  rows.size == project.story.size and every index, row in rows {
    row.item == project.story[index]
      and row.number == index + 1
      and row.part == project.parts()[index]
      and row.length == row.part.length()
      and row.notices == notices.of_part(project.parts(), index)
      and is_total_of(row.starts_at, rows[..index])
  }
}

// One estimate makes the whole total an estimate.
pub spec fn is_total_of(time: Time, rows: [Row]) -> Bool {
  time.seconds == rows.sum(row => row.length.seconds)
    and time.is_estimate == any row in rows { row.length.is_estimate }
}

pub fn running_time(rows: [Row]) -> Time {
  claim is_total_of(result, rows)

  parts.total(rows.map(row => row.length))
}

pub fn Row.name(self) -> Text {
  match @part {
    :clip(_) => "Clip {@number}"
    :narration(_) => "Narration {@number}"
    :sound(_) => "Sound {@number}"
  }
}

pub fn Row.is_accepted(self, notice: Notice) -> Bool { @accepted.has(notice.flag) }

pub fn Row.unaccepted(self) -> List<Notice> { @notices.filter(notice => not @is_accepted(notice)) }

// The warnings that she still has to check.
pub fn Row.warning_count(self) -> Int {
  claim result == @notices.count(notice => notice.is_warning() and not @accepted.has(notice.flag))

  @notices.count(notice => notice.is_warning() and not @is_accepted(notice))
}

pub fn against_target(running: Time, target: Seconds) -> Text {
  claim result.starts_with("~") == running.is_estimate

  difference = Time { ..running, seconds: (running.seconds - target).abs() }.text()
  if running.seconds > target { "{difference} over" } else { "{difference} to spare" }
}

spec fn are_accepted_flags(
  accepted: Set<Flag>,
  project: Project,
  all: [Part],
  index: Size,
) -> Bool {
  story = project.story
  if story[index].accepted.is_empty() { return accepted.is_empty() }
  every flag in flags.of_part(all, index) {
    accepted.has(flag) == story[index].accepted.has(findings.of(flag, project, all, index))
  }
}

fn accepted_flags(project: Project, all: [Part], index: Size) -> Set<Flag> {
  claim are_accepted_flags(result, project, all, index)

  accepted = project.story[index].accepted
  if accepted.is_empty() { return Set() }
  var found = Set<Flag>()
  for flag in flags.of_part(all, index) {
    if accepted.has(findings.of(flag, project, all, index)) { found.add(flag) }
  }

  found
}

fn mends_for(found: [Notice], project: Project, all: [Part], index: Size) -> Map<Flag, Mend> {
  var mends = Map<Flag, Mend>()
  for notice in found {
    if mending.of(notice.flag, project, all, index) is some(mend) { mends[notice.flag] = mend }
  }

  mends
}

fn skipped_words(project: Project, all: [Part], index: Size) -> Text? {
  :clip(first) = all[try flags.last_heard(all[..index])] else return none
  :clip(second) = all[index] else return none
  (start, end) = (first.quote.span.end, second.quote.span.start)
  if first.quote.recording != second.quote.recording or start >= end { return none }
  notices.excerpt(
    project.recordings[first.quote.recording].transcript.words[start..end],
    each_end: 60,
  )
}
