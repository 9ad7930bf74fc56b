// The clips to cut from each recording, in the order that they come on it.
import csv
import unicode
import ./clips { Clip }
import ./clock { Time }
import ./parts
import ./rundown { Row }
import ./script

// Words that the story plays twice only need pulling once, so a pull may have several numbers.
pub data Pull { numbers: List<Int>, clip: Clip }

pub data Reel { key recording: Int, name: Text, pulls: List<Pull> = [] }

pub fn of(rows: [Row]) -> List<Reel> {
  var reels = Map<Int, Reel>()
  for row in rows {
    :clip(clip) = row.part else continue
    id = clip.quote.recording
    edit reel = reels.get_or_insert(id, Reel { recording: id, name: clip.recording_name })
    if edit reel.pulls.first_where(pull => pull.clip.quote == clip.quote) is some(pull) {
      pull.numbers.push(row.number)
    } else {
      reel.pulls.push(Pull { numbers: [row.number], clip })
    }
  }

  for _, edit reel in reels { reel.pulls.sort_by(pull => pull.clip.quote.span.start) }
  reels.values().sorted_by(reel => reel.recording)
}

pub fn Reel.summary(self) -> Text {
  length: Time = parts.total(@pulls.map(pull => pull.clip.length()))
  "{@pulls.size.with_noun("clip", "clips")}, {length.text()}"
}

pub fn Pull.numbers_text(self) -> Text { @numbers.map(number => "{number}").join(" and ") }

// The stretch of tape that the stamps say must hold the clip.
pub fn Pull.bounds_text(self) -> Text {
  from = @clip.stamp_before.map(seconds => clock.write(seconds)) else "the start"
  to = @clip.stamp_after.map(seconds => clock.write(seconds)) else "the end"
  "between {from} and {to}"
}

pub fn as_text(title: Str, reels: [Reel]) -> Text {
  var text = "{unicode.upper(title)}\nClips to pull. {script.estimate_note}\n"
  for reel in reels {
    text.add("\n== {reel.name} ({reel.summary()}) ==\n")
    for pull in reel.pulls {
      clip = pull.clip
      text.add(
        "\nClip {pull.numbers_text()}: {clip.start.text()} to {clip.end.text()}, {pull.bounds_text()}\n"
      )
      text.add("{script.spoken(clip)}\n")
    }
  }

  text
}

// Excel needs the byte-order mark to read accents.
pub fn as_csv(reels: [Reel]) -> Text {
  var writer = csv.Writer.for_people(',')
  writer.write_row([
    "Recording", "Clip", "In", "Out", "Length", "Stamps", "Speaker", "Words", "Labels", "Note",
  ])
  for reel in reels {
    for pull in reel.pulls { writer.write_row(cells_of(pull)) }
  }

  "\u{feff}{writer.take_text()}"
}

fn cells_of(pull: Pull) -> List<Text> {
  clip = pull.clip
  [
    clip.recording_name,
    pull.numbers_text(),
    clip.start.text(with_hours: true),
    clip.end.text(with_hours: true),
    clip.length().text(with_hours: true),
    pull.bounds_text(),
    clip.speakers().join(", "),
    clip.text(),
    clip.quote.labels.join(", "),
    clip.quote.note,
  ]
}
