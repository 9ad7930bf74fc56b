// The clips to cut from each recording, in the order that they come on it.
import csv
import unicode
import ./clips { Clip, Strike }
import ./clock { Time }
import ./parts
import ./rundown { Row }
import ./script
import ./transcript

// Words that the story plays twice only need pulling once, so a pull may have several numbers.
pub data Pull { numbers: List<Int>, clip: Clip }

pub data Reel { key recording: Int, name: Text, pulls: List<Pull> = [] }

pub fn of(rows: [Row]) -> List<Reel> {
  // Every clip of the story is listed under its recording, and nothing else is.
  claim every row in rows {
    if row.part is :clip(clip) {
      any reel in result {
        reel.recording == clip.quote.recording and lists(reel.pulls, row)
      }
    }
  }

  claim every reel in result { are_pulls_from(reel.pulls, rows, reel.recording) }
  claim every reel in result { is_name_of(reel.name, reel.recording, rows) }

  var names = Map<Int, Text>()
  for at, row in rows {
    invariant every done in rows[..at] {
      if done.part is :clip(clip) { names.has(clip.quote.recording) }
    }

    invariant every id, name in names { is_name_of(name, id, rows) }

    if row.part is :clip(clip) { names[clip.quote.recording] = clip.recording_name }
  }

  names.keys()
    .sorted()
    .map(id => Reel { recording: id, name: names[id], pulls: pulls_of(rows, id) })
}

spec fn is_name_of(name: Str, recording: Int, rows: [Row]) -> Bool {
  any row in rows {
    row.part is :clip(clip) and clip.quote.recording == recording and clip.recording_name == name
  }
}

spec fn lists(pulls: [Pull], row: Row) -> Bool {
  any pull in pulls {
    row.part == :clip(pull.clip) and pull.numbers.has(row.number)
  }
}

// Each one is this recording's, and is just what the story plays at each of its numbers.
spec fn are_pulls_from(pulls: [Pull], rows: [Row], recording: Int) -> Bool {
  every pull in pulls {
    pull.clip.quote.recording == recording
      and pull.numbers.size > 0
      and every number in pull.numbers {
        any row in rows { row.number == number and row.part == :clip(pull.clip) }
      }
  }
}

fn pulls_of(rows: [Row], recording: Int) -> List<Pull> {
  claim every row in rows {
    if row.part is :clip(clip) and clip.quote.recording == recording { lists(result, row) }
  }

  claim are_pulls_from(result, rows, recording)
  claim every at in 1..result.size {
    result[at - 1].clip.quote.span.start <= result[at].clip.quote.span.start
  }

  var pulls = List<Pull>()
  for row in rows {
    :clip(clip) = row.part else continue
    if clip.quote.recording != recording { continue }
    if edit pulls.first_where(pull => pull.clip == clip) is some(pull) {
      pull.numbers.push(row.number)
    } else {
      pulls.push(Pull { numbers: [row.number], clip })
    }
  }

  pulls.sort_by(pull => pull.clip.quote.span.start)
  pulls
}

pub fn Reel.summary(self) -> Text {
  length: Time = parts.total(@pulls.map(pull => pull.clip.length()))
  "{@pulls.size.with_noun("clip", "clips")}, {length.text()}"
}

pub fn Pull.numbers_text(self) -> Text { @numbers.map(number => "{number}").join(" and ") }

// The stretch of tape that the stamps say must hold the clip.
pub fn Pull.bounds_text(self) -> Text {
  from = @clip.stamp_before.map(seconds => clock.write(seconds)) else "the start"
  to = @clip.stamp_after.map(seconds => clock.write(seconds)) else "the end"
  "between {from} and {to}"
}

pub fn as_text(title: Str, reels: [Reel]) -> Text {
  claim result.ends_with(reels.map(section).join(""))

  "{unicode.upper(title)}\nClips to pull. {script.estimate_note}\n" + reels.map(section).join("")
}

fn section(reel: Reel) -> Text {
  claim result.starts_with("\n== {reel.name} ")
  claim result.ends_with(reel.pulls.map(entry).join(""))

  "\n== {reel.name} ({reel.summary()}) ==\n" + reel.pulls.map(entry).join("")
}

fn entry(pull: Pull) -> Text {
  claim result.starts_with(
    "\nClip {pull.numbers_text()}: {pull.clip.start.text()} to {pull.clip.end.text()},"
  )
  claim result.ends_with(
    "\n{script.spoken(pull.clip)}\n{pull.clip.strikes.map(strike_line).join("")}"
  )

  clip = pull.clip
  times = "{clip.start.text()} to {clip.end.text()}, {pull.bounds_text()}"
  strikes = clip.strikes.map(strike_line).join("")
  "\nClip {pull.numbers_text()}: {times}\n{script.spoken(clip)}\n{strikes}"
}

fn strike_line(strike: Strike) -> Text {
  claim result.ends_with(" {strike_text(strike)}\n")

  "  Strike {strike_text(strike)}\n"
}

pub fn strike_text(strike: Strike, with_hours: Bool = false) -> Text {
  spec times = "{strike.period.start.text(with_hours)} to {strike.period.end.text(with_hours)}"
  claim result == "{times} {strike.words.map(word => word.text).join(" ")}"

  (from, to) = (strike.period.start.text(with_hours), strike.period.end.text(with_hours))
  "{from} to {to} {transcript.text_of(strike.words)}"
}

const columns: List<Text> = [
  "Recording", "Clip", "In", "Out", "Length", "Stamps", "Speaker", "Words", "Labels", "Note",
  "Strikes",
]

// Excel needs the byte-order mark to read accents.
pub fn as_csv(reels: [Reel]) -> Text {
  var writer = csv.Writer.for_people(',')
  writer.write_row(columns)
  for reel in reels {
    for pull in reel.pulls { writer.write_row(cells_of(pull)) }
  }

  "\u{feff}{writer.take_text()}"
}

fn cells_of(pull: Pull) -> List<Text> {
  claim result.size == columns.size
  claim every at, column in columns {
    match column {
      "Recording" => result[at] == pull.clip.recording_name
      "In" => result[at] == pull.clip.start.text(with_hours: true)
      "Out" => result[at] == pull.clip.end.text(with_hours: true)
      "Length" => result[at] == pull.clip.length().text(with_hours: true)
      "Words" => result[at] == pull.clip.marked_words().map(word => word.text).join(" ")
      "Strikes" => result[at]
        == pull.clip.strikes.map(strike => strike_text(strike, with_hours: true)).join(" | ")
      else => true
    }
  }

  clip = pull.clip
  [
    clip.recording_name,
    pull.numbers_text(),
    clip.start.text(with_hours: true),
    clip.end.text(with_hours: true),
    clip.length().text(with_hours: true),
    pull.bounds_text(),
    clip.speakers().join(", "),
    clip.text(),
    clip.quote.labels.join(", "),
    clip.quote.note,
    clip.strikes.map(strike => strike_text(strike, with_hours: true)).join(" | "),
  ]
}
