import time
import ./clips { Quote, Recording }
import ./project { Project }
import ./reading
import ./transcript { Span }

// Each word takes a second, apart from the silence that ends at 5:00.
pub const harbor = """
  [0:00] Tom: When did you start?
  Ann: I started young. It was cold. [0:10] I loved it anyway.
  Tom: And now? [0:16]
  [5:00] Ann: Now I am tired. I will stop soon. [5:08]
  """

pub const kitchen = "[1:00] Ann: The tea is ready. Sit down. [1:06]"

pub fn recording_of(name: Str, source: Str, date: Str = "") -> Recording {
  transcript = reading.read(source) catch _ { panic("the stamps are out of order") }
  Recording { name, date: time.Date.parse(date), source, transcript }
}

// The harbor is recording 1, and the kitchen, a day later, is 2.
pub fn two_recordings() -> Project {
  var made = Project()
  made.add_recording(1, recording_of("harbor.wav", harbor, date: "2026-05-01"))
  made.add_recording(2, recording_of("kitchen.wav", kitchen, date: "2026-05-02"))
  made
}

pub fn quote_of(made: Project, phrase: Str) -> Quote {
  size = phrase.words().list().size
  for id, recording in made.recordings {
    words = recording.transcript.words
    for end in size..=words.size {
      if words[end - size..end].map(word => word.text).join(" ") == phrase {
        return Quote { recording: id, span: Span { start: end - size, end } }
      }
    }
  }

  panic("nobody says that")
}

// A line that starts with ">" is narration, and any other is a clip of those words.
pub fn story_of(lines: [Str]) -> Project {
  var made = two_recordings()
  for line in lines {
    if line.strip_prefix(">") is some(text) {
      made.append(:narration(text))
    } else {
      id = made.highlight(quote_of(made, line))
      made.append(:clip(id))
    }
  }

  made
}
