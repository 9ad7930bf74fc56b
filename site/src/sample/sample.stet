// An invented story for a first visit. Its edit has some deliberate faults, to show the warnings.
import time
import ../rules/clips { Quote, Recording }
import ../rules/parts { Sound }
import ../rules/project { Project }
import ../rules/reading
import ../rules/transcript { Span, Word }

const tower_text: Str = embed "tower.txt"
const council_text: Str = embed "council.txt"
const bakery_text: Str = embed "bakery.txt"

pub const title = "Ninety-Four Steps"

const tower = 1
const council = 2
const bakery = 3

pub fn story() -> Project {
  var made = Project()
  made.title = title
  made.target = 90
  made.add_recording(tower, recording("odile-tower.wav", "2026-10-05", tower_text))
  made.add_recording(council, recording("dennis-council.wav", "2026-10-06", council_text))
  made.add_recording(bakery, recording("pia-bakery.wav", "2026-10-07", bakery_text))

  add_clip(edit made, tower, "First I listen.", "see it.", ["opening"])
  made.append(
    :narration(
      "Twice a week for fifty-one years, Odile Marsh has climbed the tower in Harrowby to wind the town clock by hand. This spring, the council decided to buy a motor."
    )
  )
  add_clip(edit made, tower, "Fifty-one years, and", "furious.", ["the motor"])
  add_clip(edit made, tower, "I won't", "allow it.", ["family"])
  made.append(:narration("The man behind the motor is Dennis Okafor."))
  add_clip(edit made, council, "We'd keep", "on forever", ["the motor"])
  add_clip(edit made, council, "I am the most", "my desk.", ["funny"])
  made.append(:sound(Sound { description: "The clock strikes five. Bakery ovens.", seconds: 8 }))
  add_clip(edit made, bakery, "I don't own", "complained.", ["the town", "funny"])
  add_clip(edit made, tower, "She runs fast", "second a day.", ["craft"])
  add_clip(edit made, tower, "A motor can", "about one.", ["ending"])

  _ = add_quote(edit made, tower, "Once, the week", "the tower.", ["family", "the town"])
  _ = add_quote(edit made, tower, "But then I", "not wrong.", ["the motor"])
  _ = add_quote(edit made, council, "It'll be right", "hate it.", ["ending"])
  _ = add_quote(edit made, bakery, "She buys", "a penny.", ["funny"])
  made
}

fn recording(name: Str, date: Str, source: Str) -> Recording {
  tape = reading.read(source) catch _ { panic("the sample's stamps are in order") }
  Recording { name, date: time.Date.parse(date), source, transcript: tape }
}

fn add_clip(edit made: Project, recording_id: Int, first: Str, last: Str, labels: List<Text>) {
  id = add_quote(edit made, recording_id, first, last, labels)
  made.append(:clip(id))
}

fn add_quote(
  edit made: Project,
  recording_id: Int,
  first: Str,
  last: Str,
  labels: List<Text>,
) -> Int {
  words = made.recordings[recording_id].transcript.words[..]
  span = Span { start: find(words, first).start, end: find(words, last).end }
  made.highlight(Quote { recording: recording_id, span, labels })
}

fn find(words: [Word], phrase: Str) -> Span {
  size = phrase.words().list().size
  for end in size..=words.size {
    if transcript.text_of(words[end - size..end]) == phrase {
      return Span { start: end - size, end }
    }
  }

  panic("the sample only quotes its own transcripts")
}
