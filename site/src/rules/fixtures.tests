import json
import time
import ./clips { Quote, Recording }
import ./project { Project }
import ./pull_list
import ./reading
import ./rundown
import ./transcript { Span }

// Each word takes a second, apart from the silence that ends at 5:00.
pub const harbor = """
  [0:00] Tom: When did you start?
  Ann: I started young. It was cold. [0:10] I loved it anyway.
  Tom: And now? [0:16]
  [5:00] Ann: Now I am tired. I will stop soon. [5:08]
  """

pub const kitchen = "[1:00] Ann: The tea is ready. Sit down. [1:06]"

pub const boat = "[0:10] Ann: We lost, um, the boat, you know, that night. [0:19]"
pub const tightened = `We lost, {um,} the boat, {you know,} that night.`

pub const dark_night = "[0:00] Ann: We lost the boat. It was dark. [0:07]"

pub const winter = "[0:00] Ann: I took it. [0:03] It was a long winter. [0:40] I’m sorry. [0:42] Then we left the island. [0:47]"

pub const talked_across =
  "[0:00] Ann: I would never,\nTom: Sorry, go on.\nAnn: take the money. [0:06]"

pub const stamps_after_names = """
  Ann: 09:50 We lost the boat.
  Tom: 09:58 And then?
  Ann: 10:15 We swam home.
  Tom: 25:00 Was it far?
  """

pub const two_names = """
  [0:10] Ann Lee: We lost the boat.
  [0:20] Tom: And then?
  [0:30] Lee: We swam home. [0:32]
  """

pub const recorded_call = """
  WEBVTT

  00:00:03.000 --> 00:00:06.000
  Ann Lee: We lost the boat.

  00:00:06.000 --> 00:00:08.000
  tom baker: I sank it.

  00:00:08.000 --> 00:00:11.000
  Jo Park (she/her): I saw him.
  """

// One story, as the page saved it while each edition was its latest. Never write these again.
pub const second_edition_file: Str = embed "golden/second-edition.json"
pub const third_edition_file: Str = embed "golden/third-edition.json"
pub const fourth_edition_file: Str = embed "golden/fourth-edition.json"

// The same story once speakers could be renamed, with two of them given one name.
pub const renamed_file: Str = embed "golden/renamed.json"

// And once words could be struck, with one more quote that has two strikes.
pub const struck_file: Str = embed "golden/struck.json"

// And once clips could be accepted, with two more clips, and every kind of finding accepted.
pub const accepted_file: Str = embed "golden/accepted.json"

// And once each cut had its own notice.
pub const each_cut_file: Str = embed "golden/each-cut.json"

// And under the fifth edition.
pub const fifth_edition_file: Str = embed "golden/fifth-edition.json"

// A story of subtitles that the fourth edition misread, as its page saved it with all accepted.
pub const misread_cues_file: Str = embed "golden/misread-cues.json"

// `winter_story`, as the page saved it before clips could be accepted.
pub const winter_file: Str = embed "golden/before-accepting.json"

pub const saved_clips: List<Text> = [
  "It rained, a lot.", "4:30 was early.", "Home at last.", "And then?", "Far out.", "I sank it.",
  "she said: no.", "we sail.", "Why", "ahead.", "first sailing.",
]

pub fn recording_of(name: Str, source: Str, date: Str = "") -> Recording {
  transcript = reading.read(source) catch _ { panic("the stamps are out of order") }
  Recording { name, date: time.Date.parse(date), source, transcript }
}

// The harbor is recording 1, and the kitchen, a day later, is 2.
pub fn two_recordings() -> Project {
  var made = Project()
  made.add_recording(1, recording_of("harbor.wav", harbor, date: "2026-05-01"))
  made.add_recording(2, recording_of("kitchen.wav", kitchen, date: "2026-05-02"))
  made
}

// Words between braces are struck, as in "We lost, {um,} the boat".
pub fn quote_of(made: Project, marked: Str) -> Quote {
  whole = whole_quote_of(made, marked.replace(`{`, "").replace(`}`, ""))
  var struck = Set<Size>(), is_in_strike = false
  for at, word in marked.words().list() {
    if word.starts_with(`{`) { is_in_strike = true }
    if is_in_strike { struck.add(whole.span.start + at) }
    if word.ends_with(`}`) { is_in_strike = false }
  }

  whole.with_words(whole.span, struck) else panic("every word is struck")
}

// Each quote, in the form that `quote_of` reads.
pub fn marked_quotes(made: Project) -> List<Text> {
  made.quotes.values().map(quote => {
    words = made.recordings[quote.recording].transcript.words[..]
    marked = quote.span.positions().map(at => {
      opening = if quote.strikes.any(strike => strike.start == at) { `{` } else { "" }
      closing = if quote.strikes.any(strike => strike.end == at + 1) { `}` } else { "" }
      "{opening}{words[at].text}{closing}"
    })

    marked.join(" ")
  })
}

fn whole_quote_of(made: Project, phrase: Str) -> Quote {
  size = phrase.words().list().size
  for id, recording in made.recordings {
    words = recording.transcript.words
    for end in size..=words.size {
      if words[end - size..end].map(word => word.text).join(" ") == phrase {
        return Quote { recording: id, span: Span { start: end - size, end } }
      }
    }
  }

  panic("nobody says that")
}

pub fn story_of(lines: [Str]) -> Project { with_story(two_recordings(), lines) }

pub fn tightened_story() -> Project {
  var made = Project()
  made.add_recording(1, recording_of("ann.wav", boat))
  with_story(made, [tightened])
}

// Its one clip starts midsentence, and is shortened.
pub fn hesitant_story() -> Project {
  story_from(["[0:10] Ann: Well, we lost, um, the boat. [0:16]"], [`we lost, {um,} the boat.`])
}

// Its second clip is a distant remark, and its third ends midsentence.
pub fn winter_story() -> Project {
  story_from([winter], ["I took it.", "I’m sorry.", "Then we left"])
}

// Clips are counted from 1.
pub fn with_accepted(take made: Project, numbers: [Int]) -> Project {
  for number in numbers { made.accept(made.story[number - 1].id) }
  made
}

pub fn story_from(sources: [Str], lines: [Str]) -> Project {
  var made = Project()
  for index, source in sources {
    made.add_recording(index + 1, recording_of("tape {index + 1}", source))
  }

  with_story(made, lines)
}

// A line that starts with ">" is narration, and any other is a clip of those words.
fn with_story(take made: Project, lines: [Str]) -> Project {
  for line in lines {
    if line.strip_prefix(">") is some(text) {
      made.append(:narration(text))
    } else {
      id = made.highlight(quote_of(made, line))
      made.append(:clip(id))
    }
  }

  made
}

// Each stamp's position and seconds.
pub fn stamps_in(source: Str) -> List<(Int, Int)> {
  reading.read(source).stamps.all.map(stamp => (stamp.position, stamp.seconds))
}

// Each part's words, or a sound's description.
pub fn heard(made: Project) -> List<Text> {
  made.parts().map(part => match part {
    :clip(clip) => clip.text()
    :narration(text) => text
    :sound(sound) => sound.description
  })
}

// The clip's length, and its times as the pull list gives them.
pub fn timing(source: Str, marked: Str) -> Text {
  [pull] = pull_list.of(rundown.of(story_from([source], [marked])))[0].pulls else panic("it's one")
  clip = pull.clip
  "{clip.length().text()}, {clip.start.text()} to {clip.end.text()}, {pull.bounds_text()}"
}

// A notice as the story shows it. `number` is its clip's.
pub data Seen { number: Int, title: Text, detail: Text, is_warning: Bool, is_accepted: Bool }

// The notices on each part of the story.
pub fn notices_of(made: Project) -> List<List<Seen>> {
  rundown.of(made).map(row => row.notices.map(notice => Seen {
    number: row.number,
    title: notice.title,
    detail: notice.detail,
    is_warning: notice.is_warning(),
    is_accepted: row.is_accepted(notice),
  }))
}

pub fn all_notices(made: Project) -> List<Seen> { notices_of(made).flat_map(seen => seen) }

pub fn Seen.text(self) -> Text { "{@title}. {@detail}" }

// Its clip's number, and the mark that the script gives it.
pub fn Seen.mark(self) -> Text { "{@number} {if @is_accepted { "OK" } else { "!" }}" }

// A file as version 1 wrote it, with a clip for each recording's number, start and end.
pub fn first_version_file(sources: [Str], spans: [(Int, Int, Int)]) -> Text {
  var recordings = List<Text>(), quotes = List<Text>(), story = List<Text>()
  for index, source in sources {
    recordings.push(
      json.fill(`{"id":?,"name":?,"source":?}`, index + 1, "tape {index + 1}", source)
    )
  }

  for index, (recording, start, end) in spans {
    id = sources.size + 1 + 2 * index
    quotes.push(
      json.fill(
        `[?,{"recording":?,"span":{"start":?,"end":?},"labels":[],"note":""}]`,
        id,
        recording,
        start,
        end,
      )
    )
    story.push(json.fill(`{"id":?,"content":{"clip":?}}`, id + 1, id))
  }

  `{"title":"","recordings":[`
    + recordings.join(",")
    + `],"quotes":[`
    + quotes.join(",")
    + `],"story":[`
    + story.join(",")
    + `]}`
}
