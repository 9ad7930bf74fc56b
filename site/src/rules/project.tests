import ./fixtures {
  boat, harbor, heard, marked_quotes, quote_of, recording_of, story_from, story_of, tightened,
  two_recordings,
}
import ./transcript { Span }

test "a clip has its words, its times and the stamps around it" {
  [:clip(clip)] = story_of(["was cold."]).parts() else panic("there's one clip")
  expect (clip.text(), clip.speakers()) == ("was cold.", ["ANN"])
  expect (clip.start.text(), clip.end.text(), clip.length().text()) == ("~0:08", "0:10", "~0:02")
  expect clip.stamp_before == 0 and clip.stamp_after == 10
  expect clip.comes_in_midsentence(0) and clip.words[1].ends_sentence
}

test "the running time adds up tape, narration and sound" {
  var made = story_of(["The tea is ready. Sit down."])
  made.append(:sound(Sound { seconds: 60 }))
  expect parts.total(made.parts().map(part => part.length())).text() == "1:06"
  made.append(:narration("one two three four five"))
  expect parts.total(made.parts().map(part => part.length())).text() == "~1:08"
}

test "words that are highlighted twice are one quote" {
  var made = two_recordings()
  quote = quote_of(made, "Sit down.")
  first = made.highlight(Quote { ..quote, labels: ["home"] })
  expect made.highlight(Quote { ..quote, labels: ["end", "home"] }) == first
  expect made.quotes.values().map(kept => kept.labels) == [["home", "end"]]
}

test "removing a recording or a quote takes just its own clips" {
  var made = story_of(["It was cold.", ">Later.", "Sit down.", "And now?", "It was cold."])
  made.remove_recording(2)
  expect heard(made) == ["It was cold.", "Later.", "And now?", "It was cold."]
  made.remove_quote(made.quotes.keys()[0])
  expect heard(made) == ["Later.", "And now?"]
}

test "an item moves in either direction" {
  var made = story_of([">a", ">b", ">c"])
  made.move_item(made.story[0].id, 1)
  expect heard(made) == ["b", "a", "c"]
  made.move_item(made.story[2].id, 0)
  expect heard(made) == ["c", "b", "a"]
}

fn heard_after(part: Str, correction: Str) -> List<Text> {
  var made = story_of(["It was cold.", "Sit down.", "I will stop soon."])
  made.revise_recording(1, recording_of("harbor.wav", harbor.replace(part, correction)))
  heard(made)
}

test "quotes keep their words when the transcript is corrected around them" {
  (part, correction) = each(
    ("young.", "very young, at ten."),
    ("When did you start?", "When?"),
    ("cold.", "cold. Brr."),
    ("Ann:", "Anne:"),
    ("young.", "young. It was dark."),
    ("was", "[0:09] was"),
  )
  expect heard_after(part, correction) == ["It was cold.", "Sit down.", "I will stop soon."]
}

test "a correction inside a quote reaches its clip, even at its edge" {
  expect heard_after("cold.", "coal.")[0] == "It was coal."
  expect heard_after("It was", "'Twas")[0] == "'Twas cold."
  expect heard_after("was", "was so")[0] == "It was so cold."
  expect heard_after("It was cold.", "") == ["Sit down.", "I will stop soon."]
}

// Whether the form lists the quote, and what's left of it.
fn corrected(marked: Str, before: Str, after: Str) -> (Bool, Text) {
  var made = story_from([before], [marked])
  recording = recording_of("tape", after)
  is_listed = not made.changed_quotes(1, recording.transcript).is_empty()
  made.revise_recording(1, recording)
  expect made.story.size == made.quotes.size
  (is_listed, marked_quotes(made).join(""))
}

fn boat_with(part: Str, correction: Str) -> (Bool, Text) {
  corrected(tightened, boat, boat.replace(part, correction))
}

test "strikes stay on their words, and the form lists a quote if any of its words change" {
  expect boat_with("We", "Listen. We") == (false, tightened)
  expect boat_with("um, ", "") == (true, `We lost, the boat, {you know,} that night.`)
  expect boat_with("you", "you all")
    == (true, `We lost, {um,} the boat, {you all know,} that night.`)
  expect boat_with("um,", "uh,") == (true, `We lost, uh, the boat, {you know,} that night.`)
  expect boat_with("you", "ya") == (true, `We lost, {um,} the boat, ya {know,} that night.`)
  expect boat_with("the boat, ", "") == (true, `We lost, {um, you know,} that night.`)
}

test "struck words that a correction leaves at an edge go, as does a quote with no others" {
  expect boat_with("We lost, ", "") == (true, `the boat, {you know,} that night.`)
  expect corrected(tightened, boat, "Ann: um, you know,") == (true, "")
}

test "words that are added beside a strike are kept, though they begin as it does" {
  expect boat_with("you", "you see, you")
    == (true, `We lost, {um,} the boat, you see, {you know,} that night.`)
}

test "deleting a struck stutter leaves the word that was kept" {
  marked = each(`So {I} I was sad.`, `So I {I} was sad.`)
  expect corrected(marked, "So I I was sad.", "So I was sad.") == (true, "So I was sad.")
  expect corrected(marked, "So I I was sad.", "Oh. So I I was sad.") == (false, marked)
}

const first_take = """
  [0:10] Ann: We lost the boat.
  [0:13] Tom: Wait, a truck.
  [0:16] Ann: Shall I start again?
  [0:18] Tom: Please.
  """

const two_takes =
  "[0:00] Tom: What happened?\n{first_take}\n[5:00] Ann: We lost the boat. It was dark. [5:05]"

// How many quotes the form lists once the first take is deleted, and what's left of an accepted
// clip.
fn after_retake(
  start: Size,
  end: Size,
  second_take: Str = "We lost the boat.",
) -> (Int, List<Text>) {
  var made = story_from([two_takes], [])
  made.append(:clip(made.highlight(Quote { recording: 1, span: Span { start, end } })))
  made.accept(made.story[0].id)
  source = two_takes.replace("{first_take}\n", "").replace("We lost the boat.", second_take)
  recording = recording_of("tape", source)
  listed = made.changed_quotes(1, recording.transcript).size
  made.revise_recording(1, recording)
  expect made.story.size == made.quotes.size
  clips = made.quotes.keys().map(id => made.clip(id))
  (listed, clips.map(clip => "{clip.text()} {clip.start.text()} to {clip.end.text()}"))
}

test "deleting a first take leaves the quotes of the second, and lists its own as gone" {
  expect after_retake(14, 21) == (0, ["We lost the boat. It was dark. 5:00 to 5:05"])
  expect after_retake(14, 18) == (0, ["We lost the boat. 5:00 to ~5:03"])
  expect after_retake(3, 6) == (1, [])
}

test "a deleted first take's quotes go, though the second take is corrected too" {
  second_take = each("So we lost the boat.", "They lost the boat.", "We lost the vote.")
  expect after_retake(2, 6, second_take) == (1, [])
  (listed, clips) = after_retake(14, 21, second_take)
  expect listed == 1 and clips == ["{second_take} It was dark. 5:00 to 5:05"]
}

test "a deleted first take's quote goes, though the second is corrected to its very words" {
  before = "[0:10] Ann: We lost the boat.\n[5:00] Ann: We lost the bolt."
  after = "[5:00] Ann: We lost the boat."
  expect corrected("We lost the boat.", before, after) == (true, "")
  expect corrected("We lost the bolt.", before, after) == (true, "We lost the boat.")
}

test "a take with no stamp of its own is known by the one after it" {
  rest = "Ann: We lost it.\n[5:05] Tom: Oh."
  before = "[0:10] Ann: We lost it.\n[0:13] Tom: Again?\n{rest}"
  expect corrected("We lost it.", before, rest) == (true, "")
  expect corrected("We lost it. Oh.", before, rest) == (false, "We lost it. Oh.")
}

test "strikes stay through renaming" {
  var made = fixtures.tightened_story()
  made.rename_speakers(1, Map.of(["ANN"], written => (written, names.Name("JO"))))
  expect marked_quotes(made) == [tightened]
    and heard(made) == ["We lost, // the boat, // that night."]
}

test "any correction leaves each quote on words that exist" (before: List<u8>, after: List<u8>) {
  var made = Project()
  made.add_recording(1, recording_of("tape", before.map(n => "w{n % 4}").join(" ")))
  for end in 1..=before.size {
    made.set_quote(end, Quote { recording: 1, span: Span { start: end / 2, end } })
  }

  made.revise_recording(1, recording_of("tape", after.map(n => "w{n % 4}").join(" ")))
  expect made.quotes.all((_, quote) => quote.span.end <= after.size)
}

// A lone mark is a word if it opens a turn, and otherwise part of the word before it.
table Spoken | text: Str {
  a          | "a"
  part       | "part"
  apart      | "apart"
  capital    | "A"
  lone_mark  | "..."
}

table Lead  | text: Str {
  space     | " "
  paragraph | "\n\n"
  stamp     | " [0:05] "
  ann       | "\nAnn: "
  tom       | "\n[0:05] Tom Lee: "
}

type Typed = List<(Lead, Lead, Spoken)> where 1 <= it.size <= 4

fn typed_as(words: [(Lead, Spoken)]) -> Recording {
  recording_of(
    "tape",
    "So" + words.map(((lead, word)) => "{lead.text}{word.text}").join("") + " ends",
  )
}

test "a copy is noticed just if it has the same words, whatever its stamps and names" (
  typed: Typed,
  other: Typed,
) {
  var made = Project()
  made.add_recording(1, typed_as(typed.map(((lead, _, word)) => (lead, word))))
  for retyped in [typed, other, typed[1..], typed.reversed()] {
    tape = typed_as(retyped.map(((_, lead, word)) => (lead, word))).transcript
    is_copy = retyped.map(said => said.2) == typed.map(said => said.2)
    expect made.copies_of(tape, none) == if is_copy { ["tape"] } else { [] }
    expect made.copies_of(tape, 1) == []
  }
}
