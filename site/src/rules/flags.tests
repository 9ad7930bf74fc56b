import ./fixtures { quote_of, recording_of, story_from, story_of }
import ./parts { Sound }
import ./project { Item, Project }

fn flags_in(made: Project) -> List<List<Flag>> {
  all = made.parts()
  List.filled_by(all.size, index => of_part(all, index))
}

fn last_flags(lines: [Str]) -> List<Flag> { flags_in(story_of(lines))[lines.size - 1] }

// The flags on "Two." when it's played straight after "One.".
fn joined(source: Str) -> List<Flag> {
  var made = Project()
  for index, text in source.split_text("|") {
    made.add_recording(index, recording_of("tape", text))
  }

  for phrase in ["One.", "Two."] {
    id = made.highlight(quote_of(made, phrase))
    made.append(:clip(id))
  }

  flags_in(made)[1]
}

test "unedited tape has no flags, even if it's split inside a sentence" {
  expect flags_in(story_of(["When did you start?", "I started", "young."])) == [[], [], []]
  expect flags_in(story_of([])) == []
}

test "a reversal is flagged back to back, across narration and across another voice" {
  expect last_flags(["It was cold.", "I started young."]) == [:join(:reversed, 0)]
  expect last_flags(["It was cold.", ">But", "I started young."]) == [:out_of_order("ANN", 0)]
  expect last_flags(["It was cold.", "When did you start?", "I started young."])
    == [:out_of_order("ANN", 0)]
}

test "after a cold open, only the step back is flagged" {
  expect last_flags(["I will stop soon.", ">Once,", "I started young.", ">and", "It was cold."])
    == []
}

test "a name that's spelled two ways can't hide a reversal" {
  expect joined("Ann Lee: Two.\nLee: One.") == [:join(:reversed, 0)]
}

test "a name is the same person whichever apostrophe or accent was typed" {
  expect joined(each("O'Neil: One.|O’Neil: Two.", "José: One.|Jose\u{301}: Two."))
    == [:join(:other_recording, 0)]
}

test "dates put recordings in order" {
  expect last_flags(["Sit down.", "It was cold."]) == [:join(:reversed, 0)]
  expect last_flags(["Sit down.", ">Before,", "It was cold."]) == [:out_of_order("ANN", 0)]
  expect last_flags(["It was cold.", "Sit down."]) == [:join(:other_recording, 0)]
  expect last_flags(["Sit down.", "And now?"]) == []
  expect joined("Ann: Two.|ANN: One.") == [:join(:other_recording, 0)]
}

test "a recording with no date can't hide a reversal around it" {
  var made = story_of(["It was cold.", ">And", ">but", "I started young."])
  made.add_recording(90, recording_of("phone.wav", "Ann: Hello."))
  id = made.highlight(quote_of(made, "Hello."))
  made.insert(2, Item { id: 99, content: :clip(id) })
  expect flags_in(made)[4] == [:out_of_order("ANN", 0)]
}

test "remarks are distant from 30 seconds or 75 words" {
  expect joined("[0:00] One. [0:01] Um. [0:30] Two.") == [:join(:shortened, 0)]
  expect joined("[0:00] One. [0:01] Um. [0:31] Two.") == [:join(:distant, 0)]
  expect joined("[0:00] One. [0:01] [0:31] Two.") == [:join(:distant, 0)]
  expect joined("One. [0:01] {"Um. ".repeat(74)} [0:02] Two.") == [:join(:shortened, 0)]
  expect joined("One. [0:01] {"Um. ".repeat(75)} [0:02] Two.") == [:join(:distant, 0)]
}

test "a question that's cut out is noticed, however short" {
  expect joined("Ann: One.\nTom: Why?\nAnn: Two.") == [:join(:other_answer, 0)]
  expect joined("Tom: One.\nAnn: Well. Two.") == [:join(:shortened, 0)]
}

test "it takes words or three seconds of sound to part two clips" {
  expect last_flags(["It was cold.", ">Later.", "Now I am tired."]) == []
  expect last_flags(["It was cold.", "> ", "Now I am tired."]) == [:join(:distant, 0)]

  seconds = each(2, 3)
  var made = story_of(["It was cold.", "Now I am tired."])
  made.insert(1, Item { id: 99, content: :sound(Sound { seconds }) })
  expect flags_in(made)[2].is_empty() == (seconds == 3)
}

fn cut_start(word: Size = 0, part: Size = 0, sentence: Size = 0) -> Flag {
  :starts_midsentence(Cut { part, word, sentence })
}

fn cut_end(word: Size = 0, part: Size = 0, sentence: Size = 0) -> Flag {
  :ends_midsentence(Cut { part, word, sentence })
}

test "a cut inside a sentence is flagged at the end where it's made" {
  expect last_flags(["started young."]) == [cut_start(sentence: 4)]
  expect last_flags(["I loved it"]) == [cut_end(word: 2, sentence: 10)]
  expect last_flags(["I started", ">very", "young."]) == [cut_start(part: 2, sentence: 4)]
}

fn flags_on(phrase: Str, source: Str) -> List<Flag> { flags_in(story_from([source], [phrase]))[0] }

test "a sentence that someone else interrupts is still one sentence" {
  source = "Ann: I would never{each(",", "—", "...", "")}\nTom: Mm-hm.\nAnn: have taken the money."
  expect flags_on("have taken the money.", source) == [cut_start()]
  expect flags_on("Mm-hm.", source) == []
}

const interrupted = "[0:10] Ann: I would never,\nTom: Mm-hm.\nAnn: have taken the money. [0:14]"

test "a clip with half of a sentence is flagged, though its edge is someone else's remark" {
  expect flags_on("I would never, Mm-hm.", interrupted) == [cut_end(word: 2)]
  expect flags_on("Mm-hm. have taken the money.", interrupted) == [cut_start(word: 1)]
  expect flags_on(each("Mm-hm.", "I would never, Mm-hm. have taken the money."), interrupted) == []
}

test "clips that are unbroken tape are flagged as one, at the first or the last" {
  expect flags_in(story_from([interrupted], ["I would never,", "Mm-hm."]))
    == [[], [cut_end(word: 2)]]
  expect flags_in(story_from([interrupted], ["Mm-hm.", "have taken the money."]))
    == [[cut_start(part: 1)], []]
  expect flags_in(story_from([interrupted], ["I would never,", "Mm-hm.", "have taken the money."]))
    == [[], [], []]
}

test "a sentence goes on with I, if its speaker broke off at a comma" {
  rest = each("I took the money.", "I’d taken the money.")
  expect flags_on(rest, "Ann: I would never say,\nTom: Mm-hm.\nAnn: {rest}") == [cut_start()]
  expect flags_on(rest, "Ann: I would never say.\nTom: Mm-hm.\nAnn: {rest}") == []
}

test "a sentence goes on with I after a comma, even in a transcript that has no full stops" {
  expect flags_on("I took it", "Ann: I would never say,\nTom: Mm-hm\nAnn: I took it")
    == [cut_start()]
}

test "a sentence that's broken off for good is unfinished until its speaker begins another" {
  source = "Ann: I was—\nTom: Stop.\nAnn: Fine."
  expect flags_on("I was— Stop.", source) == [cut_end(word: 1)]
  expect flags_on(each("I was— Stop. Fine.", "Stop. Fine."), source) == []
}

test "a cut is flagged after an abbreviation or an aside" {
  expect flags_on("I was never in the U.S.", "I was never in the U.S. Army.") == [cut_end(word: 5)]
  expect flags_on("Lee lied.”", "He said, “Dr. Lee lied.”") == [cut_start()]
  expect flags_on("took the money.", "[inaudible] took the money.") == [cut_start()]
}

test "reused words are reported on both clips" {
  found = flags_in(story_of([
    "I started young. It was cold.",
    "Sit down.",
    "It was cold. I loved it anyway.",
  ]))
  expect found[0] == [:reused(Span { start: 7, end: 10 }, 2)]
  expect found[2].has(:reused(Span { start: 7, end: 10 }, 0))
}

test "a clip that's far too slow for speech gets a note" {
  expect joined("[0:00] One. [0:01] Two. [9:00]") == [:loose_timing]
}
