import ./fixtures { boat, notices_of, story_from, tightened }

fn findings(source: Str, lines: [Str]) -> List<List<Text>> {
  notices_of(story_from([source], lines)).map(found => found.map(seen => seen.text()))
}

fn warnings(source: Str, lines: [Str]) -> List<List<Text>> {
  notices_of(story_from([source], lines))
    .map(found => found.filter(seen => seen.is_warning).map(seen => seen.title))
}

fn titles(source: Str, marked: Str) -> List<Text> {
  notices_of(story_from([source], [marked]))[0].map(seen => seen.title)
}

test "each strike gets a note that quotes it" {
  expect findings(boat, [tightened])[0] == [
    "Shortened. A strike skips ~0:01 of tape: “um,”",
    "Shortened. A strike skips ~0:02 of tape: “you know,”",
  ]
  expect warnings(boat, [tightened]) == [[]]
}

test "a strike is distant from 30 seconds" {
  source = "[0:00] Ann: I took it. [0:03] It was a long winter. [0:33] I’m sorry. [0:35]"
  marked = `I took it. {It was a long winter.} I’m sorry.`
  expect findings(source, [marked])[0] == [
    "Distant remarks joined. This sounds continuous, but a strike skips 0:30 of tape: “It was a long winter.”",
  ]
  sooner = source.replace("[0:33]", "[0:32]")
  expect titles(sooner, marked) == ["Shortened"]
  expect [source, sooner].map(text => story_from([text], [marked]).parts()[0].length().text())
    == ["0:05", "0:06"]
}

test "a strike is distant from 75 words" {
  (count, title) = each((74, "Shortened"), (75, "Distant remarks joined"))
  struck = List.filled(count, "Um.").join(" ")
  expect titles("One. [0:01] {struck} [0:02] Two.", `One. {` + struck + `} Two.`) == [title]
}

test "striking a whole turn is a warning, unless it only interrupted a sentence" {
  source = "Ann: I would never,\nTom: Mm-hm.\nAnn: have taken the money."
  expect titles(source, `I would never, {Mm-hm.} have taken the money.`) == ["Shortened"]
  expect titles(source, `I would never, {Mm-hm. have} taken the money.`) == ["Shortened"]

  asked = "Ann: I was there.\nTom: Did you take it?\nAnn: Yes."
  expect titles(asked, `I was there. {Did you take it?} Yes.`) == ["Someone else spoke in between"]
  expect titles("Tom: Why? Well?\nAnn: Um. Yes.", `Why? {Well? Um.} Yes.`) == ["Shortened"]
}

test "striking a negation may change the meaning" {
  source = "Ann: I did not tie a knot there, I DON’T, honestly."
  expect findings(source, [`I did {not} tie a knot there, I DON’T, honestly.`])[0] == [
    "Shortened. A strike skips ~0:00 of tape: “not”",
    "Meaning may change. Without “not” this may say something else.",
  ]
  expect warnings(source, [`I did not tie a knot there, {I DON’T,} honestly.`])
    == [["Meaning may change"]]
  expect titles(source, `I did not tie {a knot} there, I DON’T, honestly.`) == ["Shortened"]
}

test "a strike that takes a sentence's first or last word cuts it" {
  source = "Ann: We lost the boat at sea. Then Tom swam home."
  expect titles(source, `We lost {the boat} at sea. Then Tom swam home.`) == ["Shortened"]
  expect titles(source, `We lost the boat {at sea.} Then Tom swam home.`)
    == ["Ends midsentence", "Shortened"]
  expect titles(source, `We lost the boat at sea. {Then} Tom swam home.`)
    == ["Starts midsentence", "Shortened"]
  expect titles(source, `We lost the boat {at sea. Then Tom} swam home.`)
    == ["Starts midsentence", "Ends midsentence", "Shortened"]
  expect titles(source, `lost the boat {at sea. Then Tom} swam`) == [
    "Starts midsentence", "Starts midsentence", "Ends midsentence", "Ends midsentence", "Shortened",
  ]
  expect titles(boat, `the boat, {you know,} that night.`) == ["Starts midsentence", "Shortened"]
}

test "the warning goes on the clip that strikes the word, though another has the rest" {
  source = "Tom: Oh.\nAnn: I would never,\nTom: Mm. Go on.\nAnn: have.\nJo: Ha. So."
  expect warnings(source, ["Oh.", `I would never, Mm.`, `Go on. {have.} Ha.`, "So."])
    == [[], [], ["Ends midsentence", "Someone else spoke in between"], []]
  expect warnings(source, [`Oh. {I would never,} Mm.`, "Go on. have."])
    == [["Starts midsentence", "Someone else spoke in between", "Meaning may change"], []]
}

test "a sentence that's broken off for good is cut unless its speaker is heard again" {
  source = "Ann: I was—\nTom: Stop.\nAnn: Fine. Go.\nTom: Good."
  expect titles(source, `I was— Stop. {Fine.} Go. Good.`) == ["Shortened"]
  expect titles(source, `I was— Stop. {Fine. Go.} Good.`)
    == ["Ends midsentence", "Someone else spoke in between"]
  expect titles(source, `I {was—} Stop. Fine.`) == ["Ends midsentence", "Shortened"]
}

// The warnings on a clip of all of Ann's turn before Tom's, and on one of her turn after it.
fn around_tom(before: Str, after: Str) -> (List<Text>, List<Text>) {
  source = "[0:00] Ann: {before}\nTom: Mm-hm.\nAnn: {after}"
  (warnings(source, [before])[0], warnings(source, [after])[0])
}

test "an aside or a quotation mark at the edge of a turn hides no cut" {
  broken_off = "I took the money, but— [crosstalk]"
  expect warnings("[0:00] Ann: {broken_off}\nTom: Mm-hm.", [broken_off]) == [["Ends midsentence"]]
  (before, after) = each(
    ("I never said,", `"take the money."`),
    ("I never said,", "[sighs] take the money."),
    ("I never said, [coughs]", "I took the money."),
  )
  expect around_tom(before, after) == (["Ends midsentence"], ["Starts midsentence"])
}

test "an aside or a quotation mark at the edge of a turn makes no cut" {
  expect around_tom("We lost it. [laughs]", `[sighs] "Go home," he said.`) == ([], [])
}

test "a sentence goes on past a turn of its speaker's that's only an aside" {
  source = "Ann: I never said,\nTom: Mm-hm.\nAnn: [coughs]\nTom: Go on.\nAnn: I took it."
  expect warnings(source, ["I took it."]) == [["Starts midsentence"]]
  expect warnings(source, ["I never said, Mm-hm. [coughs]"]) == [["Ends midsentence"]]
  expect warnings(source, ["I never said, Mm-hm. [coughs] Go on. I took it."]) == [[]]
}

test "a clip needn't have the aside after a sentence that's over, with or without a full stop" {
  said = each("We lost it.", "We lost it", "We (um) chose b)")
  expect warnings("Ann: {said} [laughs]\nTom: Oh.", [said]) == [[]]
}

const old_boat = "Ann: We lost the boat. It was old. We swam home."

test "struck words aren't reused, but playing them later is a reversal" {
  expect warnings(old_boat, [`We lost the boat. {It was old.} We swam home.`, ">So", "It was old."])
    == [[], [], ["Order reversed"]]
  expect warnings(old_boat, ["We lost the boat. It was old. We swam home.", ">So", "It was old."])
    == [["Words reused"], [], ["Order reversed", "Words reused"]]
}

test "a notice of reuse quotes and counts just the words that both clips keep" {
  lines = [`We lost the boat. {It was old.} We swam home.`, ">So", "boat. It was old. We swam"]
  expect findings(old_boat, lines)[2]
    .has("Words reused. Clip 1 also has “boat. // We swam” (3 words).")
}

test "a speaker who's struck out neither makes a reversal nor hides one" {
  source = "Tom: Why?\nAnn: We left.\nTom: Mm.\nAnn: It rained.\nTom: I see."
  lines = ["I see.", ">So", `We left. {Mm.} It rained.`, ">So", "Why?"]
  expect warnings(source, lines)[2] == ["Someone else spoke in between"]
  expect findings(source, lines)[4]
    == ["Order reversed. TOM said this before the end of clip 1, which plays first."]
}

test "loose timing goes by the kept words and their own time" {
  expect titles("[0:00] One. [0:01] Um. [0:20] Two. [0:21]", `One. {Um.} Two.`) == ["Shortened"]
  expect titles("[0:00] One. [0:06] Um. Um. [0:07] Two. [0:14]", `One. {Um. Um.} Two.`)
    == ["Loose timing", "Shortened"]
}
