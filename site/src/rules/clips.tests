import ./fixtures { boat, marked_quotes, story_from, tightened, timing }

fn saved_as(marked: Str) -> List<Text> { marked_quotes(story_from([boat], [marked])) }

test "struck words side by side are one strike" {
  expect saved_as(`We {lost,} {um,} the {boat,} you`) == [`We {lost, um,} the {boat,} you`]
}

test "struck words at either edge are trimmed off" {
  expect saved_as(`{We lost,} {um,} the boat, {you know,} that {night.}`)
    == [`the boat, {you know,} that`]
}

test "a quote has to keep a word" {
  span = Span { start: 2, end: 4 }
  expect Quote { recording: 1, span }.with_words(span, Set.of([2, 3])) is none
}

test "a tightened quote isn't given to someone who selects all of its words" {
  lines = [`lost, {um,} the`, "lost, um, the"]
  expect marked_quotes(story_from([boat], lines)) == [lines[0], lines[1]]
}

fn clip_of(marked: Str, source: Str) -> Clip {
  made = story_from([source], [marked])
  made.clip(made.quotes.keys()[0])
}

test "a clip has its kept words, and lasts as long as its pieces" {
  clip = clip_of(tightened, boat)
  expect transcript.text_of(clip.words) == "We lost, the boat, that night."
  expect timing(boat, tightened) == "~0:06, 0:10 to 0:19, between 0:10 and 0:19"
  expect clip.strikes.map(strike => (strike.period.start.text(), strike.period.end.text()))
    == [("~0:12", "~0:13"), ("~0:15", "~0:17")]
  expect timing(boat, `{We lost, um,} the boat, {you know,} that night.`)
    == "~0:04, ~0:13 to 0:19, between 0:10 and 0:19"
}

test "a strike between stamps gives an exact length, and takes the silence beside it" {
  source = "[0:00] Ann: I took it. [0:03] [0:09] Um. [0:10] [0:33] I’m sorry. [0:35]"
  expect timing(source, `I took it. {Um.} I’m sorry.`)
    == "0:05, 0:00 to 0:35, between 0:00 and 0:35"
}

test "pieces that take no time count for one second in all, as an estimate" {
  source = "[0:00] One. [0:00] Um. [0:05] Two. [0:05]"
  expect timing(source, `One. {Um.} Two.`) == "~0:01, 0:00 to 0:05, between 0:00 and 0:05"
}

test "someone whose words are all struck isn't in the clip" {
  source = "Ann: I would never,\nTom: Mm-hm.\nAnn: have taken the money."
  expect clip_of(`I would never, {Mm-hm.} have taken the money.`, source).speakers() == ["ANN"]
}
