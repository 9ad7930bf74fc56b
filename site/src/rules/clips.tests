import ./fixtures { boat, marked_quotes, story_from }

fn saved_as(marked: Str) -> List<Text> { marked_quotes(story_from([boat], [marked])) }

test "struck words side by side are one strike" {
  expect saved_as(`We {lost,} {um,} the {boat,} you`) == [`We {lost, um,} the {boat,} you`]
}

test "struck words at either edge are trimmed off" {
  expect saved_as(`{We lost,} {um,} the boat, {you know,} that {night.}`)
    == [`the boat, {you know,} that`]
}

test "a quote has to keep a word" {
  span = Span { start: 2, end: 4 }
  expect Quote { recording: 1, span }.reworded(span, Set.of([2, 3])) is none
}

test "a tightened quote isn't given to someone who selects all of its words" {
  lines = [`lost, {um,} the`, "lost, um, the"]
  expect marked_quotes(story_from([boat], lines)) == [lines[0], lines[1]]
}
