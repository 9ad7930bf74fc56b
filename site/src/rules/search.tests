import ./reading

test "a phrase is found across punctuation, by the start of its last word" {
  index = Index(reading.read("We’re at the café. The cafeteria, we're told, is shut.").words)
  expect index.find("THE CAFE").map(span => (span.start, span.end)) == [(2, 4), (4, 6)]
  expect index.find("we're").map(span => span.start) == [0, 6]
  expect index.find(each("", "?", "th cafe", "a b c d e f g h i j k l m")) == []
}
