import ./reading

test "a phrase is found across punctuation, by the start of its last word" {
  index = Index(reading.read("We’re at the café. The cafeteria, we're told, is shut.").words)
  expect index.find("THE CAFE").map(span => (span.start, span.end)) == [(2, 4), (4, 6)]
  expect index.find("we're").map(span => span.start) == [0, 6]
  expect index.find(each("", "?", "th cafe", "a b c d e f g h i j k l m")) == []
}

test "a phrase is found across a dash or a sign that stands alone" {
  index = Index(reading.read("It was – well – cold & wet.").words)
  expect index.find(each("was – well", "was well")).map(span => (span.start, span.end)) == [(1, 4)]
  expect index.find("cold & wet").map(span => (span.start, span.end)) == [(5, 8)]
}
