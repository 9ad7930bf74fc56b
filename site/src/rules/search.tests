import ./reading

test "a phrase is found across punctuation, by the start of its last word" {
  index = Index(reading.read("We’re at the café. The cafeteria, we're told, is shut.").words)
  expect index.find("THE CAFE").map(span => (span.start, span.end)) == [(2, 4), (4, 6)]
  expect index.find("we're").map(span => span.start) == [0, 6]
  expect index.find(each("", "?", "th cafe", "a b c d e f g h i j k l m")) == []
}

test "a phrase is found across a dash or a sign that stands alone" {
  index = Index(reading.read("It was – well – cold & wet.").words)
  expect index.find(each("was – well", "was well")).map(span => (span.start, span.end)) == [(1, 4)]
  expect index.find("cold & wet").map(span => (span.start, span.end)) == [(5, 8)]
}

table Piece | text: Str | is_said: Bool {
  plain     | "so"      | true
  accented  | "Café,"   | true
  quoted    | "“we’re"  | true
  dash      | "–"       | false
  sign      | "&"       | false
  music     | "♪"       | false
}

type Pieces = List<Piece> where it.size <= 10

test "every phrase is found where it is, with or without its marks" (pieces: Pieces) {
  index = Index(reading.read(pieces.map(piece => piece.text).join(" ")).words)
  for end in 1..=pieces.size {
    for start in 0..end {
      if not (pieces[start].is_said and pieces[end - 1].is_said) { continue }
      for typed in [pieces[start..end].list(), pieces[start..end].filter(piece => piece.is_said)] {
        expect index.find(typed.map(piece => piece.text).join(" ")).has(Span { start, end })
      }
    }
  }
}
