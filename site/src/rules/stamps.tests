fn stamps_of(pairs: [(Size, Seconds)]) -> Stamps {
  var stamps = Stamps()
  for (position, seconds) in pairs { _ = stamps.add(Stamp { position, seconds }) }
  stamps
}

test "words share the time between two stamps" {
  stamps = stamps_of([(10, 60), (40, 70)])
  expect [10, 11, 12, 25, 39, 40].map(at => stamps.time_at(at, :start).text())
    == ["1:00", "~1:00", "~1:01", "~1:05", "~1:10", "1:10"]
}

test "beyond the stamps, speech runs at 150 words a minute" {
  stamps = stamps_of([(50, 600)])
  expect stamps.time_at(0, :start).text() == "~9:40"
  expect stamps.time_at(200, :end).text() == "~11:00"
  expect Stamps().time_at(75, :end).text() == "~0:30"
}

test "words before an early first stamp are squeezed in after zero" {
  stamps = stamps_of([(100, 10)])
  expect [0, 50].map(at => stamps.time_at(at, :start).text()) == ["~0:00", "~0:05"]
}

test "a silence belongs to neither of the clips beside it" {
  stamps = stamps_of([(5, 10), (5, 90)])
  expect stamps.time_at(5, :end).text() == "0:10"
  expect stamps.time_at(5, :start).text() == "1:30"
}

test "a clip never ends before it starts" (steps: List<(u8, u8)>, start: u8, more_words: u8) {
  var stamps = Stamps(), position = 0, seconds = 0
  for (words, elapsed) in steps {
    position += words % 16
    seconds += elapsed
    expect stamps.add(Stamp { position, seconds })
  }

  expect stamps.time_at(start, :start).seconds
    <= stamps.time_at(Int(start) + 1 + more_words, :end).seconds
}
