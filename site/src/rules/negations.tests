test "each negation is found, whatever its capitals and the punctuation around it" {
  words = "no not never none nobody nothing neither nor cannot don't ain’t wonʼt can`t isn‘t"
  for word in words.words() {
    for (before, after) in [("", ""), ("“", ",”"), ("'", "'"), ("(‘", "…’)"), ("so—", "--I")] {
      expect is_in("{before}{word}{after}") and is_in("{before}{unicode.upper(word)}{after}")
    }
  }
}

test "a word that only looks like a negation isn't one" {
  expect not is_in(each("knot", "note", "know,", "north", "nor'easter", "Noël", "want", "—", "'"))
}
