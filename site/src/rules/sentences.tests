test "a full stop, a question or an exclamation ends a sentence" {
  expect ends_sentence(each("home.", "home?", "home!", "home.”", "I.", "1984."), "Then")
}

test "titles, initials and trailing off don't" {
  expect not ends_sentence(each("Mrs.", "J.", "well...", "well…", "home,", "home"), "Bain")
  expect not ends_sentence("a.m.", "every")
  expect not ends_sentence("now?”", "she")
}

test "a speaker who stops has finished, unless they were cut off" {
  expect ends_sentence("home", none)
  expect not ends_sentence(each("was—", "was--", "was,"), none)
}
