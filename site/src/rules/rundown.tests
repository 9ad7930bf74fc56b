import ./fixtures { notices_of, story_of }

test "each row starts where the last one ended" {
  rows =
    of(story_of(["The tea is ready. Sit down.", ">one two three four five", "When did you start?"]))
  expect rows.map(row => "{row.number} {row.starts_at.text()} {row.length.text()}")
    == ["1 0:00 0:06", "2 0:06 ~0:02", "3 ~0:08 ~0:04"]
  expect against_target(running_time(rows), 10) == "~0:02 over"
  expect against_target(running_time(rows), 75) == "~1:03 to spare"
}

test "a join says how much it skips, and which words" {
  lines = ["It was cold.", "Now I am tired."]
  expect notices_of(story_of(lines))[1].map(seen => seen.text()) == [
    "Distant remarks joined. This sounds continuous with clip 1, but skips 4:50 of tape (6 words).",
  ]
  expect of(story_of(lines))[1].skipped == "I loved it anyway. And now?"
  expect notices_of(story_of(["I started young.", "I loved it anyway."]))[1]
      .map(seen => seen.text())
    == ["Shortened. The join skips ~0:03 of tape (3 words)."]
}

test "a notice names the other clip and quotes the shared words" {
  expect notices_of(story_of(["It was cold.", ">So", "I started young. It was"]))[2]
      .map(seen => seen.text())
    == [
      "Order reversed. ANN said this before the end of clip 1, which plays first.",
      "Words reused. Clip 1 also has “It was” (2 words).",
      "Ends midsentence. The sentence isn’t over at “was”",
    ]
  expect notices_of(story_of(["It was cold.", "Sit down."]))[1].map(seen => seen.text())
    == ["Two recordings joined. This sounds continuous with clip 1, which is from harbor.wav."]
}
