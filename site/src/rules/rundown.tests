import ./fixtures { story_of }

fn last_notices(lines: [Str]) -> List<Text> {
  of(story_of(lines))[lines.size - 1].notices.map(notice => "{notice.title}: {notice.detail}")
}

test "each row starts where the last one ended" {
  rows =
    of(story_of(["The tea is ready. Sit down.", ">one two three four five", "When did you start?"]))
  expect rows.map(row => "{row.number} {row.starts_at.text()} {row.length.text()}")
    == ["1 0:00 0:06", "2 0:06 ~0:02", "3 ~0:08 ~0:04"]
  expect against_target(running_time(rows), 10) == "~0:02 over"
  expect against_target(running_time(rows), 75) == "~1:03 to spare"
}

test "a join says how much it skips, and which words" {
  lines = ["It was cold.", "Now I am tired."]
  expect last_notices(lines) == [
    "Distant remarks joined: This sounds continuous with clip 1, but skips 4:50 of tape (6 words).",
  ]
  expect of(story_of(lines))[1].skipped == "I loved it anyway. And now?"
  expect last_notices(["I started young.", "I loved it anyway."])
    == ["Shortened: The join skips ~0:03 of tape (3 words)."]
}

test "a notice names the other clip and quotes the shared words" {
  expect last_notices(["It was cold.", ">So", "I started young. It was"]) == [
    "Order reversed: ANN said this before the end of clip 1, which plays first.",
    "Words reused: Clip 1 also has “It was” (2 words).",
    "Ends midsentence: The sentence isn’t over at “was”",
  ]
  expect last_notices(["It was cold.", "Sit down."])
    == ["Two recordings joined: This sounds continuous with clip 1, which is from harbor.wav."]
}
