import ./fixtures { stamps_after_names, story_from, story_of }

test "the script has each part, its times and its warnings" {
  rows = rundown.of(story_of(["I loved it anyway. And now?", ">She began at ten.", "It was"]))
  expect as_text("Tides", rows) == """
    TIDES
    Running time ~0:10. Times with a ~ are estimates.

    1. [0:00] TAPE (0:06) harbor.wav, 0:10 to 0:16
    ANN: I loved it anyway.
    TOM: And now?

    2. [0:06] NARRATION (~0:02)
    She began at ten.

    3. [~0:08] TAPE (~0:02) harbor.wav, ~0:07 to ~0:09
    ANN: It was
      ! Order reversed. ANN said this before the end of clip 1, which plays first.
      ! Ends midsentence. The sentence isn’t over at “was”

    """
}

// What the script says of these clips, below its heading.
fn script_for(source: Str, clips: [Str]) -> List<Text> {
  rundown.of(story_from([source], clips)).flat_map(lines_of)
}

test "a clip starts at the stamp after its speaker's name, even past ten minutes" {
  expect script_for(stamps_after_names, ["Was it far?"])
    == ["1. [0:00] TAPE (~0:01) tape 1, 25:00 to ~25:01", "TOM: Was it far?"]
}
