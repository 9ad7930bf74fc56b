import ./fixtures { recorded_call, stamps_after_names, story_from, story_of, tightened_story }

test "the script has each part, its times and its warnings" {
  rows = rundown.of(story_of(["I loved it anyway. And now?", ">She began at ten.", "It was"]))
  expect as_text("Tides", rows) == """
    TIDES
    Running time ~0:10. Times with a ~ are estimates.

    1. [0:00] TAPE (0:06) harbor.wav, 0:10 to 0:16
    ANN: I loved it anyway.
    TOM: And now?

    2. [0:06] NARRATION (~0:02)
    She began at ten.

    3. [~0:08] TAPE (~0:02) harbor.wav, ~0:07 to ~0:09
    ANN: It was
      ! Order reversed. ANN said this before the end of clip 1, which plays first.
      ! Ends midsentence. The sentence isn’t over at “was”

    """
}

// What the script says of these clips, below its heading.
fn script_for(source: Str, clips: [Str]) -> List<Text> {
  rundown.of(story_from([source], clips)).flat_map(lines_of)
}

test "a clip starts at the stamp after its speaker's name, even past ten minutes" {
  expect script_for(stamps_after_names, ["Was it far?"])
    == ["1. [0:00] TAPE (~0:01) tape 1, 25:00 to ~25:01", "TOM: Was it far?"]
}

test "a clip ends with its range, and the silence after it counts at a join" {
  source = "[00:00.000 --> 00:04.000] We lost the boat.\n[00:44.000 --> 00:47.000] We swam home."
  clips = ["We lost the boat.", "We swam home."]
  expect script_for(source, clips) == [
    "1. [0:00] TAPE (0:04) tape 1, 0:00 to 0:04",
    "SPEAKER: We lost the boat.",
    "2. [0:04] TAPE (0:03) tape 1, 0:44 to 0:47",
    "SPEAKER: We swam home.",
    "  ! Distant remarks joined. This sounds continuous with clip 1, but skips 0:40 of tape (0 words).",
  ]
  expect rundown.running_time(rundown.of(story_from([source], clips))).text() == "0:07"
  expect script_for(source, ["We lost"])[0] == "1. [0:00] TAPE (~0:02) tape 1, 0:00 to ~0:02"
}

test "a range may have a line to itself" {
  source = """
    00:00:03:12 - 00:00:07:02
    Ann: We lost the boat.

    00:00:15:00 - 00:00:18:10
    Ann: We swam home.
    """
  expect story_from([source], []).recordings[1].size() == 7
  expect script_for(source, ["We lost the boat.", "We swam home."]) == [
    "1. [0:00] TAPE (0:04) tape 1, 0:03 to 0:07",
    "ANN: We lost the boat.",
    "2. [0:04] TAPE (0:03) tape 1, 0:15 to 0:18",
    "ANN: We swam home.",
  ]
}

test "a range keeps its end when someone else's begins before that" {
  source = "[0:00 - 0:05] Ann: We lost the boat.\n[0:04 - 0:08] Tom: And then?"
  expect script_for(source, ["We lost the boat.", "And then?"]) == [
    "1. [0:00] TAPE (0:05) tape 1, 0:00 to 0:05",
    "ANN: We lost the boat.",
    "2. [0:05] TAPE (0:04) tape 1, 0:04 to 0:08",
    "TOM: And then?",
  ]
}

test "a cue's words belong to whoever its label names" {
  expect script_for(recorded_call, ["I sank it."])
    == ["1. [0:00] TAPE (0:02) tape 1, 0:06 to 0:08", "TOM BAKER: I sank it."]
}

test "the script marks each strike, and has its notice" {
  expect rundown.of(tightened_story()).flat_map(lines_of) == [
    "1. [0:00] TAPE (~0:06) ann.wav, 0:10 to 0:19",
    "ANN: We lost, // the boat, // that night.",
    "  ! Shortened. A strike skips ~0:01 of tape: “um,”",
    "  ! Shortened. A strike skips ~0:02 of tape: “you know,”",
  ]
}

test "a struck turn leaves one line, and a strike between two speakers ends the first one's" {
  source = "Ann: I would never,\nTom: Mm-hm.\nAnn: have taken the money."
  expect script_for(source, [`I would never, {Mm-hm.} have taken the money.`])[1]
    == "ANN: I would never, // have taken the money."
  expect script_for("Tom: Why?\nAnn: Um. We left.", [`Why? {Um.} We left.`])[1]
    == "TOM: Why? //\nANN: We left."
}

test "an accepted notice keeps its place and its words, with OK for its mark" {
  made = fixtures.with_accepted(fixtures.hesitant_story(), [1])
  expect rundown.of(made).flat_map(lines_of) == [
    "1. [0:00] TAPE (~0:04) tape 1, ~0:11 to 0:16",
    "ANN: we lost, // the boat.",
    "  OK Starts midsentence. The sentence begins before “we”",
    "  OK Shortened. A strike skips ~0:01 of tape: “um,”",
  ]
}
