import ./fixtures { story_of, tightened_story }

fn reels() -> List<Reel> {
  of(rundown.of(story_of(["Sit down.", "Now I am tired.", ">So", "It was cold.", "Sit down."])))
}

test "clips are listed by recording, in tape order, and a repeated one just once" {
  expect as_text("Tides", reels()) == """
    TIDES
    Clips to pull. Times with a ~ are estimates.

    == harbor.wav (2 clips, ~0:07) ==

    Clip 4: ~0:07 to 0:10, between 0:00 and 0:10
    ANN: It was cold.

    Clip 2: 5:00 to ~5:04, between 5:00 and 5:08
    ANN: Now I am tired.

    == kitchen.wav (1 clip, ~0:02) ==

    Clip 1 and 5: ~1:04 to 1:06, between 1:00 and 1:06
    ANN: Sit down.

    """
}

test "the spreadsheet has a row for each pull, with its estimates marked" {
  rows = csv.rows(as_csv(reels()), ',')
  expect rows.size == 4
  expect rows[2].join("|")
    == "harbor.wav|2|0:05:00|~0:05:04|~0:00:04|between 5:00 and 5:08|ANN|Now I am tired.|||"
}

test "a clip with strikes is one pull, with each strike under it and in the last column" {
  tightened = of(rundown.of(tightened_story()))
  expect as_text("Tides", tightened).lines()[3..] == [
    "== ann.wav (1 clip, ~0:06) ==",
    "",
    "Clip 1: 0:10 to 0:19, between 0:10 and 0:19",
    "ANN: We lost, // the boat, // that night.",
    "  Strike ~0:12 to ~0:13 um,",
    "  Strike ~0:15 to ~0:17 you know,",
  ]

  [names, cells] = csv.rows(as_csv(tightened), ',') else panic("there's one pull")
  expect [4, 7, names.size - 1].map(at => "{names[at]}: {cells[at]}") == [
    "Length: ~0:00:06",
    "Words: We lost, // the boat, // that night.",
    "Strikes: ~0:00:12 to ~0:00:13 um, | ~0:00:15 to ~0:00:17 you know,",
  ]
}
