import ./fixtures { story_of }

fn reels() -> List<Reel> {
  of(rundown.of(story_of(["Sit down.", "Now I am tired.", ">So", "It was cold.", "Sit down."])))
}

test "clips are listed by recording, in tape order, and a repeated one just once" {
  expect as_text("Tides", reels()) == """
    TIDES
    Clips to pull. Times with a ~ are estimates.

    == harbor.wav (2 clips, ~0:07) ==

    Clip 4: ~0:07 to 0:10, between 0:00 and 0:10
    ANN: It was cold.

    Clip 2: 5:00 to ~5:04, between 5:00 and 5:08
    ANN: Now I am tired.

    == kitchen.wav (1 clip, ~0:02) ==

    Clip 1 and 5: ~1:04 to 1:06, between 1:00 and 1:06
    ANN: Sit down.

    """
}

test "the spreadsheet has a row for each pull, with its estimates marked" {
  rows = csv.rows(as_csv(reels()), ',')
  expect rows.size == 4
  expect rows[2].join("|")
    == "harbor.wav|2|0:05:00|~0:05:04|~0:00:04|between 5:00 and 5:08|ANN|Now I am tired.||"
}
