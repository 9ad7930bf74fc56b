import test_tabs { css }
import ../helpers { open_correction, open_project, open_story, running_time, selected, word }
import ../rules/clock
import ../rules/fixtures { recording_of, story_from }
import ../rules/project { Project }

with test_tabs

test "a transcript shows each stamp once, estimates the rest and marks the clips" {
  tab = open_story(["Sit down.", "It was cold."])
  expect tab.texts(css(".gutter")) == ["0:00", "~0:04", "~0:14", "5:00"]
  expect tab.texts(css(".stamp")) == ["0:10", "0:16", "5:08"]
  expect tab.texts(css(".paragraph .speaker")) == ["TOM", "ANN", "TOM", "ANN"]
  expect tab.texts(css(".clip-number, .used")) == ["2", "It", "was", "cold."]

  tab.type("Recording", "kitchen.wav")
  expect tab.texts(css(".clip-number, .used")) == ["1", "Sit", "down."]
}

test "words that are talked over are shown with their own end" {
  source = "[0:10 - 0:22] Ann: We left before dawn.\n[0:11 - 0:12] Tom: Mm-hm."
  tab = open_project(story_from([source], ["We left before dawn."]))
  expect tab.texts(css(".gutter")) == ["0:10", "0:11"]
  expect tab.texts(css(".stamp")) == ["0:22", "0:12"] and running_time(tab) == "0:12"
  open_correction(tab)
  expect tab.texts(css(".outcome")) == ["5 words, spoken by ANN, TOM. 4 stamps, from 0:10 to 0:22."]
}

test "Find reaches the far end of a two-hour interview, which keeps its place" {
  set_time_limit(120s)
  speech = "We went down to the sea. ".repeat(25)
  minutes =
    List.filled_by(120, minute => "[{clock.write(minute * 60)}] Ann: {speech} Boat {minute % 60}.")
  var made = Project()
  made.add_recording(1, recording_of("long.wav", minutes.join("\n\n")))

  tab = open_project(made)
  tab.type("Find in the transcript", "boat 58")
  expect tab.texts(css(".matches")) == ["1 of 2"]
  tab.press("enter")
  expect tab.texts(css(".matches")) == ["2 of 2"] and selected(tab) == "Boat 58."
  expect tab.texts(css(".summary")) == ["2 words, ~0:01 at ~1:58:59 – 1:59:00"]
  tab.click("Quotes")
  tab.click("Transcripts")
  expect tab.bounding_box(word(119 * 152 - 2)).overlaps(tab.bounding_box(css("#transcript")))
}
