import test_tabs { css }
import ../helpers { open_story }

with test_tabs

test "a transcript shows each stamp once, estimates the rest and marks the clips" {
  tab = open_story(["Sit down.", "It was cold."])
  expect tab.texts(css(".gutter")) == ["0:00", "~0:04", "~0:14", "5:00"]
  expect tab.texts(css(".stamp")) == ["0:10", "0:16", "5:08"]
  expect tab.texts(css(".paragraph .speaker")) == ["TOM", "ANN", "TOM", "ANN"]
  expect tab.texts(css(".clip-number, .used")) == ["2", "It", "was", "cold."]

  tab.type("Recording", "kitchen.wav")
  expect tab.texts(css(".clip-number, .used")) == ["1", "Sit", "down."]
}
