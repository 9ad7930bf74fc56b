import test_tabs { css }
import ../helpers { open_story }

with test_tabs

test "the timeline is drawn to scale against the target" {
  tab = open_story(["The tea is ready. Sit down.", ">one two three four five", "It was cold."])
  tab.type("Target length", "0:20")
  tab.press("enter")
  track = tab.bounding_box(css(".track"))
  expect tab.bounding_boxes(css(".block")).map(box => (box.width * 20.0 / track.width).round())
    == [6.0, 2.0, 3.0]
  expect tab.texts(css(".block.flagged")) == ["3 ANN"]

  tab.type("Target length", "0:08")
  tab.press("enter")
  expect ((tab.bounding_box(css(".target")).x - track.x) * 11.0 / track.width).round() == 8.0
}

test "the count of warnings leaves out notes, and leads to each flagged clip in turn" {
  tab = open_story(["started", "I loved it anyway.", "Now I am tired."])
  for text in ["started", "tired", "started"] {
    tab.click("3 warnings")
    expect tab.has_text(css(".part:focus .words"), text)
  }
}
