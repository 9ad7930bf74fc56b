import test_tabs { css }
import ./helpers { clips_in, notices_in, open_project, open_story, selected, shift_click, word }
import ./rules/fixtures { dark_night, story_from }

with test_tabs

test "a drag in either direction becomes a clip of exactly those words" {
  tab = open_story([])
  tab.drag(word(9), word(2))
  tab.hover(word(12))
  expect selected(tab) == "you start? I started young. It was cold."
  expect tab.texts(css(".summary")) == ["8 words, ~0:08 at ~0:02 – 0:10"]
  tab.drag(word(5), word(8))
  tab.type("Labels", "childhood")
  tab.click("Add to story")
  expect clips_in(tab) == ["started young. It was"] and selected(tab) == ""
  expect tab.texts(css(".part .label")) == ["childhood"]
  expect tab.is_visible("Added as clip 1, with 2 warnings.")
}

test "clicks pick a first and last word, or a sentence" {
  tab = open_story([])
  tab.tap(word(5))
  tab.tap(word(7))
  expect selected(tab) == "started young. It"
  tab.click("Take whole sentences")
  expect selected(tab) == "I started young. It was cold."
  tab.double_click(word(11))
  tab.click("Highlight")
  expect tab.texts(css(".marked")).join(" ") == "I loved it anyway." and clips_in(tab) == []
}

test "the keys select too, and the same words added twice are reported" {
  tab = open_story(["I started young."])
  for key in ["right", "down", "shift+down"] { tab.press_in(css("#transcript"), key) }
  expect selected(tab) == "I started young."
  tab.click("Add to story")
  expect notices_in(tab) == ["Words reused.", "Order reversed.", "Words reused."]
}

test "Escape ends a drag, and a selection doesn't follow to another recording" {
  tab = open_story([])
  tab.hover(word(0))
  tab.pointer_down()
  tab.point_at(word(1), 4.0, 8.0)
  expect selected(tab) == "When did"
  tab.press("escape")
  tab.point_at(word(2), 4.0, 8.0)
  tab.pointer_up()
  expect selected(tab) == ""

  tab.drag(word(1), word(20))
  tab.type("Recording", "kitchen.wav")
  expect selected(tab) == "" and not tab.is_visible("Add to story")
}

test "a click with Shift extends a drag in the transcript" {
  tab = open_project(story_from([dark_night], []))
  tab.drag(word(1), word(2))
  shift_click(tab, word(5))
  expect selected(tab) == "lost the boat. It was"
}
