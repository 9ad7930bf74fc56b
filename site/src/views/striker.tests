import test_tabs { BrowserTab, css }
import ../helpers { clips_in, notices_in, open_correction, open_project, running_time, shift_click }
import ../rules/fixtures { boat, dark_night, story_from, tightened_story }

with test_tabs

const whole = "We lost, um, the boat, you know, that night."

fn quoted(position: Int) -> Text { css("#quoted-{position}") }

fn struck_in(tab: BrowserTab) -> Text { tab.texts(css(".quoted.struck")).join(" ") }

fn timing(tab: BrowserTab) -> Text { tab.texts(css(".timing")).join("") }

fn click_through(tab: BrowserTab, first: Int, last: Int, button: Str) {
  tab.click(quoted(first))
  if last != first { tab.click(quoted(last)) }
  tab.click(button)
}

test "words are struck and restored by clicking, and the length follows" {
  set_time_limit(120s)
  tab = open_project(story_from([boat], [whole]))
  tab.click("Trim or label")
  expect tab.is_disabled("Strike") and tab.is_disabled("Restore")
  click_through(tab, 2, 2, "Strike")
  expect timing(tab) == "~0:08 at 0:10 – 0:19"
  click_through(tab, 5, 6, "Strike")
  expect struck_in(tab) == "um, you know," and timing(tab) == "~0:06 at 0:10 – 0:19"
  tab.click("Save")
  expect tab.texts(css(".part del")) == ["um,", "you know,"] and running_time(tab) == "~0:06"

  tab.click("Trim or label")
  click_through(tab, 8, 0, "Restore")
  tab.click("Save")
  expect running_time(tab) == "0:09" and notices_in(tab) == []
  tab.click("Undo")
  expect tab.texts(css(".part del")) == ["um,", "you know,"]
  tab.click("Undo")
  expect tab.count(css(".part del")) == 0 and clips_in(tab) == [whole]
}

test "a stretch is struck by dragging, in every clip of the quote" {
  tab = open_project(story_from([boat], [whole, whole]))
  tab.click("Quotes")
  tab.click(css(".quote .link"))
  tab.hover(quoted(6))
  tab.pointer_down()
  for position in [5, 4] { tab.hover(quoted(position)) }
  tab.pointer_up()
  tab.hover(quoted(1))
  tab.click("Strike")
  tab.click("Save")
  expect tab.texts(css(".part del")) == ["boat, you know,", "boat, you know,"]
}

test "the keyboard strikes and restores, and stays inside the quote" {
  tab = open_project(story_from([boat], ["lost, um, the boat, you know, that"]))
  tab.click("Trim or label")
  expect tab.is_focused(css("#striker"))
  for key in ["left", "left", "right", "space"] { tab.press(key) }
  expect struck_in(tab) == "um,"
  for key in ["right", "right", "shift+right", "shift+right", "delete"] { tab.press(key) }
  expect struck_in(tab) == "um, boat, you know,"
  for key in ["left", "left", "space"] { tab.press(key) }
  expect struck_in(tab) == "um, you know,"
  expect tab.texts(css(".striking [role=status]")) == ["Kept: boat,"]
  for key in ["shift+down", "space"] { tab.press(key) }
  expect struck_in(tab) == "um, boat, you know, that"
}

test "struck words at an edge are trimmed off and forgotten, and one word has to be kept" {
  set_time_limit(120s)
  tab = open_project(tightened_story())
  tab.click("Trim or label")
  click_through(tab, 0, 1, "Strike")
  expect timing(tab) == "~0:04 at ~0:13 – 0:19"
  tab.click("Save")
  expect clips_in(tab) == ["the boat, you know, that night."]
  expect notices_in(tab) == ["Starts midsentence.", "Shortened."]

  tab.click("Trim or label")
  tab.click("Start a word earlier")
  expect tab.texts(quoted(2)) == ["um,"] and struck_in(tab) == "you know,"
  click_through(tab, 2, 8, "Strike")
  expect tab.is_disabled("Save") and timing(tab) == "Restore a word to save this quote."
  tab.press_in("Note", "enter")
  expect tab.count(css("dialog")) == 1
  click_through(tab, 4, 4, "Restore")
  tab.click("Save")
  expect clips_in(tab) == ["boat,"]
}

test "a strike stays on its words while an edge is moved past it and back" {
  tab = open_project(tightened_story())
  tab.click("Trim or label")
  tab.click(quoted(0))
  for _ in 0..4 { tab.click("Start a word later") }
  expect struck_in(tab) == "you know," and tab.is_disabled("Strike")
  for _ in 0..4 { tab.click("Start a word earlier") }
  expect struck_in(tab) == "um, you know,"
  tab.click("Cancel")
  expect tab.count(css("dialog")) == 0
}

test "strikes stay through renaming, a reload and a saved file" {
  set_time_limit(120s)
  tab = open_project(tightened_story())
  open_correction(tab)
  tab.type("Name for ANN", "Jo")
  tab.click("Save")
  expect tab.texts(css(".part del")) == ["um,", "you know,"]
  tab.reload()
  expect tab.texts(css(".part del")) == ["um,", "you know,"]
  tab.click("File")
  tab.click("Save to a file")
  tab.add_file("story.json", "application/json", tab.downloads()[0].text().bytes)
  tab.click("Remove Clip 1")
  tab.click("File")
  tab.type(css("input[type=file]"), "story.json")
  tab.click("Replace")
  expect tab.texts(css(".part .names, .part del")) == ["JO", "um,", "you know,"]
}

test "a click with Shift extends a selection in the quote's form" {
  tab = open_project(story_from([dark_night], ["We lost the boat. It was dark."]))
  for target in ["Trim or label", quoted(1), quoted(2)] { tab.click(target) }
  shift_click(tab, quoted(5))
  expect tab.texts(css(".quoted.selected")).join(" ") == "lost the boat. It was"
}

test "two clicks on a word take its sentence, and striking the last one leaves no notice" {
  tab = open_project(story_from([dark_night], ["We lost the boat. It was dark."]))
  for target in ["Trim or label", quoted(5), quoted(5)] { tab.click(target) }
  expect tab.texts(css(".quoted.selected")).join(" ") == "It was dark."
  for name in ["Strike", "Save"] { tab.click(name) }
  expect clips_in(tab) == ["We lost the boat."] and notices_in(tab) == []
  expect tab.texts(css(".part .in-and-out")) == ["0:00 – ~0:04"]
}
