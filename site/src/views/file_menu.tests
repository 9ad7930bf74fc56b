import test_tabs { css, open_tab }
import ../helpers { clips_in, open_story }

with test_tabs

test "the untouched sample gives way without a question" {
  tab = open_tab("/")
  tab.click("Start your own")
  tab.reload()
  expect tab.is_visible("Start with your tape") and clips_in(tab) == []
}

test "a story is saved to a file, replaced, and opened again" {
  tab = open_story(["Sit down."])
  tab.click("File")
  tab.click("Save to a file")
  tab.add_file("mine.json", "application/json", tab.downloads()[0].body)
  for answer in ["Cancel", "Replace"] {
    expect clips_in(tab) == ["Sit down."]
    tab.click("File")
    tab.click("New story")
    tab.click(answer)
  }

  expect clips_in(tab) == []

  tab.click("File")
  tab.type(css("input[type=file]"), "mine.json")
  expect clips_in(tab) == ["Sit down."]
}

test "another kind of file changes nothing" {
  tab = open_story(["Sit down."])
  tab.add_file("other.json", "application/json", "\{}".bytes)
  tab.click("File")
  tab.type(css("input[type=file]"), "other.json")
  expect tab.is_visible("That isn’t a story that was saved from this page.")
  expect clips_in(tab) == ["Sit down."]
}
