import test_tabs { css, open_tab }
import ../helpers { clips_in, open_story, store_story }
import ../rules/fixtures { first_version_file, recorded_call, stamps_after_names }

with test_tabs

test "the untouched sample gives way without a question" {
  tab = open_tab("/")
  tab.click("Start your own")
  tab.reload()
  expect tab.is_visible("Start with your tape") and clips_in(tab) == []
}

test "a story is saved to a file, replaced, and opened again" {
  tab = open_story(["Sit down."])
  tab.click("File")
  tab.click("Save to a file")
  tab.add_file("mine.json", "application/json", tab.downloads()[0].body)
  for answer in ["Cancel", "Replace"] {
    expect clips_in(tab) == ["Sit down."]
    tab.click("File")
    tab.click("New story")
    tab.click(answer)
  }

  expect clips_in(tab) == []

  tab.click("File")
  tab.type(css("input[type=file]"), "mine.json")
  expect clips_in(tab) == ["Sit down."]
}

test "another kind of file changes nothing" {
  tab = open_story(["Sit down."])
  tab.add_file("other.json", "application/json", "\{}".bytes)
  tab.click("File")
  tab.type(css("input[type=file]"), "other.json")
  expect tab.is_visible("That isn’t a story that was saved from this page.")
  expect clips_in(tab) == ["Sit down."]
}

const old_clips: List<Text> = ["We swam home.", "Was it far?", "I saw him."]

fn old_story() -> Text {
  first_version_file([stamps_after_names, recorded_call], [(1, 7, 10), (1, 11, 14), (2, 12, 15)])
}

test "a story that version 1 left in the browser keeps its clips, and again once it's saved" {
  tab = open_tab("/")
  store_story(tab, old_story())
  tab.reload()
  expect clips_in(tab) == old_clips
  tab.type("Story title", "Tides")
  tab.reload()
  expect tab.value("Story title") == "Tides" and clips_in(tab) == old_clips
}

test "a file from version 1 keeps its clips, and again once it's saved" {
  tab = open_tab("/")
  tab.add_file("old.json", "application/json", old_story().bytes)
  tab.click("File")
  tab.type(css("input[type=file]"), "old.json")
  expect clips_in(tab) == old_clips
  tab.click("File")
  tab.click("Save to a file")

  other = open_tab("/", browser: "laptop")
  other.add_file("new.json", "application/json", tab.downloads()[0].body)
  other.click("File")
  other.type(css("input[type=file]"), "new.json")
  expect clips_in(other) == old_clips
}

test "a story that the second edition left in the browser keeps its clips" {
  tab = open_tab("/")
  store_story(tab, fixtures.second_edition_file)
  tab.reload()
  expect clips_in(tab) == fixtures.saved_clips
  tab.type("Story title", "Bells")
  tab.reload()
  expect tab.value("Story title") == "Bells" and clips_in(tab) == fixtures.saved_clips
}
