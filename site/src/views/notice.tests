import test_tabs { BrowserTab, css, open_tab }
import ../helpers { clips_in, notices_in, open_project, running_time, word }
import ../rules/fixtures { hesitant_story, story_from, talked_across, winter_story, with_accepted }

with test_tabs

fn count_at_top(tab: BrowserTab) -> Text { tab.texts(css(".warnings")).join("") }

fn folded_lines(tab: BrowserTab) -> List<Text> { tab.texts(css(".accepted > summary")) }

// The script, the pull list and its spreadsheet.
fn exports_of(tab: BrowserTab) -> List<Text> {
  earlier = tab.downloads().size
  for name in ["Script", "Download", "Pull list", "Download", "CSV", "Story"] { tab.click(name) }
  tab.downloads()[earlier..].map(file => file.text())
}

test "accepting folds a clip's notices away, and taking it back leaves all as it was" {
  set_time_limit(120s)
  tab = open_project(hesitant_story())
  both: List<Text> = ["Starts midsentence.", "Shortened."]
  expect notices_in(tab) == both and count_at_top(tab) == "1 warning"
  expect tab.count(css(".block.flagged")) == 1
  before = exports_of(tab)

  tab.click("Accept Clip 1")
  expect notices_in(tab) == [] and folded_lines(tab) == ["2 notices accepted"]
  expect count_at_top(tab) == "No warnings" and tab.count(css(".block.flagged")) == 0
  expect not tab.is_visible("Accept Clip 1") and running_time(tab) == "~0:04"
  after = exports_of(tab)
  expect after[0] == before[0].replace("\n  ! ", "\n  OK ") and after[0] != before[0]
  expect after[1..] == before[1..]

  tab.click("2 notices accepted")
  expect notices_in(tab) == both
  tab.click("Take back acceptance of Clip 1")
  expect notices_in(tab) == both and folded_lines(tab) == []
  expect count_at_top(tab) == "1 warning" and exports_of(tab) == before
}

test "a join is accepted by the keyboard alone, and the count no longer goes to it" {
  tab = open_project(winter_story())
  expect not tab.is_visible("Accept Clip 1") and count_at_top(tab) == "2 warnings"
  tab.press_in("2 warnings", "enter")
  for _ in 0..8 {
    if not tab.is_focused("Accept Clip 2") { tab.press("tab") }
  }

  tab.press("enter")
  expect tab.is_focused("1 notice accepted") and notices_in(tab) == ["Ends midsentence."]
  expect tab.texts(css(".block.flagged")) == ["3 ANN"]
  for _ in 0..3 {
    tab.click("1 warning")
    expect tab.texts(css(".part:focus .words")) == ["Then we left"]
  }

  tab.press_in("1 notice accepted", "enter")
  expect notices_in(tab) == ["Distant remarks joined.", "Ends midsentence."]
  tab.press_in("Take back acceptance of Clip 2", "space")
  expect tab.is_focused("Accept Clip 2") and count_at_top(tab) == "2 warnings"
}

test "a clip stays accepted as narration is added, moved and rewritten, and it's labeled" {
  set_time_limit(120s)
  tab = open_project(with_accepted(winter_story(), [2]))
  tab.click("Add narration")
  tab.type("Narration 4", "That winter.")
  tab.press_in("Move Narration 4", "space")
  for key in ["up", "up", "up", "space"] { tab.press(key) }
  expect count_at_top(tab) == "1 warning"
  tab.type("Narration 1", "That spring.")
  tab.click(css("#part-5 footer .link"))
  tab.type("Labels", "apology")
  tab.press("enter")
  tab.click("Save")
  expect tab.texts(css("#part-5 .label")) == ["apology"] and count_at_top(tab) == "1 warning"
  tab.click("1 notice accepted")
  expect tab.texts(css("#part-5 .cue b")) == ["3"]
  expect tab.texts(css(".accepted .finding")) == [
    "Distant remarks joined. This sounds continuous with clip 2, but skips 0:37 of tape (5 words).",
  ]
}

test "accepting is undone and redone, and lasts through a reload and a file" {
  set_time_limit(120s)
  tab = open_project(winter_story())
  tab.click("Accept Clip 2")
  tab.click("Undo")
  expect count_at_top(tab) == "2 warnings"
  tab.click("Redo")
  expect count_at_top(tab) == "1 warning"
  tab.reload()
  expect count_at_top(tab) == "1 warning" and folded_lines(tab) == ["1 notice accepted"]
  tab.click("File")
  tab.click("Save to a file")

  other = open_tab("/", browser: "laptop")
  other.add_file("mine.json", "application/json", tab.downloads()[0].body)
  other.click("File")
  other.type(css("input[type=file]"), "mine.json")
  expect count_at_top(other) == "1 warning" and folded_lines(other) == ["1 notice accepted"]
}

test "a file from before clips could be accepted opens with nothing accepted" {
  tab = open_tab("/")
  tab.add_file("old.json", "application/json", fixtures.winter_file.bytes)
  tab.click("File")
  tab.type(css("input[type=file]"), "old.json")
  expect clips_in(tab) == ["I took it.", "I’m sorry.", "Then we left"]
  expect count_at_top(tab) == "2 warnings" and folded_lines(tab) == []
}

test "a notice that's new shows beside the folded ones, until the clip is accepted again" {
  tab = open_project(with_accepted(winter_story(), [3]))
  tab.click("Remove Clip 2")
  expect notices_in(tab) == ["Distant remarks joined."] and count_at_top(tab) == "1 warning"
  expect folded_lines(tab) == ["1 notice accepted"]
  tab.click("Accept Clip 2")
  expect folded_lines(tab) == ["2 notices accepted"] and count_at_top(tab) == "No warnings"
}

test "each cut sentence has its own notice, and only the one at the clip's edge can be mended there" {
  tab = open_project(with_accepted(story_from([talked_across], ["go on."]), [1]))
  for target in [word(6), word(8), "Add to story"] { tab.click(target) }
  expect count_at_top(tab) == "1 warning" and folded_lines(tab) == ["1 notice accepted"]
  expect tab.texts(css(".finding")) == ["Starts midsentence. ANN’s sentence begins before “take”"]
  expect not tab.is_visible("Start at its beginning")
  tab.click("Accept Clip 1")
  expect count_at_top(tab) == "No warnings"
  tab.click("2 notices accepted")
  tab.click("Start at its beginning")
  expect clips_in(tab) == ["Sorry, go on.", "take the money."] and count_at_top(tab) == "1 warning"
}

test "a strike takes the acceptance back, and Undo brings it again" {
  tab = open_project(with_accepted(hesitant_story(), [1]))
  for target in ["Trim or label", css("#quoted-4"), "Strike", "Save"] { tab.click(target) }
  expect notices_in(tab) == ["Starts midsentence.", "Shortened."] and folded_lines(tab) == []
  tab.click("Undo")
  expect folded_lines(tab) == ["2 notices accepted"]
}

test "two tabs each accept a clip, and both keep both" {
  (first, second) = (open_project(winter_story()), open_tab("/"))
  first.click("Accept Clip 2")
  second.click("Accept Clip 3")
  expect count_at_top(first) == "No warnings" and count_at_top(second) == "No warnings"
}

test "mending an accepted cut leaves no notice and no folded line" {
  tab = open_project(story_from(["[0:00] Ann: Then we left the island. [0:05]"], ["Then we left"]))
  for name in ["Accept Clip 1", "1 notice accepted", "Let it finish"] { tab.click(name) }
  expect clips_in(tab) == ["Then we left the island."]
  expect tab.texts(css(".part .in-and-out")) == ["0:00 – 0:05"]
  expect notices_in(tab) == [] and folded_lines(tab) == [] and count_at_top(tab) == "No warnings"
}
