import test_tabs { css, open_tab }
import ../helpers { clips_in, open_project, open_story }
import ../rules/fixtures {
  harbor, kitchen, story_from, tightened_story, winter_story, with_accepted,
}
import ../rules/rundown

with test_tabs

test "the script is shown, downloaded and copied with its warnings" {
  tab = open_story([">Come in.", "The tea is"])
  tab.click("Script")
  expect tab.texts(css(".line")) == [
    "1 0:00 Come in.",
    "2 ~0:01 ANN kitchen.wav, 1:00 – ~1:03 The tea is Ends midsentence. The sentence isn’t over at “is”",
  ]
  tab.click("Download")
  tab.click("Copy")
  file = tab.downloads()[0]
  expect file.name == "Untitled story - script.txt" and tab.copied() == file.text()
  expect file.text().contains("ANN: The tea is\n  ! Ends midsentence.")
}

test "the pull list has each recording's clips in tape order" {
  tab = open_story(["Sit down.", "Now I am tired.", "It was cold."])
  tab.click("Pull list")
  expect tab.texts(css("h3")) == ["harbor.wav 2 clips, ~0:07", "kitchen.wav 1 clip, ~0:02"]
  expect tab.texts(css("tr:has(.words)")) == [
    "3 ~0:07 0:10 It was cold. ANN, between 0:00 and 0:10.",
    "2 5:00 ~5:04 Now I am tired. ANN, between 5:00 and 5:08.",
    "1 ~1:04 1:06 Sit down. ANN, between 1:00 and 1:06.",
  ]
  tab.click("Download")
  tab.click("CSV")
  files = tab.downloads()
  expect files[0].text().contains("Clip 3: ~0:07 to 0:10")
  expect files[1].name.ends_with(".csv") and files[1].text().contains("~0:00:07")
}

test "both sheets give the kept words, and mark each strike" {
  tab = open_project(tightened_story())
  tab.click("Script")
  expect tab.texts(css(".line .words")) == ["We lost, // the boat, // that night."]
  expect tab.texts(css(".tape > .words ~ small")) == [
    "Shortened. A strike skips ~0:01 of tape: “um,”",
    "Shortened. A strike skips ~0:02 of tape: “you know,”",
  ]
  tab.click("Pull list")
  expect tab.texts(css("tr .words")) == ["We lost, // the boat, // that night."]
  expect tab.texts(css(".strike"))
    == ["Strike ~0:12 to ~0:13 um,", "Strike ~0:15 to ~0:17 you know,"]
}

test "a long clip's strike is still marked where the pull list leaves out its middle" {
  half = "a b c d e f g h i j k l m n o"
  tab = open_project(story_from(["{half} um {half}"], [half + ` {um} ` + half]))
  tab.click("Pull list")
  expect tab.texts(css("tr .words")) == ["a b c d e f … j k l m n o // a b c d e f … j k l m n o"]
}

test "a printout has the whole script and nothing else" {
  tab = open_tab("/")
  tab.click("Script")
  expect tab.is_visible("Recording") and tab.is_visible("Download")
  tab.set_printing(true)
  expect not tab.is_visible("Recording") and not tab.is_visible("Download")
  expect tab.bounding_box(css("main")).height >= tab.bounding_box(css(".document")).height
}

// No claim says what a view draws, so this holds the page to the rows that the claims are about.
test "the story and the script's sheet show every kind of notice, and every time with its mark" {
  made = story_from(
    [harbor, kitchen, "[0:00] Jo: One.\nAl: Why?\nJo: [0:02] Two. [9:00]"],
    [
      "I started young.", "I loved it anyway.", "Now I am tired.", "Sit down.", ">So", "was cold.",
      "I started", "One.", "Two.",
    ],
  )
  rows = rundown.of(made)
  notices = rows.flat_map(row => row.notices)
  expect Set.of(notices.map(notice => (notice.severity, notice.title))).size == 10
  findings = notices.map(notice => "{notice.title}. {notice.detail}")
  clips = rows.filter_map(row => if row.part is :clip(clip) { some(clip) } else { none })
  times = clips.map(clip => "{clip.start.text()} – {clip.end.text()}")

  tab = open_project(made)
  expect tab.texts(css(".part .finding")) == findings
  expect tab.texts(css(".part .in-and-out")) == times
  expect tab.texts(css(".part .starts-at")) == rows.map(row => row.starts_at.text())
  expect tab.texts(css(".part .length")) == rows.map(row => row.length.text())
  expect clips_in(tab) == clips.map(clip => clip.text())

  tab.click("Script")
  expect tab.texts(css(".tape > .words ~ small")) == findings
  expect tab.count(css(".tape > .flag")) == notices.count(notice => notice.is_warning())
  expect tab.texts(css(".line .in-and-out")) == times
  expect tab.texts(css(".line .words")) == clips.map(clip => clip.text())
}

test "the story and the script's sheet show every kind of notice that a strike can get" {
  source = "Ann: I did not go. Well.\nTom: Why?\nAnn: It rained. [0:05] Um. [0:40] Hard."
  tab = open_project(story_from([source], [`I did {not} go. Well. {Why?} It rained. {Um.} Hard.`]))
  findings: List<Text> = [
    "Shortened. A strike skips ~0:00 of tape: “not”",
    "Meaning may change. Without “not” this may say something else.",
    "Someone else spoke in between. What follows may answer another question, since a strike skips ~0:00 of tape: “Why?”",
    "Distant remarks joined. This sounds continuous, but a strike skips 0:35 of tape: “Um.”",
  ]
  expect tab.texts(css(".part .finding")) == findings and tab.is_visible("3 warnings")
  tab.click("Script")
  expect tab.texts(css(".tape > .words ~ small")) == findings
  expect tab.count(css(".tape > .flag")) == 3
}

test "on the sheet and the printout, an accepted notice begins with OK and isn't red" {
  tab = open_project(with_accepted(winter_story(), [2]))
  distant =
    "Distant remarks joined. This sounds continuous with clip 1, but skips 0:37 of tape (5 words)."
  cut = "Ends midsentence. The sentence isn’t over at “left”"
  tab.click("Script")
  tab.click("Download")
  expect tab.downloads()[0].text().contains("ANN: I’m sorry.\n  OK {distant}\n")
  expect tab.downloads()[0].text().ends_with("ANN: Then we left\n  ! {cut}\n")
  for is_printing in [false, true] {
    tab.set_printing(is_printing)
    expect tab.texts(css(".tape > .words ~ small")) == ["OK {distant}", cut]
    expect tab.texts(css(".tape > .flag")) == [cut]
  }
}
