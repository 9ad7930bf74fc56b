import test_tabs { css }
import ../helpers { clips_in, notices_in, open_project, open_story, running_time }
import ../rules/fixtures { story_from, tightened_story }

with test_tabs

test "each part shows its start and length, which add up to the running time" {
  tab = open_story(["The tea is ready. Sit down.", ">one two three four five", "It was cold."])
  expect tab.texts(css(".starts-at")) == ["0:00", "0:06", "~0:08"]
  expect tab.texts(css(".part .length")) == ["0:06", "~0:02", "~0:03"]
  expect tab.texts(css(".part .in-and-out")) == ["1:00 – 1:06", "~0:07 – 0:10"]
  expect running_time(tab) == "~0:11"

  tab.click("Add sound")
  expect tab.is_focused("Sound 4")
  tab.type("Sound 4 in seconds", "60")
  tab.type("Target length", "1")
  tab.press("enter")
  expect running_time(tab) == "~1:11" and tab.texts(css(".margin")) == ["~0:11 over"]
}

test "moving a clip ahead of an earlier one is flagged until it's undone" {
  tab = open_story(["I started young.", "It was cold."])
  expect notices_in(tab) == []
  tab.press_in("Move Clip 1", "space")
  tab.press("down")
  tab.press("space")
  expect clips_in(tab) == ["It was cold.", "I started young."]
  expect notices_in(tab) == ["Order reversed."]
  tab.click("Undo")
  expect notices_in(tab) == []
}

test "narration mends a distant join once it has words" {
  tab = open_story(["It was cold.", "Now I am tired."])
  tab.click("What’s left out")
  expect tab.texts(css(".skipped")) == ["I loved it anyway. And now?"]
  tab.click("Add narration between")
  expect tab.is_focused("Narration 2") and notices_in(tab) == ["Distant remarks joined."]
  tab.type("Narration 2", "That was long ago.")
  expect notices_in(tab) == []
  tab.click("Remove Narration 2")
  expect notices_in(tab) == ["Distant remarks joined."]
}

test "narration doesn't hide a reversal" {
  tab = open_story(["It was cold.", "I started young."])
  tab.click("Insert above Clip 2")
  tab.click("Narration above")
  tab.type("Narration 2", "Even so.")
  expect notices_in(tab) == ["Order reversed."]
}

test "each end of a cut sentence can be put back" {
  tab = open_story(["loved it"])
  expect notices_in(tab) == ["Starts midsentence.", "Ends midsentence."]
  tab.click("Let it finish")
  expect clips_in(tab) == ["loved it anyway."]
  tab.click("Start at its beginning")
  expect clips_in(tab) == ["I loved it anyway."] and notices_in(tab) == []
}

test "a sentence that began before an interruption has no button to put its start back" {
  source = "Ann: I would never,\nTom: Mm-hm.\nAnn: have taken it."
  tab = open_project(story_from([source], ["taken it."]))
  tab.click("Start at its beginning")
  expect clips_in(tab) == ["have taken it."] and notices_in(tab) == ["Starts midsentence."]
  expect not tab.is_visible("Start at its beginning")
}

test "a cut at a strike has no button to add words that the next or last clip plays" {
  lines = ["We lost", `the {boat. Then} Tom`, "swam home."]
  tab = open_project(story_from(["Ann: We lost the boat. Then Tom swam home."], lines))
  expect notices_in(tab) == ["Starts midsentence.", "Ends midsentence.", "Shortened."]
  expect not tab.is_visible("Start at its beginning") and not tab.is_visible("Let it finish")
  for name in ["Remove Clip 3", "Remove Clip 1"] { tab.click(name) }
  for name in ["Start at its beginning", "Let it finish"] { tab.click(name) }
  expect tab.texts(css(".notice")) == [
    "Starts midsentence. The sentence begins before “Tom”",
    "Ends midsentence. The sentence isn’t over at “the”",
    "Shortened. A strike skips ~0:01 of tape: “boat. Then”",
  ]
}

test "a cut beside an interruption says whose sentence it is" {
  source = "Ann: I would never,\nTom: Mm-hm.\nAnn: have taken it.\nJo: You,\nTom: Oh.\nJo: I know."
  tab = open_project(story_from([source], ["I would never,", "Mm-hm.", ">So", "Oh. I know."]))
  expect tab.texts(css(".notice")) == [
    "Ends midsentence. ANN’s sentence isn’t over at “never,”",
    "Starts midsentence. JO’s sentence begins before “I”",
  ]
}

test "an exchange names each speaker" {
  expect clips_in(open_story(["And now? Now I am tired."])) == ["TOM And now? ANN Now I am tired."]
}

test "the story and the list of quotes cross out struck words" {
  tab = open_project(tightened_story())
  expect clips_in(tab) == ["We lost, um, the boat, you know, that night."]
  expect tab.texts(css(".part del")) == ["um,", "you know,"]
  expect notices_in(tab) == ["Shortened.", "Shortened."] and tab.is_visible("No warnings")
  expect running_time(tab) == "~0:06"
  tab.click("Quotes")
  expect tab.texts(css(".quote del")) == ["um,", "you know,"]
  expect tab.texts(css(".quote header .time")) == ["~0:06"]
}

test "a speaker who's struck out is crossed out, and isn't among the clip's" {
  source = "Ann: I would never,\nTom: Mm-hm.\nAnn: have taken it."
  tab = open_project(story_from([source], [`I would {never, Mm-hm.} have taken it.`]))
  expect tab.texts(css(".part del")) == ["never,", "TOM:", "Mm-hm."]
  expect tab.texts(css(".part .names")) == ["ANN"]
}

test "an empty story says how to begin" {
  tab = open_story([])
  expect tab.is_visible("Nothing in the story yet") and running_time(tab) == "0:00"
}

test "a clip is dragged by its handle" {
  tab = open_story(["I started young.", "It was cold.", "Sit down."])
  tab.hover("Move Clip 3")
  tab.pointer_down()
  for y in [150.0, 60.0, 5.0] { tab.point_at(css(".story"), 20.0, y) }
  tab.pointer_up()
  expect clips_in(tab) == ["Sit down.", "I started young.", "It was cold."]
}

test "a sound keeps its length if what's typed isn't one" {
  tab = open_story([])
  tab.click("Add sound")
  for typed in ["-4", "long", ""] {
    tab.type("Sound 1 in seconds", typed)
    tab.press("enter")
    expect running_time(tab) == "0:05"
  }
}
