import test_tabs { css, in_row, open_tab }
import ../helpers { clips_in, open_project, open_story, selected, stored_story }
import ../rules/clips { Quote }
import ../rules/fixtures { quote_of, two_recordings }
import ../rules/saved

with test_tabs

test "quotes are filtered by label and by use, and added from the list" {
  tab = open_tab("/")
  tab.click("Quotes")
  expect tab.count(css(".quote")) == 12
  tab.click("funny")
  expect tab.texts(css(".quote .usage")) == ["Clip 7", "Clip 9"]
  tab.click("Only unused")
  line = "She buys a loaf, looks at the crust, and goes up to add a penny."
  expect tab.texts(css(".quote .words")) == [line]
  tab.click("Add to story")
  expect clips_in(tab).last() == line and tab.is_visible("All of these are in the story already.")
}

test "a quote that was widened to another's words is still added as itself" {
  tab = open_story(["Sit down.", "Sit"])
  tab.click("Let it finish")
  tab.click("Remove Clip 2")
  tab.click("Quotes")
  tab.click(in_row("Add to story", "Trim or label"))
  tab.type("Note", "Kettle behind")
  tab.click("Save")
  tab.click("Add to story")
  expect tab.texts(css(".part .note")) == ["Kettle behind"]
}

test "every button on a quote acts on that quote alone, though others have its words" {
  set_time_limit(120s)
  var made = two_recordings()
  for id in 10..13 {
    made.set_quote(id, Quote {
      ..quote_of(made, "Sit down."),
      labels: ["l{id}"],
      note: "Take {id}",
    })
  }

  tab = open_project(made)
  tab.click("Quotes")
  for id in [11, 12, 10] {
    // The first press is "Add to story", and the second "Add again".
    for _ in 0..2 {
      tab.click(css(".quote:nth-child({id - 9}) header button"))
      made.append(:clip(id))
      expect stored_story(tab) == saved.to_file(made)
    }
  }

  tab.click(css(".quote:nth-child(2) .link"))
  tab.click("Delete quote and 2 clips")
  made.remove_quote(11)
  expect stored_story(tab) == saved.to_file(made)
}

test "a trim only counts once it's saved" {
  tab = open_story(["Sit down."])
  for button in ["Cancel", "Save"] {
    expect clips_in(tab) == ["Sit down."]
    tab.click("Trim or label")
    expect tab.is_disabled("End a word later")
    tab.click("End a word earlier")
    expect tab.is_disabled("End a word earlier") and tab.is_disabled("Start a word later")
    tab.click("Start a word earlier")
    expect tab.texts(css(".timing")) == ["~0:02 at ~1:03 – ~1:05"]
    tab.type("Note", "Kettle behind")
    tab.click(button)
    if button == "Cancel" { tab.click("Discard") }
  }

  expect clips_in(tab) == ["ready. Sit"] and tab.texts(css(".note")) == ["Kettle behind"]
}

test "Escape asks before it loses a note" {
  tab = open_story(["Sit down."])
  tab.click("Trim or label")
  tab.type("Note", "Kettle behind")
  tab.press("escape")
  expect tab.is_visible("Discard what you’ve entered?")
  tab.click("Keep editing")
  tab.click("Save")
  expect tab.texts(css(".note")) == ["Kettle behind"]
}

test "a form whose changes were all taken back closes at once" {
  tab = open_story(["Sit down."])
  tab.click("Trim or label")
  for button in ["Start a word earlier", "Start a word later"] { tab.click(button) }
  tab.type("Labels", "home")
  tab.press("enter")
  tab.click("Remove: home")
  tab.click("Cancel")
  expect tab.count(css("dialog")) == 0
}

test "deleting a quote takes each of its clips" {
  tab = open_story(["Sit down.", "And now?", "Sit down."])
  tab.click("Quotes")
  expect tab.texts(css(".usage")) == ["Clip 2", "Clip 1 and 3"]
  tab.click(in_row("Clip 1 and 3", "Trim or label"))
  tab.click("Delete quote and 2 clips")
  expect clips_in(tab) == ["And now?"]
  tab.click("Undo")
  expect clips_in(tab).size == 3 and tab.count(css("dialog")) == 0
}

test "a clip leads back to its words, and shows how far into the transcript they are" {
  tab = open_story(["Sit down."])
  (reel, mark) = (tab.bounding_box(css(".reel")), tab.bounding_box(css(".reel span")))
  expect ((mark.x - reel.x) * 6.0 / reel.width).round() == 4.0
  tab.click(css(".source"))
  expect selected(tab) == "Sit down."
}
