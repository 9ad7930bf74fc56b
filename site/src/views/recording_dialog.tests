import test_tabs { css, open_tab, role }
import ../helpers {
  clips_in, notices_in, open_correction, open_project, open_story, selected, word,
}
import ../rules/fixtures {
  harbor, kitchen, recorded_call, recording_of, boat, story_from, tightened_story,
}
import ../rules/project { Project }

with test_tabs

test "a pasted transcript is described, and refused until its stamps are in order" {
  tab = open_project(Project())
  tab.click("Add a transcript")
  expect tab.is_disabled("Save")
  tab.type(css(".source"), "[2:00] Al: Hi.\n[1:10] Bo: Oh, hi.")
  expect tab.has_text(role(:alert), "On line 2, the time goes back from 2:00 to 1:10.")
  expect tab.is_disabled("Save")
  tab.type(css(".source"), "[2:00] Al: Hi.\n[2:10] Bo: Oh, hi.")
  expect tab.texts(css(".outcome")) == ["3 words, spoken by AL, BO. 2 stamps, from 2:00 to 2:10."]
  tab.click("Save")
  tab.reload()
  expect tab.texts(css(".word")) == ["Hi.", "Oh,", "hi."]
}

test "a range that ends before it starts is refused, with its line" {
  tab = open_project(Project())
  tab.click("Add a transcript")
  tab.type(css(".source"), "[0:10 - 0:05] Ann: Hello.")
  expect tab.is_disabled("Save")
  expect tab.has_text(role(:alert), "On line 1, the time goes back from 0:10 to 0:05.")
  tab.type(css(".source"), "[0:10 - 0:15] Ann: Hello.")
  expect tab.texts(css(".outcome")) == ["1 word, spoken by ANN. 2 stamps, from 0:10 to 0:15."]
}

test "the form lists everyone on a recorded call" {
  tab = open_project(Project())
  tab.click("Add a transcript")
  tab.type(css(".source"), recorded_call)
  expect tab.texts(css(".outcome"))
    == ["10 words, spoken by ANN LEE, TOM BAKER, JO PARK (SHE/HER). 4 stamps, from 0:03 to 0:11."]
}

test "the form points out a name that it took for speech" {
  tab = open_project(Project())
  tab.click("Add a transcript")
  tab.type(css(".source"), "Tom: Hi.\nAnn: I saw it.\nTOM (laughing): I sank it.")
  expect tab.has_text(css("dialog"), "“TOM (laughing):” on line 3")
  tab.type(css(".source"), "Tom: Hi.\nAnn: I saw it.\nTOM: (laughing) I sank it.")
  expect not tab.has_text(css("dialog"), "on line")
}

test "the form names a recording that has the same words, and still saves" {
  var made = Project()
  made.add_recording(1, recording_of("ann.wav", "[0:10] Ann: We lost the boat. [0:12]"))
  tab = open_project(made)
  open_correction(tab)
  expect not tab.has_text(css("dialog"), "same words")
  tab.click("Cancel")

  tab.click("Add a transcript")
  tab.type(css(".source"), "Ann: We lost the oar.")
  expect not tab.has_text(css("dialog"), "same words")
  tab.type(css(".source"), "Ann Lee: We lost the boat.")
  expect tab.has_text(css("dialog"), "This has the same words as ann.wav.")
  tab.click("Save")
  expect tab.texts(css("option")) == ["ann.wav", "Recording"]
}

test "a file fills the form, and Escape asks before losing it" {
  tab = open_story([])
  tab.add_file("harbor.wav.txt", "text/plain", "Al: Hello.".bytes)
  tab.add_file("notes.docx", "application/zip", [0xff, 0xfe, 0xfd])
  tab.click("Add a transcript")
  tab.drop_files(css(".source"), ["harbor.wav.txt"])
  tab.drop_files(css(".source"), ["notes.docx"])
  expect tab.has_text(role(:alert), "isn’t plain text")
  tab.press("escape")
  tab.click("Keep editing")
  tab.click("Save")
  tab.type("Recording", "harbor.wav (2)")
  expect tab.texts(css(".word")) == ["Hello."]
}

test "a correction shows the quotes that it would change, and drops the selection" {
  tab = open_story(["tea is ready.", "Sit down."])
  tab.type("Recording", "kitchen.wav")
  tab.click(word(5))
  tab.click("This transcript")
  tab.click("Correct or rename")
  tab.type(css(".source"), kitchen.replace("The tea", "Soup"))
  expect tab.texts(css(".changed-quotes del, .changed-quotes ins")) == ["tea", "Soup"]
  tab.click("Save and change 1 quote")
  expect clips_in(tab) == ["Soup is ready.", "Sit down."] and selected(tab) == ""
}

test "a correction shows a change to struck words, and says which they are" {
  tab = open_project(tightened_story())
  open_correction(tab)
  tab.type(css("dialog .source"), boat.replace("We", "Listen. We"))
  expect tab.count(css(".changed-quotes")) == 0
  tab.type(css("dialog .source"), boat.replace("you", "you all"))
  expect tab.has_text(css(".changed-quotes"), "the boat, [struck: you all know,] that night.")
  expect tab.texts(css(".changed-quotes ins")) == ["all"]
  tab.click("Save and change 1 quote")
  expect tab.has_text(css(".part"), "“you all know,”")
}

test "a quote follows a correction to both its stamp and a word, and its neighbor stays" {
  source = "[0:10] Ann: We lost the bolt.\n[0:20] Tom: And then? [0:22]"
  tab = open_project(story_from([source], ["We lost the bolt.", "And then?"]))
  open_correction(tab)
  tab.type(css("dialog .source"), source.replace("0:10", "0:12").replace("bolt.", "boat."))
  tab.click("Save and change 1 quote")
  expect clips_in(tab) == ["We lost the boat.", "And then?"]
  expect tab.texts(css(".part .in-and-out")) == ["0:12 – 0:20", "0:20 – 0:22"]
}

test "removing a transcript takes its clips, and can be undone" {
  tab = open_story(["It was cold.", "Sit down."])
  tab.click("This transcript")
  tab.click("Remove transcript")
  tab.click("Remove")
  expect clips_in(tab) == ["Sit down."] and tab.texts(word(1)) == ["tea"]
  tab.click("Undo")
  expect clips_in(tab) == ["It was cold.", "Sit down."]
}

test "giving a recording a later date reveals a reversal" {
  tab = open_story(["It was cold.", "Sit down."])
  expect notices_in(tab) == ["Two recordings joined."]
  tab.click("This transcript")
  tab.click("Correct or rename")
  expect tab.value(css("input[type=date]")) == "2026-05-01"
  tab.type(css("input[type=date]"), "2026-05-03")
  tab.click("Save")
  expect notices_in(tab) == ["Order reversed."]
}

test "a form that was left open says that another tab has since corrected its transcript" {
  set_time_limit(120s)
  (first, second) = (open_story([]), open_tab("/"))
  for tab in [first, second] {
    tab.click("This transcript")
    tab.click("Correct or rename")
  }

  second.type(css(".source"), harbor.replace("young", "at ten"))
  expect not first.has_text(css("dialog"), "Another tab has changed")
  second.click("Save")
  expect first.has_text(css("dialog"), "Another tab has changed")
}

test "corrections that aren't saved yet aren't lost to a reload or a file without a question" {
  set_time_limit(120s)
  tab = open_story([])
  tab.add_file("other.txt", "text/plain", "Al: Hello.".bytes)
  tab.click("This transcript")
  tab.click("Correct or rename")
  corrected = harbor.replace("young", "at ten")
  tab.type(css(".source"), corrected)
  tab.drop_files(css(".source"), ["other.txt"])
  expect tab.value(css(".source")) == corrected
  tab.click("Keep editing")
  tab.reload()
  expect tab.browser_messages() == ["Leave site?"]
}
