import test_tabs { BrowserTab, css, open_tab, role }
import ../helpers { clips_in, notices_in, open_correction, open_project }
import ../rules/fixtures { story_from, two_names }
import ../rules/project { Project }

with test_tabs

fn speakers_in(tab: BrowserTab) -> List<Text> { tab.texts(css(".part .speaker")) }

fn rename(tab: BrowserTab, speaker: Str, name: Str) {
  open_correction(tab)
  tab.type("Name for {speaker}", name)
  tab.click("Save")
}

test "giving one person one name reveals a reversal, and Undo takes it back" {
  tab = open_project(story_from([two_names], ["We swam home.", ">Earlier,", "We lost the boat."]))
  open_correction(tab)
  expect tab.has_text(css("dialog"), "LEE and ANN LEE may be one person.")
  tab.click("Save")
  expect notices_in(tab) == []

  open_correction(tab)
  tab.type("Name for LEE", "ann lee")
  expect tab.texts(css(".outcome"))
    == ["9 words, spoken by ANN LEE, TOM. 4 stamps, from 0:10 to 0:32."]
  expect not tab.has_text(css("dialog"), "may be one person")
  tab.click("Save")
  expect tab.texts(css(".paragraph .speaker")) == ["ANN LEE", "TOM", "ANN LEE"]
  expect notices_in(tab) == ["Order reversed."]
  tab.click("Script")
  expect tab.texts(css(".document .speaker")) == ["ANN LEE", "ANN LEE"]
  tab.click("Story")
  expect tab.texts(css(".part .in-and-out")) == ["0:30 – 0:32", "0:10 – 0:20"]

  tab.click("Undo")
  expect speakers_in(tab) == ["LEE", "ANN LEE"] and notices_in(tab) == []
}

test "a name is for one recording, and lasts through a correction, a reload and a file" {
  set_time_limit(120s)
  sources = ["[0:10] Speaker 1: We lost the boat. [0:12]", "[0:05] Speaker 1: I sank it. [0:07]"]
  speakers: List<Text> = ["SPEAKER 1", "JO PARK (SHE/HER)"]
  tab = open_project(story_from(sources, ["We lost the boat.", "I sank it."]))
  expect notices_in(tab) == ["Two recordings joined."]
  tab.type("Recording", "tape 2")
  rename(tab, "SPEAKER 1", "Jo Park (she/her)")
  expect speakers_in(tab) == speakers and notices_in(tab) == []

  open_correction(tab)
  tab.type(css("textarea"), sources[1].replace("sank", "sunk"))
  tab.click("Save and change 1 quote")
  expect speakers_in(tab) == speakers and notices_in(tab) == []
  tab.reload()
  expect speakers_in(tab) == speakers and notices_in(tab) == []

  tab.click("File")
  tab.click("Save to a file")
  other = open_tab("/", browser: "laptop")
  other.add_file("mine.json", "application/json", tab.downloads()[0].body)
  other.click("File")
  other.type(css("input[type=file]"), "mine.json")
  expect speakers_in(other) == speakers and notices_in(other) == []
  expect clips_in(other) == ["We lost the boat.", "I sunk it."]
}

test "a new transcript's speakers can be named too, but not with a blank" {
  tab = open_project(Project())
  tab.click("Add a transcript")
  tab.type(css("textarea"), "Hello.")
  tab.type("Name for SPEAKER", " ")
  expect tab.is_disabled("Save") and tab.texts(role(:alert)) == ["A speaker’s name can’t be blank."]
  tab.type("Name for SPEAKER", "Jo")
  tab.click("Save")
  expect tab.texts(css(".paragraph .speaker")) == ["JO"]
}

test "two names that were made one are renamed together, and can be separated" {
  set_time_limit(120s)
  tab = open_project(story_from([two_names], ["We lost the boat.", "We swam home."]))
  rename(tab, "LEE", "Ann Lee")
  rename(tab, "ANN LEE", "Annie")
  expect speakers_in(tab) == ["ANNIE", "ANNIE"]
  open_correction(tab)
  expect tab.has_text(css("dialog"), "Written as ANN LEE and LEE.")
  tab.click("Separate them")
  tab.click("Cancel")
  tab.click("Keep editing")
  tab.click("Save")
  expect speakers_in(tab) == ["ANN LEE", "LEE"]
}

test "renaming someone during a correction doesn't give them another's quote" {
  tab = open_project(story_from(["Ann: Did you?\nTom: No.\nJo: No."], ["No."]))
  open_correction(tab)
  tab.type(css("textarea"), "Ann: Did you?\nJo: No.")
  tab.type("Name for JO", "Joanna")
  tab.click("Save and change 1 quote")
  expect clips_in(tab) == [] and tab.texts(css(".paragraph .speaker")) == ["ANN", "JOANNA"]
}
