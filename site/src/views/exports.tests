import test_tabs { css, open_tab }
import ../helpers { open_story }

with test_tabs

test "the script is shown, downloaded and copied with its warnings" {
  tab = open_story([">Come in.", "The tea is"])
  tab.click("Script")
  expect tab.texts(css(".line")) == [
    "1 0:00 Come in.",
    "2 ~0:01 ANN kitchen.wav, 1:00 – ~1:03 The tea is Ends midsentence. The sentence isn’t over at “is”",
  ]
  tab.click("Download")
  tab.click("Copy")
  file = tab.downloads()[0]
  expect file.name == "Untitled story - script.txt" and tab.copied() == file.text()
  expect file.text().contains("ANN: The tea is\n  ! Ends midsentence.")
}

test "the pull list has each recording's clips in tape order" {
  tab = open_story(["Sit down.", "Now I am tired.", "It was cold."])
  tab.click("Pull list")
  expect tab.texts(css("h3")) == ["harbor.wav 2 clips, ~0:07", "kitchen.wav 1 clip, ~0:02"]
  expect tab.texts(css("tr:has(.words)")) == [
    "3 ~0:07 0:10 It was cold. ANN, between 0:00 and 0:10.",
    "2 5:00 ~5:04 Now I am tired. ANN, between 5:00 and 5:08.",
    "1 ~1:04 1:06 Sit down. ANN, between 1:00 and 1:06.",
  ]
  tab.click("Download")
  tab.click("CSV")
  files = tab.downloads()
  expect files[0].text().contains("Clip 3: ~0:07 to 0:10")
  expect files[1].name.ends_with(".csv") and files[1].text().contains("~0:00:07")
}

test "a printout has the whole script and nothing else" {
  tab = open_tab("/")
  tab.click("Script")
  expect tab.is_visible("Recording") and tab.is_visible("Download")
  tab.set_printing(true)
  expect not tab.is_visible("Recording") and not tab.is_visible("Download")
  expect tab.bounding_box(css("main")).height >= tab.bounding_box(css(".document")).height
}
