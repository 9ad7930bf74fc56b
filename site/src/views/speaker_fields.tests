import test_tabs { css }
import ../helpers { notices_in, open_correction, open_project }
import ../rules/fixtures { story_from, two_names }

with test_tabs

test "giving one person one name reveals a reversal, and Undo takes it back" {
  tab = open_project(story_from([two_names], ["We swam home.", ">Earlier,", "We lost the boat."]))
  open_correction(tab)
  expect tab.has_text(css("dialog"), "LEE and ANN LEE may be one person.")
  tab.click("Save")
  expect notices_in(tab) == []

  open_correction(tab)
  tab.type("Name for LEE", "ann lee")
  expect tab.texts(css(".outcome"))
    == ["9 words, spoken by ANN LEE, TOM. 4 stamps, from 0:10 to 0:32."]
  expect not tab.has_text(css("dialog"), "may be one person")
  tab.click("Save")
  expect tab.texts(css(".paragraph .speaker")) == ["ANN LEE", "TOM", "ANN LEE"]
  expect notices_in(tab) == ["Order reversed."]
  tab.click("Script")
  expect tab.texts(css(".document .speaker")) == ["ANN LEE", "ANN LEE"]
  tab.click("Story")
  expect tab.texts(css(".part .in-and-out")) == ["0:30 – 0:32", "0:10 – 0:20"]

  tab.click("Undo")
  expect tab.texts(css(".part .speaker")) == ["LEE", "ANN LEE"] and notices_in(tab) == []
}
