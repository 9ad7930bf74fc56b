import test_tabs { css, open_tab, role, wait }

with test_tabs

test "a typed title is saved, and is one step to undo" {
  tab = open_tab("/")
  expect tab.is_disabled("Undo")
  tab.type("Story title", "Tides")
  tab.click("Undo")
  expect tab.value("Story title") == "Ninety-Four Steps"
  tab.click("Redo")
  tab.reload()
  expect tab.value("Story title") == "Tides"
}

test "narration is saved even if the page is left in the middle of typing" {
  tab = open_tab("/")
  tab.type("Narration 2", "Half a thou")
  tab.reload()
  expect tab.value("Narration 2") == "Half a thou"
}

test "if two tabs are typed in at once, they end up agreeing" {
  set_time_limit(120s)
  (first, second) = (open_tab("/"), open_tab("/"))
  first.type("Story title", "Tides")
  second.type("Story title", "Bells")
  wait(1s)
  expect first.value("Story title") == second.value("Story title")
  expect first.value("Story title") is "Tides" | "Bells"
}

test "two tabs share the story, and neither can undo the other's work" {
  set_time_limit(120s)
  (first, second) = (open_tab("/"), open_tab("/"))
  first.type("Story title", "Tides")
  wait(500ms)
  second.type("Target length", "7")
  second.press("enter")
  expect first.value("Target length") == "7:00" and second.value("Story title") == "Tides"
  expect first.is_disabled("Undo")
}

test "a target that can't be read is refused, and a blank one is cleared" {
  tab = open_tab("/")
  tab.type("Target length", "soon")
  tab.press("enter")
  expect tab.is_visible("Write the target in minutes, such as 7 or 4:30.")
  expect tab.value("Target length") == "1:30" and tab.count(css(".margin")) == 1
  tab.type("Target length", "")
  tab.press("enter")
  expect tab.count(css(".margin")) == 0
}

test "a damaged save is reported" {
  tab = open_tab("/")
  tab.store(:unsent, "paper-edit", "oops")
  tab.reload()
  expect tab.has_text(role(:alert), "couldn’t be read")
}

test "work that can't be saved stays on the page, with a warning" {
  tab = open_tab("/")
  tab.set_storage_full(true)
  tab.click("Remove Clip 1")
  expect tab.count(css(".part")) == 10 and tab.has_text(role(:alert), "couldn’t save")
  tab.set_storage_full(false)
  tab.press("ctrl+z")
  expect tab.count(css(".part")) == 11 and tab.count(css(".alert")) == 0
  tab.press("ctrl+shift+z")
  expect tab.count(css(".part")) == 10
}
