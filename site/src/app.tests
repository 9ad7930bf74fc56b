import test_tabs { css, open_tab }
import ./helpers { clips_in, word }

with test_tabs

test "a first visit shows the sample story, with its faults flagged" {
  tab = open_tab("/")
  expect tab.count(css(".part")) == 11
  expect tab.texts(css(".notice strong")) == [
    "Distant remarks joined.",
    "Ends midsentence.",
    "Order reversed.",
    "Order reversed.",
    "Distant remarks joined.",
  ]
}

const readme: Str = embed "../../README.md"

// The text of one of the blocks in README.md's numbered steps, counting from 0.
fn readme_block(index: Int) -> Text {
  block = readme.split_text("   ```\n").list()[2 * index + 1]
  block.lines().map(line => "{line.trim_prefix("   ")}\n").join("")
}

test "README.md's first story gives just the script that it shows" {
  set_time_limit(120s)
  tab = open_tab("/")
  tab.click("Start your own")
  tab.click("Add a transcript")
  tab.type(css("dialog input[placeholder]"), "ann.wav")
  tab.type(css("dialog .source"), readme_block(0))
  tab.click("Save")
  tab.type("Story title", "The Boat")
  tab.click("Add narration")
  tab.type("Narration 1", "Ann has fished here for thirty years.")
  for (first, last) in [(4, 7), (21, 26)] {
    tab.drag(word(first), word(last))
    tab.click("Add to story")
  }

  for name in ["Script", "Download"] { tab.click(name) }
  expect tab.downloads().map(file => file.text()) == [readme_block(1)]
}

test "on a phone, every sheet fits and two taps make a clip" {
  tab = open_tab("/")
  tab.resize(360, 740)
  for sheet in ["Story", "Script", "Pull list", "Quotes", "Transcripts"] {
    tab.click(sheet)
    expect not tab.overflows_horizontally(css("html, .sheet:not(.away)"))
  }

  tab.tap(word(9))
  tab.tap(word(11))
  tab.tap("Add to story")
  tab.tap("Story")
  expect clips_in(tab).last() == "I count them"
}

test "aimless use doesn't break the page" {
  set_time_limit(180s)
  open_tab("/").run_random_steps(80)
}
