import test_tabs { css, open_tab }
import ./helpers { clips_in, word }

with test_tabs

test "a first visit shows the sample story, with its faults flagged" {
  tab = open_tab("/")
  expect tab.count(css(".part")) == 11
  expect tab.texts(css(".notice strong")) == [
    "Distant remarks joined.",
    "Ends midsentence.",
    "Order reversed.",
    "Order reversed.",
    "Distant remarks joined.",
  ]
}

test "on a phone, every sheet fits and two taps make a clip" {
  tab = open_tab("/")
  tab.resize(360, 740)
  for sheet in ["Story", "Script", "Pull list", "Quotes", "Transcripts"] {
    tab.click(sheet)
    expect not tab.overflows_horizontally(css("html, .sheet:not(.away)"))
  }

  tab.tap(word(9))
  tab.tap(word(11))
  tab.tap("Add to story")
  tab.tap("Story")
  expect clips_in(tab).last() == "I count them"
}

test "aimless use doesn't break the page" {
  set_time_limit(180s)
  open_tab("/").run_random_steps(80)
}
