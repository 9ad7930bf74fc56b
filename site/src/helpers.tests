import test_tabs { BrowserTab, css, open_tab }
import ./rules/fixtures
import ./rules/project { Project }
import ./rules/saved

// This isn't taken from keeper.stet, so that a change there, which would lose every story, is
// caught.
const storage_key = "paper-edit"

pub fn stored_story(tab: BrowserTab) -> Text? { tab.stored(:unsent, storage_key) }

// The page hears this as another tab's save.
pub fn store_story(tab: BrowserTab, text: Str) { tab.store(:unsent, storage_key, text) }

pub fn open_project(made: Project) -> BrowserTab {
  tab = open_tab("/")
  store_story(tab, saved.to_file(made))
  tab.reload()
  tab
}

// Opens a story that's made from the fixtures' two recordings.
pub fn open_story(lines: [Str]) -> BrowserTab { open_project(fixtures.story_of(lines)) }

// Opens the form for the transcript that's showing.
pub fn open_correction(tab: BrowserTab) {
  tab.click("This transcript")
  tab.click("Correct or rename")
}

pub fn clips_in(tab: BrowserTab) -> List<Text> { tab.texts(css(".part .words")) }

pub fn notices_in(tab: BrowserTab) -> List<Text> { tab.texts(css(".notice strong")) }

pub fn running_time(tab: BrowserTab) -> Text { tab.texts(css(".running output")).join("") }

pub fn word(position: Int) -> Text { css("#word-{position}") }

pub fn selected(tab: BrowserTab) -> Text { tab.texts(css(".word.selected")).join(" ") }

pub fn shift_click(tab: BrowserTab, target: Str) {
  tab.key_down("shift")
  tab.click(target)
  tab.key_up("shift")
}
