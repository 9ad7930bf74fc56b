import random
import test_tabs { BrowserTab, css, open_tab, role, wait }
import ./helpers { open_correction, open_project, store_story, stored_story }
import ./rules/clips { Quote }
import ./rules/fixtures { harbor, recording_of, story_of }
import ./rules/saved

with test_tabs

test "a typed title is saved, and is one step to undo" {
  tab = open_tab("/")
  expect tab.is_disabled("Undo")
  tab.type("Story title", "Tides")
  tab.click("Undo")
  expect tab.value("Story title") == "Ninety-Four Steps"
  tab.click("Redo")
  tab.reload()
  expect tab.value("Story title") == "Tides"
}

test "narration is saved even if the page is left in the middle of typing" {
  tab = open_tab("/")
  tab.type("Narration 2", "Half a thou")
  tab.reload()
  expect tab.value("Narration 2") == "Half a thou"
}

test "if two tabs are typed in at once, they end up agreeing" {
  set_time_limit(120s)
  (first, second) = (open_tab("/"), open_tab("/"))
  first.type("Story title", "Tides")
  second.type("Story title", "Bells")
  wait(1s)
  expect first.value("Story title") == second.value("Story title")
  expect first.value("Story title") is "Tides" | "Bells"
}

test "two tabs share the story, and neither can undo the other's work" {
  set_time_limit(120s)
  (first, second) = (open_tab("/"), open_tab("/"))
  first.type("Story title", "Tides")
  wait(500ms)
  second.type("Target length", "7")
  second.press("enter")
  expect first.value("Target length") == "7:00" and second.value("Story title") == "Tides"
  expect first.is_disabled("Undo")
}

// Every form that holds a copy of something while she works on it.
type Form = transcript | quote

fn Form.open(self, tab: BrowserTab) {
  match self {
    :transcript => open_correction(tab)
    :quote => tab.click("Trim or label")
  }
}

test "a form warns just while saving it would replace what another tab did" {
  set_time_limit(120s)
  (form, before) = (each(Form.transcript, Form.quote), story_of(["It was cold."]))
  (id, quote) = (before.quotes.keys()[0], before.quotes.values()[0])
  var retitled = before, redated = before, corrected = before, noted = before, labeled = before
  retitled.title = "Tides"
  redated.revise_recording(1, recording_of("harbor.wav", harbor, date: "2026-06-01"))
  corrected.revise_recording(1, recording_of("harbor.wav", "{harbor} Bye.", date: "2026-05-01"))
  noted.set_quote(id, Quote { ..quote, note: "Windy." })
  labeled.set_quote(id, Quote { ..quote, labels: ["end"] })

  tab = open_project(before)
  form.open(tab)
  field = if form == :quote { "Note" } else { css("textarea") }
  tab.type(field, "Half a thought")
  for after in [redated, retitled, corrected, noted, labeled, before] {
    store_story(tab, saved.to_file(after))
    is_at_risk = match form {
      :transcript => after.recordings != before.recordings
      :quote => after.quotes != before.quotes
    }

    expect tab.has_text(css("dialog"), "Another tab has changed") == is_at_risk
    expect tab.value(field) == "Half a thought"
  }
}

// Every state that she can leave the page in.
type Work =
  | all_saved
  | form_untouched
  | transcript_typed
  | recording_named
  | speaker_renamed
  | quote_noted
  | storage_full

test "leaving the page asks first just when it would lose something" {
  set_time_limit(180s)
  work = each(Work.all)
  tab = open_project(story_of(["It was cold."]))
  match work {
    :all_saved => tab.click("Add narration")
    :form_untouched => Form.transcript.open(tab)
    :transcript_typed | :recording_named => {
      Form.transcript.open(tab)
      tab.type(
        if work == :transcript_typed { css("textarea") } else { css("dialog input[placeholder]") },
        "So",
      )
    }
    :speaker_renamed => {
      Form.transcript.open(tab)
      tab.type("Name for ANN", "So")
    }
    :quote_noted => {
      Form.quote.open(tab)
      tab.type("Note", "So")
    }
    :storage_full => {
      tab.set_storage_full(true)
      tab.click("Add narration")
    }
  }

  tab.reload()
  expect tab.browser_messages().has("Leave site?") == (work is not (:all_saved | :form_untouched))
}

// Every change that a form can hold.
table Entry      | form: Form {
  recording_name | :transcript
  date           | :transcript
  text           | :transcript
  speaker        | :transcript
  note           | :quote
  label          | :quote
  half_a_label   | :quote
  start          | :quote
  end            | :quote
  strike         | :quote
}

fn Entry.make(self, tab: BrowserTab) {
  match self {
    :recording_name => tab.type(css("dialog input[placeholder]"), "So")
    :date => tab.type(css("input[type=date]"), "2026-06-01")
    :text => tab.type(css("textarea"), "So")
    :speaker => tab.type("Name for ANN", "So")
    :note => tab.type("Note", "So")
    :label | :half_a_label => tab.type("Labels", "So")
    :start => tab.click("Start a word earlier")
    :end => tab.click("End a word later")
    :strike => for target in [css("#quoted-8"), "Strike"] { tab.click(target) }
  }

  if self == :label { tab.press("enter") }
}

type Exit = escape | cancel

fn Exit.take_in(self, tab: BrowserTab) {
  match self {
    :escape => tab.press("escape")
    :cancel => tab.click("Cancel")
  }
}

test "closing a form asks first just when it would lose something" {
  set_time_limit(240s)
  (exit, before) = (each(Exit.all), story_of(["It was cold."]))
  tab = open_project(before)
  for entry in Entry.all {
    entry.form.open(tab)
    exit.take_in(tab)
    expect tab.count(css("dialog")) == 0

    entry.form.open(tab)
    entry.make(tab)
    entered = tab.screen()
    exit.take_in(tab)
    expect (entry, tab.is_visible("Discard what you’ve entered?")) == (entry, true)
    tab.click("Keep editing")

    // Leaving the field makes a label of what's typed there.
    if entry == :half_a_label {
      expect tab.has_text(css("dialog"), "So")
    } else {
      expect tab.screen() == entered
    }

    exit.take_in(tab)
    tab.click("Discard")
    expect tab.count(css("dialog")) == 0
    expect stored_story(tab) == saved.to_file(before)
  }
}

test "a target that can't be read is refused, and a blank one is cleared" {
  tab = open_tab("/")
  tab.type("Target length", "soon")
  tab.press("enter")
  expect tab.is_visible("Write the target in minutes, such as 7 or 4:30.")
  expect tab.value("Target length") == "1:30" and tab.count(css(".margin")) == 1
  tab.type("Target length", "")
  tab.press("enter")
  expect tab.count(css(".margin")) == 0
}

test "a damaged save is reported" {
  tab = open_tab("/")
  store_story(tab, "oops")
  tab.reload()
  expect tab.has_text(role(:alert), "couldn’t be read")
}

fn newer_story() -> Text {
  saved.to_file(story_of(["Sit down."])).replace(`"edition":"`, `"edition":"after the `)
}

test "a tab that's too old to read the story doesn't save over it" {
  tab = open_project(story_of(["It was cold."]))
  store_story(tab, newer_story())
  tab.click("Add narration")
  expect stored_story(tab) == newer_story()
}

test "nothing replaces a save that can't be read until she has a copy of it" {
  set_time_limit(180s)
  (unread, is_reloaded) = each((newer_story(), false), (newer_story()[..90], true))
  tab = open_tab("/")
  store_story(tab, unread)
  if is_reloaded { tab.reload() }
  always(
    () => stored_story(tab) == unread,
    () => {
      tab.click("Start your own")
      tab.click("Undo")
      tab.click("Redo")
      tab.type("Story title", "Tides")
      wait(1s)
    },
  )

  expect tab.is_visible(
    "This browser couldn’t save your latest changes. Use File to save the story to a file."
  )
  tab.click("Download it, and keep this story instead")
  expect tab.downloads().map(file => file.text()) == [unread] and tab.count(role(:alert)) == 0
  tab.reload()
  expect tab.value("Story title") == "Tides"
}

test "work that can't be saved stays on the page, with a warning" {
  tab = open_tab("/")
  tab.set_storage_full(true)
  tab.click("Remove Clip 1")
  expect tab.count(css(".part")) == 10 and tab.has_text(role(:alert), "couldn’t save")
  tab.set_storage_full(false)
  tab.press("ctrl+z")
  expect tab.count(css(".part")) == 11 and tab.count(css(".alert")) == 0
  tab.press("ctrl+shift+z")
  expect tab.count(css(".part")) == 10
}

const conflict = "Another tab has changed the story"

fn narration_in(tab: BrowserTab) -> List<Text> {
  List.filled_by(tab.count(css(".narration")), at => tab.value("Narration {at + 2}"))
}

test "a tab that couldn't save asks which story to keep, once another tab has saved" {
  set_time_limit(120s)
  (first, second) = (open_project(story_of(["It was cold."])), open_tab("/"))
  first.set_storage_full(true)
  first.click("Add a transcript")
  first.type(css("dialog .source"), "Jo: Hello.")
  first.click("Save")
  expect first.has_text(role(:alert), "couldn’t save")
    and not first.has_text(role(:alert), conflict)
  first.set_storage_full(false)
  second.click("Add narration")
  second.type("Narration 2", "That winter.")
  wait(1s)
  first.click("Undo")
  expect narration_in(second) == ["That winter."] and narration_in(first) == []
  second.reload()
  expect narration_in(second) == ["That winter."] and first.has_text(role(:alert), conflict)

  (choice, kept) = each(("Keep the other tab’s story", 1), ("Keep this tab’s story", 0))
  first.click(choice)
  for tab in [first, second] {
    expect narration_in(tab) == List.filled(kept, "That winter.") and tab.count(role(:alert)) == 0
  }
}

test "keeping the other tab's story takes its latest save, and leaves nothing to undo" {
  set_time_limit(120s)
  (first, second) = (open_project(Project()), open_tab("/"))
  first.set_storage_full(true)
  first.click(css(".empty button"))
  first.type(css("dialog .source"), "Jo: Hello.")
  first.click("Save")
  first.set_storage_full(false)
  for index, text in ["That winter.", "That spring."] {
    second.click("Add narration")
    second.type("Narration {index + 1}", text)
    wait(1s)
  }

  first.click("Keep the other tab’s story")
  for tab in [first, second] {
    expect ["Narration 1", "Narration 2"].map(field => tab.value(field))
      == ["That winter.", "That spring."]
    expect tab.count(css(".part")) == 2 and tab.is_visible("Start with your tape")
  }

  expect first.count(role(:alert)) == 0 and first.is_disabled("Undo")
}

test "a tab with a rival story keeps its own, for a file, and asks before it's left" {
  tab = open_project(Project())
  tab.set_storage_full(true)
  tab.type("Story title", "Tides")
  wait(1s)
  store_story(tab, titled("Bells"))
  tab.resize(360, 740)
  expect not tab.overflows_horizontally(css("html, .app > .alert"))
  for name in ["File", "Save to a file"] { tab.click(name) }
  expect tab.downloads().map(file => file.text()) == [titled("Tides")]
  tab.reload()
  expect tab.browser_messages() == ["Leave site?"]
}

test "changes that waited for a save that can't be read aren't lost to another tab's either" {
  tab = open_project(Project())
  store_story(tab, newer_story())
  tab.type("Story title", "Tides")
  wait(1s)
  store_story(tab, titled("Bells"))
  expect tab.value("Story title") == "Tides" and tab.has_text(role(:alert), conflict)
  tab.click("Keep this tab’s story")
  expect stored_story(tab) == titled("Tides") and tab.count(role(:alert)) == 0
}

test "a tab that couldn't save doesn't save over a story that it can't read" {
  tab = open_project(Project())
  tab.set_storage_full(true)
  tab.click("Add narration")
  tab.set_storage_full(false)
  store_story(tab, newer_story())
  tab.click("Undo")
  expect stored_story(tab) == newer_story()
  tab.click("Download it, and keep this story instead")
  expect stored_story(tab) == titled("") and tab.count(role(:alert)) == 0
}

// What may happen to a tab. A story is known by its title.
type Event = change | undo | fill_or_free | other_tab_saves | keep_this | keep_other

data Tabs {
  stored: Text = "",
  shown: Text = "",
  // A run of typing is one step.
  undo_to: Text? = none,
  is_full: Bool = false,
  is_unsaved: Bool = false,
  must_choose: Bool = false,
}

fn Tabs.save(edit self) {
  @is_unsaved = @is_full or @must_choose
  if not @is_unsaved { @stored = @shown }
}

fn Tabs.take_stored(edit self) {
  self = Tabs { stored: @stored, shown: @stored, is_full: @is_full }
}

fn titled(title: Str) -> Text {
  var made = Project()
  made.title = title
  saved.to_file(made)
}

fn Tabs.follow(edit self, event: Event, title: Text, tab: BrowserTab) {
  match event {
    :change => {
      tab.type("Story title", title)
      wait(1s)
      if @undo_to is none { @undo_to = @shown }
      @shown = title
      @save()
    }
    :undo => {
      @shown = @undo_to.take() else return
      tab.click("Undo")
      @save()
    }
    :fill_or_free => {
      @is_full = not @is_full
      tab.set_storage_full(@is_full)
    }
    :other_tab_saves => {
      store_story(tab, titled(title))
      @stored = title
      if @is_unsaved { @must_choose = true } else { @take_stored() }
    }
    :keep_this => if @must_choose {
      tab.click("Keep this tab’s story")
      @must_choose = false
      @save()
    }
    :keep_other => if @must_choose {
      tab.click("Keep the other tab’s story")
      @take_stored()
    }
  }
}

test "whatever happens, neither tab's story is lost unless she chooses the other" {
  set_time_limit(240s)
  tab = open_project(Project())
  var rng = random.new(each(1, 2)), model = Tabs {}, events = List<Event>()
  for step in 1..=60 {
    events.push(Event.all[rng.below(Event.all.size)])
    model.follow(events[step - 1], "Story {step}", tab)
    expect (events, stored_story(tab)) == (events, some(titled(model.stored)))
    expect (events, tab.value("Story title")) == (events, model.shown)
    expect (events, tab.has_text(css(".app"), conflict)) == (events, model.must_choose)
    expect (events, tab.has_text(css(".app"), "couldn’t save")) == (events, model.is_unsaved)
  }
}
