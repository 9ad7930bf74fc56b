// Keeps the story in the browser, and never saves over one that she hasn't given up.
// rules/saving.stet lists the states that this can be in.
import browser
import storage
import ./rules/project { Project }
import ./rules/saved { Saved }
import ./rules/saving { Backlog, Status }
import ./sample/sample

const slot_key = "paper-edit"

// `on.take_up` gives another tab's story, which is to replace this tab's.
pub helper of_story(on.take_up: Project) {
  var backlog = Backlog.empty

  live slot = storage.slot(
    slot_key,
    saved.of(sample.story()),
    from_text: read_saved,
    area: :unsent,
    shows_notice: false,
    on.outside_change: hear_slot(),
  )

  // Once a save has failed, the slot no longer tells of other tabs' saves.
  live other_tabs = storage.watch(slot_key, on.outside_change: look_for_rival())

  live rival: Project? = if @backlog is :rivaled(text) { saved.from_file(text) } else { none }

  live can_read_stored = if @backlog is :rivaled(_) {
    @rival is not none
  } else {
    not @slot.is_unreadable
  }

  pub live status: Status = saving.status(@backlog, @can_read_stored)

  pub fn stored_story() -> Project {
    @slot.value.restore() else panic("the slot only holds what can be restored")
  }

  pub fn save(story: Project) {
    look_for_rival()
    if @backlog is :rivaled(_) { return }
    if @slot.is_unreadable { @backlog = :waiting(stored_text()) } else { overwrite(story) }
  }

  // She gives up only the rival that she was told of, so a later one is asked about again.
  pub fn keep_own(story: Project) {
    if @backlog is :rivaled(text) { @backlog = :waiting(text) }
    save(story)
  }

  pub fn keep_rival() {
    look_for_rival()
    story = @rival else return
    on.take_up(story)

    // Saving it again is what makes the slot follow other tabs once more.
    overwrite(story)
  }

  pub fn replace_unreadable(story: Project) {
    if stored_text() is some(text) {
      Files.download(File([text], "Unreadable story - paper edit.json"))
    }

    overwrite(story)
  }

  fn overwrite(story: Project) {
    @slot.set(saved.of(story))
    @backlog = if @slot.has_failed { :waiting(stored_text()) } else { :empty }
  }

  fn hear_slot() {
    if @backlog == :empty { on.take_up(stored_story()) } else { look_for_rival() }
  }

  fn look_for_rival() {
    if @backlog != :empty { @backlog = @backlog.after_seeing(stored_text()) }
  }
}

fn stored_text() -> Text? { Storage.get(:unsent, slot_key) }

fn read_saved(text: Str) -> Saved? { saved.of(try saved.from_file(text)) }
