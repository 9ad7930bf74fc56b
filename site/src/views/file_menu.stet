// Starting another story, and keeping one in a file.
import icons { Icon }
import uploads { FileButton }
import widgets/dialog
import widgets/menus { Popover }
import widgets/toasts
import ../desk
import ../place
import ../rules/project { Project }
import ../rules/saved
import ../sample/sample
import ./exports { download }

pub view FileMenu() {
  <Popover class="small" popup_label="File">
    view label() { "File"<Icon name={icons.chevron_down}/> }
    <div class="choices">
      <button class="ghost" on.click={switch_to(Project())}>
        <Icon name={icons.file_plus}/>"New story"
      </button>
      <button class="ghost" on.click={save_file()}>
        <Icon name={icons.save}/>"Save to a file"
      </button>
      <FileButton
        class="ghost"
        accept=".json"
        multiple={false}
        on.files={if value.first() is some(file) { open_file(file) }}
      >
        <Icon name={icons.folder_open}/>"Open a saved story"
      </FileButton>
      <button class="ghost" on.click={switch_to(sample.story())}>
        <Icon name={icons.radio}/>"Open the sample"
      </button>
      <small class="muted">
        "Your work is kept in this browser as you go, and is never sent anywhere."
      </small>
    </div>
  </Popover>
}

// The browser holds one story, so this asks before it replaces any work.
pub action switch_to(next: Project) {
  skip if running

  menus.close_popover()
  if desk.project != Project() and desk.project != sample.story() {
    detail = "This browser keeps one story at a time. To come back to this one later, save it to a file first."
    is_sure = await dialog.confirm(
      "Replace “{desk.title}”?",
      detail: detail,
      accept: "Replace",
      is_destructive: true,
    )
    if not is_sure { return }
  }

  desk.change(it => it = next)
  place.open(:story)
  if next.story.is_empty() { place.open(:transcripts) }
}

fn save_file() {
  menus.close_popover()
  download("paper edit.json", saved.to_file(desk.project))
}

action open_file(file: File) {
  restart if running

  text = await Files.read_text(file) else ""
  if saved.from_file(text) is some(found) {
    switch_to(found)
  } else {
    toasts.show("That isn’t a story that was saved from this page.", kind: :error)
  }
}
