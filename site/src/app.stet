import widgets/dialog
import widgets/shortcuts { Command }
import widgets/toasts
import widgets/tooltips
import ./desk
import ./place
import ./views/bits { UnsavedWork }
import ./views/masthead { Masthead }
import ./views/quote_dialog { QuoteDialog }
import ./views/recording_dialog { RecordingDialog }
import ./views/timeline { Timeline }
import ./views/workspace { Workspace }

type Shortcut = undo | redo

const commands = [
  Command { id: Shortcut.undo, label: "Undo", keys: "mod+z" },
  Command { id: Shortcut.redo, label: "Redo", keys: "mod+shift+z" },
  Command { id: Shortcut.redo, label: "Redo", keys: "mod+y" },
]

view Page() {
  var listener = shortcuts.Listener()

  fn press(event: KeyEvent) {
    match (@listener.press(event, commands) else return) {
      :undo => desk.undo()
      :redo => desk.redo()
    }
  }

  <div class="app" on.keydown={press(event)}>
    <Masthead/>
    <Timeline/>
    if desk.saving.is_unreadable {
      <p class="alert danger" role="alert">
        "The story that was saved in this browser couldn’t be read, so this isn’t it. If a newer version of the page saved it, reload. "
        <button class="small" on.click={desk.replace_unreadable()}>
          "Download it, and keep this story instead"
        </button>
      </p>
    }
    if desk.saving.is_unsaved { <UnsavedWork/> }
    if desk.saving == :must_choose {
      <p class="alert danger" role="alert">
        "Another tab has changed the story, and this one has changes that it couldn’t save. Nothing here is saved until you choose. To have both, first use File to save this one to a file. "
        <button class="small" on.click={desk.keep_own_story()}>"Keep this tab’s story"</button>
        <button class="small" on.click={desk.keep_rival_story()}>
          "Keep the other tab’s story"
        </button>
      </p>
    } else if desk.saving.is_unsaved {
      <p class="alert danger" role="alert">
        "This browser couldn’t save your latest changes. Use File to save the story to a file."
      </p>
    }
    <Workspace/>
    match place.form {
      some(:recording(id)) => <RecordingDialog recording_id={id} on.close={place.close_form()}/>
      some(:quote(id)) => <QuoteDialog id={id} on.close={place.close_form()}/>
      none => {}
    }
    <dialog.ConfirmDialog/>
    <toasts.ToastList/>
    <tooltips.Tooltips/>
  </div>
}
