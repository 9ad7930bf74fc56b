import widgets/dialog
import widgets/toasts
import widgets/tooltips
import ./desk
import ./place
import ./views/masthead { Masthead }
import ./views/quote_dialog { QuoteDialog }
import ./views/recording_dialog { RecordingDialog }
import ./views/timeline { Timeline }
import ./views/workspace { Workspace }

view Page() {
  <div class="app">
    <Masthead/>
    <Timeline/>
    if desk.is_unreadable {
      <p class="alert danger" role="alert">
        "The story that was saved in this browser couldn’t be read, so this is the sample."
      </p>
    }
    <Workspace/>
    match place.form {
      some(:recording(id)) => <RecordingDialog recording_id={id} on.close={place.close_form()}/>
      some(:quote(id)) => <QuoteDialog id={id} on.close={place.close_form()}/>
      none => {}
    }
    <dialog.ConfirmDialog/>
    <toasts.ToastList/>
    <tooltips.Tooltips/>
  </div>
}
