// The buttons that take a sheet out of the page.
import browser
import icons { Icon }
import widgets/toasts
import ../desk

pub view ExportBar(kind: Str, text: Str, children: view()) {
  <div class="toolbar">
    <button class="primary" on.click={download("{kind}.txt", text)}>
      <Icon name={icons.download}/>"Download"
    </button>
    children()
    <button on.click={copy_text(text)}><Icon name={icons.copy_icon}/>"Copy"</button>
    <button class="wide-only" on.click={Window.print()}><Icon name={icons.printer}/>"Print"</button>
  </div>
}

pub fn download(ending: Str, contents: Str) {
  Files.download(File([contents], "{desk.title} - {ending}"))
}

action copy_text(text: Text) {
  skip if running

  if await Clipboard.write(text) {
    toasts.show("Copied.", kind: :success)
  } else {
    toasts.show("This browser wouldn’t copy it. Download it instead.", kind: :error)
  }
}
