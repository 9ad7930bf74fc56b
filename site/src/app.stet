import widgets/toasts
import widgets/tooltips
import ./desk
import ./views/masthead { Masthead }
import ./views/story { Story }

view Page() {
  <div class="app">
    <Masthead/>
    if desk.is_unreadable {
      <p class="alert danger" role="alert">
        "The story that was saved in this browser couldn’t be read, so this is the sample."
      </p>
    }
    <main><Story/></main>
    <toasts.ToastList/>
    <tooltips.Tooltips/>
  </div>
}
