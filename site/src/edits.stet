// The changes that buttons make to the story.
import widgets/dialog
import widgets/toasts
import ./desk
import ./rules/clips { Quote }
import ./rules/mending { Mend }
import ./rules/project { Content, Item }

pub fn highlight(quote: Quote, is_for_story: Bool) {
  desk.change(it => {
    id = it.highlight(quote)
    if is_for_story { it.append(:clip(id)) }
  })

  if is_for_story { point_out_last_clip() }
}

pub fn add_to_story(quote_id: Int) {
  desk.change(it => it.append(:clip(quote_id)))
  point_out_last_clip()
}

// The story may be scrolled away, or on a phone not showing at all.
fn point_out_last_clip() {
  row = desk.rows.last() else return
  Window.scroll_into_view("part-{row.item.id}")
  count = row.warning_count()
  warnings = if count > 0 { ", with {count.with_noun("warning", "warnings")}" } else { "" }
  toasts.show("Added as clip {row.number}{warnings}.", duration: 3s)
}

// Adds narration or sound, ready to be typed in.
pub fn insert(index: Size, content: Content) {
  id = desk.project.unused_id()
  desk.change(it => it.insert(index, Item { id, content }))
  Window.focus("field-{id}")
}

pub fn rewrite(item_id: Int, content: Content) {
  desk.type_in("item {item_id}", it => it.set_content(item_id, content))
}

// Each of these removes the button that was pressed, so the focus goes to what takes its place.
pub fn accept(item_id: Int) {
  desk.change(it => it.accept(item_id))
  Window.focus("accepted-{item_id}")
}

pub fn take_back_acceptance(item_id: Int) {
  desk.change(it => it.take_back_acceptance(item_id))
  Window.focus("accept-{item_id}")
}

pub fn mend_cut(quote_id: Int, mend: Mend) {
  quote = desk.project.quotes[quote_id]
  mended = mend.applied_to(quote, desk.recordings[quote.recording].transcript)
  desk.change(it => it.set_quote(quote_id, mended))
}

pub action remove_recording(id: Int) {
  skip if running

  count = desk.project.quotes.count((_, quote) => quote.recording == id)
  question = "Remove {desk.recordings[id].name}?"
  detail = "Its {count.with_noun("quote", "quotes")} and any clips of it in the story will go too."
  if await dialog.confirm(question, detail: detail, accept: "Remove", is_destructive: true) {
    desk.change(it => it.remove_recording(id))
  }
}
