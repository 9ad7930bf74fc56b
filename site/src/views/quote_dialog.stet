// The form for trimming, tightening and labeling a quote.
import icons { Icon }
import widgets/dialog { AlertDialog }
import ../desk
import ../rules/clips { Quote, Recording }
import ../rules/transcript { Span }
import ./bits { ChangedElsewhere, InAndOut, TimeText, UnsavedWork, confirm_discard }
import ./label_field { LabelField }
import ./striker { Striker }

pub view QuoteDialog(id: Int, on.close) {
  live saved = desk.project.quotes.get(id)
  var original = @saved

  // A trim starts over if another tab corrects the transcript, but these don't.
  var labels: List<Text> = @saved?.labels else []
  var note: Text = @saved?.note else ""

  // Another tab may delete the quote while this is open.
  task close_when_gone {
    run while @saved is none

    on.close()
  }

  quote = @saved else return
  recording = desk.recordings[quote.recording]

  <QuoteForm
    key={recording.source}
    id={id}
    quote={quote}
    recording={recording}
    labels={edit @labels}
    note={edit @note}
    has_new_text={@labels != @original?.labels or @note.trim() != @original?.note}
    is_outdated={@saved != @original}
    on.close={on.close()}
  />
}

view QuoteForm(
  id: Int,
  quote: Quote,
  recording: Frozen<Recording>,
  edit labels: List<Text>,
  edit note: Text,
  has_new_text: Bool,
  is_outdated: Bool,
  on.close,
) {
  var first_cut = (quote.span, quote.strikes)
  var span = quote.span

  // Until it's saved, words stay struck even at an edge or beyond it.
  var struck = quote.struck()
  var half_a_label = ""
  live trimmed = quote.with_words(@span, @struck)
  live clip = @trimmed.map(it => recording.cut(it))
  live has_edits = has_new_text
    or @trimmed.map(it => (it.span, it.strikes)) != @first_cut
    or not @half_a_label.is_blank()
  live use_count = desk.project.clip_numbers(id).size

  action cancel() {
    skip if running

    if not @has_edits or await confirm_discard() { await on.close() }
  }

  fn save() {
    edited = Quote { ..(@trimmed else return), labels: @labels, note: @note.trim() }
    desk.change(it => it.set_quote(id, edited))
    on.close()
  }

  <AlertDialog class="wide-dialog" aria-label="A quote" on.close={cancel()}>
    <form on.submit={save()}>
      <h2>"Trim or label"</h2>
      <Striker span={@span} recording={recording} struck={edit @struck}/>
      <Trimmers span={edit @span} word_count={recording.size()}>
        <span class="timing" role="status">
          if @clip is some(clip) {
            <b><TimeText time={clip.length()}/></b>" at "<InAndOut clip={clip}/>
          } else {
            <b class="refusal">"Restore a word to save this quote."</b>
          }
        </span>
      </Trimmers>
      <LabelField labels={edit @labels} on.draft={@half_a_label = value}/>
      <label>"Note"<input value={edit @note} placeholder="Keep the laugh at the end"/></label>
      if @has_edits { <UnsavedWork/> }
      if is_outdated { <ChangedElsewhere thing="quote"/> }
      if @use_count > 1 {
        <p class="alert">"This changes all {@use_count} of its clips in the story."</p>
      }
      <footer>
        <button
          type="button"
          class="ghost danger apart"
          on.click={desk.change(it => it.remove_quote(id))}
        >
          if @use_count == 0 {
            "Delete quote"
          } else {
            "Delete quote and {@use_count.with_noun("clip", "clips")}"
          }
        </button>
        <button type="button" on.click={cancel()}>"Cancel"</button>
        <button class="primary" disabled={@trimmed is none}>"Save"</button>
      </footer>
    </form>
  </AlertDialog>
}

view Trimmers(edit span: Span, word_count: Size, children: view()) {
  <div class="trimmers">
    <span class="edge">
      <Nudge
        label="Start a word earlier"
        icon={icons.chevron_left}
        disabled={@span.start == 0}
        on.click={@span.start -= 1}
      />
      "Start"
      <Nudge
        label="Start a word later"
        icon={icons.chevron_right}
        disabled={@span.size() == 1}
        on.click={@span.start += 1}
      />
    </span>
    children()
    <span class="edge">
      <Nudge
        label="End a word earlier"
        icon={icons.chevron_left}
        disabled={@span.size() == 1}
        on.click={@span.end -= 1}
      />
      "End"
      <Nudge
        label="End a word later"
        icon={icons.chevron_right}
        disabled={@span.end == word_count}
        on.click={@span.end += 1}
      />
    </span>
  </div>
}

view Nudge(label: Str, icon: icons.Drawing, ...button) {
  <button type="button" class="icon" aria-label={label} ...><Icon name={icon}/></button>
}
