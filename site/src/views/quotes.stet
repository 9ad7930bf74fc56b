// Every highlighted quote, whether or not it's in the story.
import icons { Icon }
import ../desk
import ../edits
import ./bits { IconButton, Labels, Speaker, TimeText, Words }
import ./source_line { SourceLine }

pub view Quotes() {
  var chosen_label: Text? = none
  var shows_only_unused = false
  live label: Text? = if @chosen_label is some(chosen) and desk.labels.has(chosen) {
    chosen
  } else {
    none
  }

  live shown = matching_quotes(@label, @shows_only_unused)

  if desk.project.quotes.is_empty() {
    <div class="empty">
      <Icon name={icons.highlighter}/>
      <h2>"No quotes yet"</h2>
      <p>"The lines that you highlight in a transcript collect here."</p>
    </div>
  } else {
    <div class="toolbar">
      for name in desk.labels {
        <button
          class="small filter"
          aria-pressed={@label == name}
          on.click={@chosen_label = if @label == name { none } else { name }}
        >
          {name}
        </button>
      }
      <label><input type="checkbox" checked={edit @shows_only_unused}/>"Only unused"</label>
    </div>
    <ul class="quotes" tabindex="-1">
      for id in @shown { <QuoteCard id={id}/> }
    </ul>
    if @shown.is_empty() {
      <p class="empty">"All of these are in the story already."</p>
    }
  }
}

view QuoteCard(id: Int) {
  live clip = desk.project.clip(id)
  live numbers = desk.project.clip_numbers(id).map(number => "{number}")

  <li class="quote">
    <header>
      for name in @clip.speakers() { <Speaker name={name}/> }
      <Labels labels={@clip.quote.labels}/>
      <b class="end"><TimeText time={@clip.length()}/></b>
      if @numbers.is_empty() {
        <button class="small" on.click={edits.add_to_story(id)}>
          <Icon name={icons.plus}/>"Add to story"
        </button>
      } else {
        <span class="badge success usage">"Clip {@numbers.join(" and ")}"</span>
        <IconButton
          icon={icons.plus}
          label="Add again"
          tip="Add again"
          on.click={edits.add_to_story(id)}
        />
      }
    </header>
    <Words clip={@clip}/>
    <SourceLine quote_id={id} clip={@clip}/>
  </li>
}

// In the order that they come in the transcripts.
fn matching_quotes(label: Text?, only_unused: Bool) -> List<Int> {
  var found = List<(Int, Int, Int)>()
  for id, quote in desk.project.quotes {
    if label is some(wanted) and not quote.labels.has(wanted) { continue }
    if only_unused and not desk.project.clip_numbers(id).is_empty() { continue }
    found.push((quote.recording, quote.span.start, id))
  }

  found.sorted().map(((_, _, id)) => id)
}
