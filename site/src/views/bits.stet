// Small pieces that several views share.
import icons { Icon }
import router
import widgets/dialog
import ../desk
import ../rules/clips { Clip }
import ../rules/clock { Time }

pub view TimeText(time: Time) {
  <span
    class="time"
    class.estimate={time.is_estimate}
    data-tip={if time.is_estimate { "Estimated" } else { none }}
  >
    {time.text()}
  </span>
}

pub view InAndOut(clip: Clip) {
  <span class="in-and-out"><TimeText time={clip.start}/>" – "<TimeText time={clip.end}/></span>
}

pub view Speaker(name: Str) {
  <b class="speaker voice-{desk.hue_of(name)}">{name}</b>
}

pub view Labels(labels: [Text]) {
  for label in labels { <span class="badge label">{label}</span> }
}

// A clip of an exchange names each speaker in turn. Struck words are crossed out.
pub view Words(clip: Clip) {
  live turns = clip.marked_turns()

  <blockquote class="words">
    for index, turn in @turns key index {
      <p>
        if turn.texts.all(marked => marked.is_struck) {
          <del>"{turn.speaker}: "</del>
        } else if @turns.size > 1 {
          <Speaker name={turn.speaker}/> " "
        }
        for at, marked in turn.texts key at {
          if at > 0 { " " }
          if marked.is_struck { <del>{marked.text}</del> } else { {marked.text} }
        }
      </p>
    }
  </blockquote>
}

// While this is drawn, the browser asks before it reloads or closes the page.
pub view UnsavedWork() {
  task ask { await router.ask_before_leaving("Leave without saving?") }
}

pub fn confirm_discard() -> Bool {
  await dialog.confirm(
    "Discard what you’ve entered?",
    accept: "Discard",
    decline: "Keep editing",
    is_destructive: true,
  )
}

// For a form that works on a copy of something, once the original has changed.
pub view ChangedElsewhere(thing: Str) {
  <p class="alert danger" role="alert">
    "Another tab has changed this {thing} since you opened it. Saving here will replace that."
  </p>
}

// `label` tells a screen reader which row the button is for, and `tip` is the short form.
pub view IconButton(icon: icons.Drawing, label: Str, tip: Str, ...button) {
  <button type="button" class="ghost icon small" aria-label={label} data-tip={tip} ...>
    <Icon name={icon}/>
  </button>
}

pub fn percent(part: Int, whole: Int) -> F64 { F64(part) * 100.0 / F64(whole) }
