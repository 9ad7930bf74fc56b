// The part of a transcript's form where its speakers are renamed.
import ../rules/names { Listed, Renaming }

// `written` has the names in the transcript's text, and `speakers` what they'd be saved as.
pub view SpeakerFields(written: [Text], speakers: [Text], edit renaming: Renaming) {
  live listed = @renaming.listed(written)
  live pairs = names.lookalikes(speakers)

  if not @listed.is_empty() {
    <div class="speaker-fields">
      for person in @listed { <NameField person={person} renaming={edit @renaming}/> }
    </div>
  }
  if not @pairs.is_empty() {
    <p class="alert warning" role="status">
      for index, (short, long) in @pairs key index { "{short} and {long} may be one person. " }
      "If so, give them the same name, or a reversal of their words can go unflagged."
    </p>
  }
}

view NameField(person: Listed, edit renaming: Renaming) {
  <div>
    <label>
      "Name for {person.name}"
      <input
        value={@renaming.typed.get(person.name) else person.name}
        on.input={@renaming.typed[person.name] = value}
      />
    </label>
    if person.written != [person.name] {
      <small class="muted">
        "Written as {person.written.join(" and ")}. "
        if person.written.size > 1 {
          <button type="button" class="link" on.click={@renaming.separate(person.name)}>
            "Separate them"
          </button>
        }
      </small>
    }
  </div>
}
