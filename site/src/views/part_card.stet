// One part of the story, under any warning about the join that leads into it.
import icons { Icon }
import widgets/menus { Menu, MenuItem }
import ../desk
import ../edits
import ../rules/clips { Clip }
import ../rules/parts { Sound }
import ../rules/rundown { Row }
import ./bits { IconButton, Labels, Speaker, TimeText, Words }
import ./notice { Acceptance, ClipNotices, JoinNotices }
import ./source_line { SourceLine }

// Every change makes the rows afresh. A live value passes one on only if it differs.
pub view PartCard(row: Row) {
  live latest = row

  <Card row={@latest}/>
}

view Card(row: Row) {
  <div class="part" id="part-{row.item.id}" tabindex="-1">
    <JoinNotices row={row} notices={row.unaccepted()}/>
    match row.part {
      :clip(clip) => <ClipSlip row={row} clip={clip}/>
      :narration(text) => <NarrationSlip row={row} text={text}/>
      :sound(sound) => <SoundSlip row={row} sound={sound}/>
    }
  </div>
}

view ClipSlip(row: Row, clip: Clip) {
  :clip(quote_id) = row.item.content else return

  <article class="slip clip voice-{desk.hue_of(clip.words[0].speaker)}">
    <Heading row={row}>
      for name in clip.speakers() { <Speaker name={name}/> }
      <Labels labels={clip.quote.labels}/>
    </Heading>
    <Words clip={clip}/>
    <SourceLine quote_id={quote_id} clip={clip}/>
    <ClipNotices row={row} notices={row.unaccepted()} quote_id={quote_id}/>
    <Acceptance row={row} quote_id={quote_id}/>
  </article>
}

view NarrationSlip(row: Row, text: Str) {
  <article class="slip narration">
    <Heading row={row}><b class="kind">"Narration"</b></Heading>
    <textarea
      id="field-{row.item.id}"
      aria-label={row.name()}
      placeholder="What you’ll say here…"
      value={text}
      on.input={edits.rewrite(row.item.id, :narration(value))}
    ></textarea>
  </article>
}

view SoundSlip(row: Row, sound: Sound) {
  <article class="slip sound">
    <Heading row={row}><b class="kind">"Sound"</b></Heading>
    <div class="fields">
      <input
        id="field-{row.item.id}"
        class="description"
        aria-label={row.name()}
        placeholder="Music, ambience or a pause…"
        value={sound.description}
        on.input={edits.rewrite(row.item.id, :sound(Sound { ..sound, description: value }))}
      />
      <input
        class="seconds"
        inputmode="numeric"
        aria-label="{row.name()} in seconds"
        value={sound.seconds}
        on.change={edits.rewrite(row.item.id, :sound(Sound { ..sound, seconds: value }))}
      />
      <small class="muted">"sec"</small>
    </div>
  </article>
}

view Heading(row: Row, children: view()) {
  <header>
    <span class="cue">
      <b>"{row.number}"</b>
      <span class="starts-at"><TimeText time={row.starts_at}/></span>
    </span>
    <span class="names">children()</span>
    <span class="length"><TimeText time={row.length}/></span>
    <span class="buttons">
      <Menu class="ghost icon small" aria-label="Insert above {row.name()}" data-tip="Insert above">
        view label() { <Icon name={icons.between_horizontal_start}/> }
        <MenuItem on.click={edits.insert(row.number - 1, :narration(""))}>
          "Narration above"
        </MenuItem>
        <MenuItem on.click={edits.insert(row.number - 1, :sound(Sound {}))}>"Sound above"</MenuItem>
      </Menu>
      <IconButton
        icon={icons.x}
        label="Remove {row.name()}"
        tip="Take out of the story"
        on.click={desk.change(it => it.remove_item(row.item.id))}
      />
    </span>
  </header>
}
