// One part of the story, under any warning about the join that leads into it.
import icons { Icon }
import ../desk
import ../rules/clips { Clip }
import ../rules/notices { Notice }
import ../rules/rundown { Row }
import ./bits { InAndOut, Labels, Speaker, TimeText, Words }

pub view PartCard(row: Row) {
  <div class="part" id="part-{row.item.id}" tabindex="-1">
    for index, notice in row.notices.filter(notice => notice.is_at_join()) key index {
      <NoticeLine notice={notice}>
        if row.skipped is some(skipped) and notice.flag is :join(_, _) {
          <details><summary>"What’s left out"</summary><p class="skipped">{skipped}</p></details>
        }
      </NoticeLine>
    }
    match row.part {
      :clip(clip) => <ClipCard row={row} clip={clip}/>
      :narration(text) => <article class="slip narration">
        <Heading row={row}><b class="kind">"Narration"</b></Heading>{text}
      </article>
      :sound(sound) => <article class="slip sound">
        <Heading row={row}><b class="kind">"Sound"</b></Heading>{sound.description}
      </article>
    }
  </div>
}

view ClipCard(row: Row, clip: Clip) {
  <article class="slip clip voice-{desk.hue_of(clip.words[0].speaker)}">
    <Heading row={row}>
      for name in clip.speakers() { <Speaker name={name}/> }
      <Labels labels={clip.quote.labels}/>
    </Heading>
    <Words clip={clip}/>
    <footer>{clip.recording_name}<InAndOut clip={clip}/></footer>
    for index, notice in row.notices.filter(notice => not notice.is_at_join()) key index {
      <NoticeLine notice={notice}/>
    }
  </article>
}

view Heading(row: Row, children: view()) {
  <header>
    <span class="cue">
      <b>"{row.number}"</b><span class="starts-at"><TimeText time={row.starts_at}/></span>
    </span>
    <span class="names">children()</span>
    <span class="length"><TimeText time={row.length}/></span>
  </header>
}

view NoticeLine(notice: Notice, children: view()) {
  <div class="notice is-{notice.severity.name}">
    <Icon name={if notice.is_warning() { icons.triangle_alert } else { icons.info }}/>
    <div>
      <p class="finding"><strong>"{notice.title}."</strong>" {notice.detail}"</p>
      children()
    </div>
  </div>
}
