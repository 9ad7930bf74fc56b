// The story laid out for reading aloud or printing.
import ../desk
import ../rules/clips { Clip }
import ../rules/rundown { Row }
import ../rules/script { estimate_note, or_to_come }
import ../rules/transcript
import ./bits { InAndOut, Speaker, TimeText }
import ./exports { ExportBar }

pub view ScriptSheet() {
  if desk.rows.is_empty() {
    <p class="empty">"The script will appear here once there’s something in the story."</p>
  } else {
    <ExportBar kind="script" text={script.as_text(desk.title, desk.rows)}/>
    <article class="document">
      <h2>{desk.title}</h2>
      <p class="muted">"Running time {desk.running_time.text()}. {estimate_note}"</p>
      for row in desk.rows key row.item.id { <Line row={row}/> }
    </article>
  }
}

view Line(row: Row) {
  <div class="line">
    <small><b>"{row.number} "</b><TimeText time={row.starts_at}/></small>
    <div class.tape={row.part is :clip(_)}>
      match row.part {
        :clip(clip) => {
          <small>
            for name in clip.speakers() { <Speaker name={name}/>" " }
            "{clip.recording_name}, "<InAndOut clip={clip}/>
          </small>
          <KeptWords clip={clip}/>
          if not clip.quote.note.is_empty() { <small>"Note: {clip.quote.note}"</small> }
        }
        :narration(text) => <p>{or_to_come(text)}</p>
        :sound(sound) => <p>
          <em>"[Sound, {row.length.text()}: {or_to_come(sound.description)}]"</em>
        </p>
      }
      for index, notice in row.notices key index {
        <small class.flag={notice.is_warning() and not row.is_accepted(notice)}>
          if row.is_accepted(notice) { "OK " }
          "{notice.title}. {notice.detail}"
        </small>
      }
    </div>
  </div>
}

view KeptWords(clip: Clip) {
  live turns = transcript.turns(clip.marked_words())

  <blockquote class="words">
    for index, turn in @turns key index {
      <p>
        if @turns.size > 1 { <Speaker name={turn.speaker}/> " " }
        {turn.text}
      </p>
    }
  </blockquote>
}
