// A table for each recording, of the clips to cut from it.
import fields
import icons { Icon }
import extra/data_table { column }
import ../desk
import ../rules/notices
import ../rules/pull_list { Pull, Reel }
import ../rules/script { estimate_note }
import ./exports { ExportBar, download }

data Cue { numbers: Text, start: Text, end: Text, words: Text, details: Text, strikes: List<Text> }
Cue is fields.Fields

pub view PullSheet() {
  live reels = pull_list.of(desk.rows)

  if @reels.is_empty() {
    <p class="empty">"Add a clip to the story, and it will be listed here under its recording."</p>
  } else {
    <ExportBar kind="pull list" text={pull_list.as_text(desk.title, @reels)}>
      <button on.click={download("pull list.csv", pull_list.as_csv(@reels))}>
        <Icon name={icons.sheet}/>"CSV"
      </button>
    </ExportBar>
    <article class="document">
      <h2>"{desk.title}: clips to pull"</h2>
      <p class="muted">
        "{estimate_note} Listen for each clip between the stamps given under its words."
      </p>
      for reel in @reels { <ReelTable reel={reel}/> }
    </article>
  }
}

view ReelTable(reel: Reel) {
  live columns = [
    column("numbers", "Clip", sortable: false, width: 56, cell_class: "wrap"),
    column("start", "In", sortable: false, width: 92),
    column("end", "Out", sortable: false, width: 92),
    column("words", "Words", sortable: false, cell_class: "wrap"),
  ]
  live table =
    data_table.table(reel.pulls.map(cue_for), cue => cue.numbers, @columns, is_paged: false)

  <h3>{reel.name}" "<small class="muted">{reel.summary()}</small></h3>
  <data_table.Table table={@table} label="Clips from {reel.name}">
    view cell(cue, field) {
      match field {
        "words" => <div>
          <div class="words">{cue.words}</div><small class="muted">{cue.details}</small>
          for index, strike in cue.strikes key index {
            <div class="strike"><small>"Strike {strike}"</small></div>
          }
        </div>
        else => <span class.time={field != "numbers"}>{@table.cell_text(cue, field)}</span>
      }
    }
  </data_table.Table>
}

fn cue_for(pull: Pull) -> Cue {
  clip = pull.clip
  Cue {
    numbers: pull.numbers_text(),
    start: clip.start.text(),
    end: clip.end.text(),
    words: notices.excerpts(clip, clip.quote.pieces()),
    details: "{clip.speakers().join(" and ")}, {pull.bounds_text()}. {clip.quote.note}",
    strikes: clip.strikes.map(strike => pull_list.strike_text(strike)),
  }
}
