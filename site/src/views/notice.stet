// The warnings on a clip, each with the usual way to mend it.
import icons { Icon }
import ../edits
import ../rules/clips { Quote }
import ../rules/notices { Notice }
import ../rules/rundown { Row }

pub view JoinNotices(row: Row) {
  for index, notice in row.notices.filter(notice => notice.is_at_join()) key index {
    <NoticeLine notice={notice}>
      if notice.flag is :join(_, _) {
        if notice.is_warning() {
          <button class="link" on.click={edits.insert(row.number - 1, :narration(""))}>
            "Add narration between"
          </button>
        }
        if row.skipped is some(skipped) {
          <details><summary>"What’s left out"</summary><p class="skipped">{skipped}</p></details>
        }
      }
    </NoticeLine>
  }
}

pub view ClipNotices(row: Row, quote_id: Int, quote: Quote) {
  for index, notice in row.notices.filter(notice => not notice.is_at_join()) key index {
    <NoticeLine notice={notice}>
      // Where a speaker was interrupted, this turn has no more of the sentence to add. And where
      // the tape runs on, the cut is at a strike and not at the edge.
      if notice.flag is :starts_midsentence
          and not row.carries_on
          and edits.whole_sentences(quote).start < quote.span.start {
        <button class="link" on.click={edits.extend_start(quote_id)}>
          "Start at its beginning"
        </button>
      }
      if notice.flag is :ends_midsentence
          and not row.is_carried_on
          and edits.whole_sentences(quote).end > quote.span.end {
        <button class="link" on.click={edits.extend_end(quote_id)}>"Let it finish"</button>
      }
    </NoticeLine>
  }
}

view NoticeLine(notice: Notice, children: view()) {
  <div class="notice is-{notice.severity.name}" class.at-join={notice.is_at_join()}>
    <Icon name={if notice.is_warning() { icons.triangle_alert } else { icons.info }}/>
    <div>
      <span class="finding"><strong>"{notice.title}."</strong>" {notice.detail} "</span>
      children()
    </div>
  </div>
}
