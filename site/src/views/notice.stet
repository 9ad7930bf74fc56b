// The warnings on a clip, each with the usual way to mend it, and the way to accept them.
import icons { Icon }
import ../edits
import ../rules/notices { Notice }
import ../rules/rundown { Row }

pub view JoinNotices(row: Row, notices: [Notice]) {
  for index, notice in notices.filter(notice => notice.is_at_join()) key index {
    <NoticeLine notice={notice}>
      if notice.flag is :join(_, _) {
        if notice.is_warning() {
          <button class="link" on.click={edits.insert(row.number - 1, :narration(""))}>
            "Add narration between"
          </button>
        }
        if row.skipped is some(skipped) {
          <details><summary>"What’s left out"</summary><p class="skipped">{skipped}</p></details>
        }
      }
    </NoticeLine>
  }
}

pub view ClipNotices(row: Row, notices: [Notice], quote_id: Int) {
  for index, notice in notices.filter(notice => not notice.is_at_join()) key index {
    <NoticeLine notice={notice}>
      if row.mends.get(notice.flag) is some(mend) {
        <button class="link" on.click={edits.mend_cut(quote_id, mend)}>
          if mend == :start { "Start at its beginning" } else { "Let it finish" }
        </button>
      }
    </NoticeLine>
  }
}

// A clip has both the button and the folded line if it has gained a notice since it was accepted.
pub view Acceptance(row: Row, quote_id: Int) {
  live accepted = row.notices.filter(notice => row.is_accepted(notice))

  if @accepted.size < row.notices.size {
    <button
      id="accept-{row.item.id}"
      class="small accept"
      aria-label="Accept {row.name()}"
      on.click={edits.accept(row.item.id)}
    >
      <Icon name={icons.check}/>"Accept"
    </button>
  }
  if not @accepted.is_empty() {
    <details class="accepted">
      <summary id="accepted-{row.item.id}">
        "{@accepted.size.with_noun("notice", "notices")} accepted"
      </summary>
      <JoinNotices row={row} notices={@accepted}/>
      <ClipNotices row={row} notices={@accepted} quote_id={quote_id}/>
      <button
        class="link"
        aria-label="Take back acceptance of {row.name()}"
        on.click={edits.take_back_acceptance(row.item.id)}
      >
        "Take back acceptance"
      </button>
    </details>
  }
}

view NoticeLine(notice: Notice, children: view()) {
  <div class="notice is-{notice.severity.name}" class.at-join={notice.is_at_join()}>
    <Icon name={if notice.is_warning() { icons.triangle_alert } else { icons.info }}/>
    <div>
      <span class="finding"><strong>"{notice.title}."</strong>" {notice.detail} "</span>
      children()
    </div>
  </div>
}
