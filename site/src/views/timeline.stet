// The story to scale, with a mark over each warning and a line at the target length.
import icons { Icon }
import ../desk
import ../place
import ../rules/rundown { Row }
import ./bits { percent }

pub view Timeline() {
  live seconds_shown = max(max(desk.running_time.seconds, desk.project.target else 0), 1)

  <nav class="timeline dark" aria-label="Timeline">
    <div class="track">
      for row in desk.rows key row.item.id {
        <Block row={row} width={percent(row.length.seconds, @seconds_shown)}/>
      }
      if desk.project.target is some(target) {
        <span class="target" style.left="{percent(target, @seconds_shown)}%"></span>
      }
    </div>
    <NextWarning/>
  </nav>
}

view Block(row: Row, width: F64) {
  live speaker: Text? = if row.part is :clip(clip) { clip.words[0].speaker } else { none }

  <button
    class="plain block voice-{desk.hue_of(@speaker else "")}"
    class.tape={@speaker is not none}
    class.sound={row.part is :sound(_)}
    class.flagged={row.warning_count() > 0}
    style.width="{width}%"
    tabindex="-1"
    aria-label="Go to {row.name()}"
    data-tip="{row.name()}, {row.length.text()}"
    on.click={place.show_part(row.item.id)}
  >
    <span>"{row.number} {@speaker else ""}"</span>
  </button>
}

view NextWarning() {
  var last_shown = 0
  live flagged =
    desk.rows.filter(row => row.warning_count() > 0).map(row => (row.number, row.item.id))
  live count = desk.rows.sum(row => row.warning_count())

  fn show_next() {
    (number, id) = @flagged.first_where(((number, _)) => number > @last_shown) else @flagged[0]
    @last_shown = number
    place.show_part(id)
  }

  if @count == 0 {
    <span class="warnings clear"><Icon name={icons.check}/>"No warnings"</span>
  } else {
    <button class="ghost small warnings" data-tip="Go to the next one" on.click={show_next()}>
      <Icon name={icons.triangle_alert}/>{@count.with_noun("warning", "warnings")}
    </button>
  }
}
