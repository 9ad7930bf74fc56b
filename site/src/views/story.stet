// The running order.
import icons { Icon }
import extra/sortable { Sortable }
import ../desk
import ../edits
import ../rules/parts { Sound }
import ../rules/project { Project }
import ../sample/sample
import ./file_menu
import ./part_card { PartCard }

pub view Story() {
  <div class="story">
    if desk.title == sample.title {
      <p class="welcome">
        "This sample has some faults left in, to show the warnings."
        <button class="primary small" on.click={file_menu.switch_to(Project())}>
          "Start your own"
        </button>
      </p>
    }
    if desk.rows.is_empty() {
      <div class="empty">
        <Icon name={icons.audio_lines}/>
        <h2>"Nothing in the story yet"</h2>
        <p>"Select a line in a transcript and add it, or begin with some narration."</p>
      </div>
    } else {
      <Sortable
        items={desk.rows}
        id={row => row.item.id}
        name={row => row.name()}
        label="Running order"
        by_handle_only={true}
        on.move={desk.change(it => it.move_item(value.id, value.to.index))}
      >
        view row(row) { <PartCard row={row}/> }
      </Sortable>
    }
    <div class="row additions">
      <button on.click={edits.insert(desk.rows.size, :narration(""))}>
        <Icon name={icons.mic}/>"Add narration"
      </button>
      <button on.click={edits.insert(desk.rows.size, :sound(Sound {}))}>
        <Icon name={icons.music}/>"Add sound"
      </button>
    </div>
  </div>
}
