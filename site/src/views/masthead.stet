// The story's title and running time.
import icons { Icon }
import widgets/toasts
import ../desk
import ../rules/clock
import ../rules/rundown
import ./bits { IconButton, TimeText }
import ./file_menu { FileMenu }

pub view Masthead() {
  <header class="masthead dark">
    <h1 aria-label="Paper Edit">
      <Icon name={icons.scissors_line_dashed}/><span class="wide-only">"Paper Edit"</span>
    </h1>
    <input
      class="title"
      aria-label="Story title"
      placeholder="Untitled story"
      value={desk.project.title}
      on.input={desk.type_in("title", it => it.title = copy value)}
    />
    <RunningTime/>
    <div class="tools">
      <IconButton
        icon={icons.undo_2}
        label="Undo"
        tip="Undo"
        disabled={not desk.can_undo}
        on.click={desk.undo()}
      />
      <IconButton
        icon={icons.redo_2}
        label="Redo"
        tip="Redo"
        disabled={not desk.can_redo}
        on.click={desk.redo()}
      />
      <FileMenu/>
    </div>
  </header>
}

view RunningTime() {
  live target_text = desk.project.target.map(seconds => clock.write(seconds)) else ""

  <div class="running">
    <output aria-label="Running time"><TimeText time={desk.running_time}/></output>
    "of"
    <input
      aria-label="Target length"
      placeholder="target"
      value={@target_text}
      on.change={set_target(value.trim())}
    />
    if desk.project.target is some(target) {
      <span class="margin" class.over={desk.running_time.seconds > target}>
        {rundown.against_target(desk.running_time, target)}
      </span>
    }
  </div>
}

// A plain number is in minutes.
fn set_target(text: Str) {
  target = clock.read(text) else clock.read("{text}:00")
  if target is none and not text.is_empty() {
    toasts.show("Write the target in minutes, such as 7 or 4:30.", kind: :warning)
    return
  }

  desk.change(it => it.target = target)
}
