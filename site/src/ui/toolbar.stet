// The buttons under the map, and their keys.
import icons { Icon }
import widgets/shortcuts { Command, Listener }
import ../editor { Tool }
import ../world { Speed }
import ./playback
import ./tools

type Action = pick_up(Tool) | undo | restore | cancel | toggle_pause | play(Speed)

const commands: List<Command<Action>> = [
  Command { id: :pick_up(:draw), label: "Draw", keys: "d" },
  Command { id: :pick_up(:widen), label: "Widen", keys: "w" },
  Command { id: :pick_up(:erase), label: "Erase", keys: "e" },
  Command { id: :pick_up(:follow), label: "Follow", keys: "f" },
  Command { id: :undo, label: "Undo", keys: "mod+z" },
  Command { id: :restore, label: "Put back the original roads" },
  Command { id: :cancel, label: "Cancel", keys: "escape" },
  Command { id: :toggle_pause, label: "Pause", keys: "p" },
  Command { id: :play(:slow), label: "Slow", keys: "1" },
  Command { id: :play(:normal), label: "Normal", keys: "2" },
  Command { id: :play(:fast), label: "Fast", keys: "3" },
]

var listener = Listener()

pub fn press_key(key: KeyEvent) {
  if @listener.press(key, commands) is some(id) { perform(id) }
}

fn perform(id: Action) {
  match id {
    :pick_up(tool) => tools.pick_up(tool)
    :undo => tools.undo()
    :restore => tools.restore_first_plan()
    :cancel => tools.cancel()
    :toggle_pause => playback.toggle_pause()
    :play(speed) => playback.choose(speed)
  }
}

fn is_chosen(id: Action) -> Bool? {
  match id {
    :pick_up(tool) => tools.desk.tool == tool
    :undo | :restore | :cancel => none
    :toggle_pause => playback.speed is :paused
    :play(speed) => playback.speed == speed
  }
}

pub view Toolbar() {
  <div class="toolbar">
    <div class="segmented" role="group" aria-label="Tool">
      <Button does={:pick_up(:draw)}><Icon name={icons.pencil}/><span>"Draw"</span></Button>
      <Button does={:pick_up(:widen)}>
        <Icon name={icons.unfold_vertical}/><span>"Widen"</span>
      </Button>
      <Button does={:pick_up(:erase)}><Icon name={icons.eraser}/><span>"Erase"</span></Button>
      <Button does={:pick_up(:follow)}><Icon name={icons.car_front}/><span>"Follow"</span></Button>
    </div>
    <div class="segmented" role="group" aria-label="Second thoughts">
      <Button does={:undo} disabled={not tools.desk.can_undo()}><Icon name={icons.undo_2}/></Button>
      <Button does={:restore}><Icon name={icons.history}/></Button>
    </div>
    <div class="segmented" role="group" aria-label="Speed">
      <Button does={:toggle_pause}><Icon name={icons.pause}/></Button>
      <Button does={:play(:slow)}><Icon name={icons.snail}/></Button>
      <Button does={:play(:normal)}><Icon name={icons.play}/></Button>
      <Button does={:play(:fast)}><Icon name={icons.fast_forward}/></Button>
    </div>
  </div>
}

view Button(does: Action, children: view(), ...button) {
  command = commands.first_where(command => command.id == does) else return
  <button
    aria-label={command.label}
    aria-pressed={is_chosen(does)}
    data-tip={command.label}
    data-tip-keys={command.keys.upper_ascii().replace("MOD", "Ctrl")}
    on.click={perform(does)}
    ...
  >
    children()
  </button>
}
