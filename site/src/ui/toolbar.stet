// The buttons under the map, and their keys.
import icons { Icon }
import widgets/shortcuts { Command, Listener }
import ../world { Speed }
import ./playback

type Action = toggle_pause | play(Speed)

const commands: List<Command<Action>> = [
  Command { id: :toggle_pause, label: "Pause", keys: "p" },
  Command { id: :play(:slow), label: "Slow", keys: "1" },
  Command { id: :play(:normal), label: "Normal", keys: "2" },
  Command { id: :play(:fast), label: "Fast", keys: "3" },
]

var listener = Listener()

pub fn press_key(key: KeyEvent) {
  if @listener.press(key, commands) is some(id) { perform(id) }
}

fn perform(id: Action) {
  match id {
    :toggle_pause => playback.toggle_pause()
    :play(speed) => playback.choose(speed)
  }
}

fn is_chosen(id: Action) -> Bool? {
  match id {
    :toggle_pause => playback.speed is :paused
    :play(speed) => playback.speed == speed
  }
}

pub view Toolbar() {
  <div class="toolbar">
    <div class="segmented" role="group" aria-label="Speed">
      <Button does={:toggle_pause}><Icon name={icons.pause}/></Button>
      <Button does={:play(:slow)}><Icon name={icons.snail}/></Button>
      <Button does={:play(:normal)}><Icon name={icons.play}/></Button>
      <Button does={:play(:fast)}><Icon name={icons.fast_forward}/></Button>
    </div>
  </div>
}

view Button(does: Action, children: view(), ...button) {
  command = commands.first_where(command => command.id == does) else return
  <button
    aria-label={command.label}
    aria-pressed={is_chosen(does)}
    data-tip={command.label}
    data-tip-keys={command.keys}
    on.click={perform(does)}
    ...
  >
    children()
  </button>
}
