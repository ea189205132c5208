// The Two-Second Stop, a game of calling a pit crew through a tire change.
import widgets/shortcuts
import widgets/toasts
import ./board { Board }
import ./controls { Controls, Settings }
import ./crews { CrewCard, CrewPicker }
import ./game
import ./pit { Pit }
import ./sound { BrowserSpeaker, Speaker }

with Speaker = BrowserSpeaker {}

view Page() {
  <main class="dark team-{game.team.name}" on.keydown={press_key(event)}>
    <header id="masthead" class="masthead">
      <h1>"The " <em>"Two-Second"</em> " Stop"</h1>
      <CrewPicker/>
    </header>
    <div class="floor">
      <div class="trackside">
        <Pit/>
        <Controls/>
        <Settings/>
      </div>
      <div class="pit-wall">
        <Board/>
        <CrewCard/>
      </div>
    </div>
    <toasts.ToastList/>
  </main>
}

var listener = shortcuts.Listener()

type Shortcut = start_again | hand_over

const commands = [
  shortcuts.Command { id: Shortcut.start_again, label: "Restart", keys: "r" },
  shortcuts.Command { id: Shortcut.hand_over, label: "Coach, finish it", keys: "c" },
]

fn press_key(event: KeyEvent) {
  if event.key == " " {
    press_space(event)
  } else if @listener.press(event, commands) is some(shortcut) {
    match shortcut {
      :start_again => game.start_again()
      :hand_over => game.hand_over()
    }
  }
}

// During a stop, Space shouts wherever the focus is. Otherwise it's left to the control that has
// it.
fn press_space(event: KeyEvent) {
  if event.repeat {
    event.prevent_default()
  } else if game.phase == :calling {
    event.prevent_default()
    game.shout()
  } else if event.target_is_self {
    event.prevent_default()
    game.start_again()
  }
}
