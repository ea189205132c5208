// The Two-Second Stop, a game of calling a pit crew through a tire change.
import widgets/toasts
import ./board { Board }
import ./controls { Controls, Settings }
import ./crews { CrewCard, CrewPicker }
import ./game
import ./pit { Pit }

view Page() {
  <main class="dark team-{game.team.name}" on.keydown={if event.key == " " { press_space(event) }}>
    <header class="masthead">
      <h1>"The " <em>"Two-Second"</em> " Stop"</h1>
      <CrewPicker/>
    </header>
    <div class="floor">
      <div class="trackside">
        <Pit/>
        <Controls/>
        <Settings/>
      </div>
      <div class="pit-wall">
        <Board/>
        <CrewCard/>
      </div>
    </div>
    <toasts.ToastList/>
  </main>
}

// During a stop, Space shouts wherever the focus is. Otherwise it's left to the control that has
// it.
fn press_space(event: KeyEvent) {
  if event.repeat {
    event.prevent_default()
  } else if game.phase == :calling {
    event.prevent_default()
    game.shout()
  } else if event.target_is_self {
    event.prevent_default()
    game.start()
  }
}
