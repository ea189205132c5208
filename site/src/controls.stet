// The buttons under the pit box.
import icons { Icon }
import ./game
import ./settings { Pace }
import ./stages { tick }
import ./stop { first_moment }
import ./words { seconds }

pub view Controls() {
  <div class="controls">
    if game.review is some(debrief) { <Replay until={debrief.time}/> }
    if game.phase == :calling {
      <GoButton/>
      <button class="side" on.click={game.start()}><Icon name={icons.rotate_ccw}/>"Restart"</button>
    } else {
      <button class="big" autofocus on.click={game.start()}>
        if game.phase == :ready { "Bring the car in" } else { "Run it again" }
      </button>
    }
  </div>
}

// A shout goes out as the pointer comes down, since waiting for it to come up would spoil the
// timing. A click with no count is from a keyboard or a screen reader, and had no pointer before
// it.
view GoButton() {
  <button
    class="big go"
    autofocus
    on.pointerdown={if event.button == 0 { game.shout() }}
    on.click={if event.click_count == 0 { game.shout() }}
  >
    "Go!"
  </button>
}

view Replay(until: Int) {
  live time = min(tick(game.clock), until)

  <div class="replay">
    <button class="side" on.click={game.replay()}><Icon name={icons.play}/>"Full speed"</button>
    <input
      type="range"
      aria-label="Moment of the stop"
      aria-valuetext="{seconds(@time)} seconds"
      min={first_moment}
      max={until}
      value={@time}
      on.input={game.seek(value)}
    />
  </div>
}

pub view Settings() {
  <fieldset class="settings" aria-label="Settings" disabled={game.phase == :calling}>
    <select aria-label="Slow motion" value={settings.pace} on.change={settings.set_pace(value)}>
      for pace in Pace.all { <option value={pace.name}>{pace.label}</option> }
    </select>
    <label>
      <input
        type="checkbox"
        role="switch"
        checked={settings.wants_rings}
        on.change={settings.set_rings(checked)}
      />
      "Timing rings"
    </label>
    if settings.wants_rings {
      <small class="muted">
        if game.record.knows_crew() {
          "Shout when they've all turned green."
        } else {
          "They appear once you've timed this crew."
        }
      </small>
    }
  </fieldset>
}
