// The buttons under the pit box.
import icons { Icon }
import widgets/shortcuts
import ./clock
import ./game
import ./settings { Pace }
import ./stages { tick }
import ./stop { first_moment }
import ./words { seconds }

// The big button has the same place in every phase, so that the spot which starts a stop calls it.
pub view Controls() {
  <div id="controls" class="controls">
    <div class="sides">
      if game.review is some(review) { <Replay until={review.debrief.time}/> }
      if game.phase == :calling {
        <button class="side" aria-label="Restart" on.click={game.start_again()}>
          "Restart"<span class="wide-only"><shortcuts.KeyCaps keys="r"/></span>
        </button>
        <CoachButton/>
      } else if game.practice is not none {
        <button class="side" on.click={game.start(none)}>"Whole stop"</button>
      }
    </div>
    if game.phase == :calling {
      <GoButton/>
    } else {
      <button id="start" class="big" autofocus on.click={game.start_again()}>
        if game.phase == :ready {
          "Bring the car in"
        } else if game.practice is none {
          "Run it again"
        } else {
          "Practice again"
        }
      </button>
    }
  </div>
}

// A shout goes out as the pointer comes down, since waiting for it to come up would spoil the
// timing. A click with no count is from a keyboard or a screen reader, and had no pointer before
// it. After a handover, the next stop takes the focus back from the coach's button.
view GoButton() {
  <button
    class="big go"
    class.is-waiting={game.is_waiting or game.is_handed_over}
    aria-disabled={not game.is_players_turn}
    autofocus={not game.is_handed_over}
    on.pointerdown={game.press(event)}
    on.click={if event.click_count == 0 { game.shout() }}
  >
    if game.practice is some(practice) and game.is_waiting {
      "Wait for shout {practice.kept.size}"
    } else if game.is_handed_over {
      "The coach has it"
    } else if game.is_all_called {
      "That's everyone"
    } else {
      "Go!"
    }
  </button>
}

// It appears where "Whole stop" or a Practice button may have been, so the second half of a double
// click mustn't work it.
view CoachButton() {
  <button
    class="side hand-over"
    aria-label="Coach, finish it"
    aria-disabled={not game.is_players_turn}
    on.click={if event.click_count == 0 or not game.has_just_started() { game.hand_over() }}
  >
    "Coach, finish it"<span class="wide-only"><shortcuts.KeyCaps keys="c"/></span>
  </button>
}

view Replay(until: Int) {
  live time = min(tick(clock.now), until)

  <div class="replay">
    <button class="side" on.click={game.replay()}><Icon name={icons.play}/>"Full speed"</button>
    <input
      type="range"
      aria-label="Moment of the stop"
      aria-valuetext="{seconds(@time)} seconds"
      min={first_moment}
      max={until}
      value={@time}
      on.input={game.seek(value)}
    />
  </div>
}

// The pace and the rings are settled as a stop starts, so they can't be changed during one.
pub view Settings() {
  live is_locked = game.phase == :calling

  <div class="settings">
    <select
      aria-label="Slow motion"
      disabled={@is_locked}
      value={settings.pace}
      on.change={settings.set_pace(value)}
    >
      for pace in Pace.all { <option value={pace.name}>{pace.label}</option> }
    </select>
    <Switch label="Sound" is_on={settings.wants_sound} on.flip={settings.set_sound(value)}/>
    <Switch
      label="Timing rings"
      is_on={settings.wants_rings}
      disabled={@is_locked}
      on.flip={settings.set_rings(value)}
    />
    if settings.wants_rings and game.record.knows_crew() {
      <small class="muted">"Shout when they're all green."</small>
    } else if settings.wants_rings {
      <small class="muted">"They appear once you've timed this crew."</small>
    }
  </div>
}

view Switch(label: Str, is_on: Bool, on.flip: Bool, ...input) {
  <label>
    <input type="checkbox" role="switch" checked={is_on} on.change={on.flip(checked)} .../>{label}
  </label>
}
