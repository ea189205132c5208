// The pit box with its clock, and the button under it.
import ./commentary { judgment }
import ./game
import ./scene { Scene }
import ./shouts { shouts_of }
import ./stages { tick }
import ./stop { Stop }
import ./tasks { Wheel }
import ./words { seconds }

// Before the first stop, the box shows a still from the middle of one.
const poster_moment = 31.0

pub view Pit() {
  <div class="pit" class.is-live={game.phase == :calling} on.pointerdown={shout_by_pointer(event)}>
    if game.phase == :ready {
      <Box stop={game.coach} now={poster_moment}/>
    } else {
      <Box stop={game.current} now={game.clock}/>
    }
  </div>
}

view Box(stop: Stop, now: F64) {
  live time = min(tick(now), stop.leaving_time() else tick(now))

  <div class="gantry">
    <p class="clock" role="timer" aria-label="Stop clock">{seconds(@time)}</p>
    if game.phase != :ready { <LatestShout stop={stop} time={@time}/> }
    <p class="wheel-lights" class.is-clear={stop.leaving_time() == some(@time)}>
      <span class="tight-count">"{stop.tight_wheels(@time)} of 4 tight"</span>
      for wheel in Wheel.all {
        <i class.is-lit={stop.is_done(:tighten(wheel), @time)}></i>
      }
    </p>
  </div>
  <Scene stop={stop} now={now}/>
}

view LatestShout(stop: Stop, time: Int) {
  live shouts = shouts_of(stop)

  if @shouts.last_where(shout => shout.time <= time) is some(shout) {
    <p class="latest-shout" class.is-early={shout.spare() < 0} class.is-exact={shout.spare() == 0}>
      "Shout {shout.number}: {judgment(shout)}"
    </p>
  }
}

// A shout goes out as the pointer comes down, since waiting for it to come up would spoil the
// timing.
fn shout_by_pointer(event: PointerEvent) {
  if event.button == 0 { game.shout() }
}

pub view BigButton() {
  if game.phase == :calling {
    // A click with no count comes from a keyboard or a screen reader, and had no pointer before it.
    <button
      class="big go"
      autofocus
      on.pointerdown={shout_by_pointer(event)}
      on.click={if event.click_count == 0 { game.shout() }}
    >
      "Go!"
    </button>
  } else {
    <button class="big" autofocus on.click={game.start()}>
      if game.phase == :ready { "Bring the car in" } else { "Run it again" }
    </button>
  }
}
