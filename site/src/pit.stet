// The pit box with its clock. During a stop, pressing anywhere on it is a shout.
import ./clock
import ./commentary { grade, judgment }
import ./game
import ./scene { Hints, Scene }
import ./shouts { shouts_of }
import ./stages { tick }
import ./stop { Stop }
import ./tasks { Wheel }
import ./words { seconds }

// Before the first stop, the box shows a still from the middle of one.
const poster_moment = 31.0

live hints: Hints = if game.phase == :calling and game.has_rings {
  :delays_and_rings
} else if game.record.knows_crew() {
  :delays
} else {
  :secret
}

pub view Pit() {
  <div
    id="pit"
    class="pit"
    class.is-live={game.phase == :calling}
    class.is-practice={game.practice is not none}
    on.pointerdown={game.press(event)}
  >
    if game.practice is some(practice) {
      <p class="practice-flag">
        <span>"Practice from shout {practice.first_own_shout()}"</span>
        <span>"Par {seconds(practice.par)}"</span>
      </p>
    }
    if game.phase == :ready {
      <Box stop={game.coach} now={poster_moment}/>
    } else {
      <Box stop={game.shown} now={clock.now}/>
    }
    if game.is_replaying { <p class="replay-flag">"Replay"</p> }
  </div>
}

view Box(stop: Stop, now: F64) {
  live time = min(tick(now), stop.leaving_time() else tick(now))

  <div class="gantry">
    <p class="clock" role="timer" aria-label="Stop clock">{seconds(@time)}</p>
    if game.phase != :ready { <LatestShout stop={stop} time={@time}/> }
    <p class="wheel-lights" class.is-clear={stop.leaving_time() == some(@time)}>
      <span class="tight-count">"{stop.tight_wheels(@time)} of 4 tight"</span>
      for wheel in Wheel.all {
        <i class.is-lit={stop.is_done(:tighten(wheel), @time)}></i>
      }
    </p>
  </div>
  <Scene stop={stop} now={now} hints={@hints}/>
}

view LatestShout(stop: Stop, time: Int) {
  live shouts = shouts_of(stop)

  if @shouts.last_where(shout => shout.time <= time) is some(shout) {
    <p class="latest-shout grade-{grade(shout).name}">"Shout {shout.number}: {judgment(shout)}"</p>
  }
}
