import ./crew { Crew }
import ./stop { Stop, Time }

pub fn play(crew: Crew, shouts: [Time]) -> Stop {
  var stop = Stop(crew)
  for time in shouts { stop.shout(time) }

  stop
}

pub type Gap = Int where 1 <= it <= 45

// Shouts after each of the gaps, and then steadily until the stop has been called to its end.
pub fn play_to_end(crew: Crew, gaps: [Gap]) -> Stop {
  var stop = Stop(crew), now = -60
  for gap in gaps[..min(gaps.size, 12)] {
    now += gap
    stop.shout(now)
  }

  while stop.leaving_time() is none {
    now += 7
    stop.shout(now)
  }

  stop
}
