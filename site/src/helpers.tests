import random
import ./crew { Crew, Team }
import ./stop { Stop, Time }

pub fn play(crew: Crew, shouts: [Time]) -> Stop {
  var stop = Stop(crew)
  for time in shouts { stop.shout(time) }

  stop
}

pub type Gap = Int where 1 <= it <= 45

// Shouts after each of the gaps, and then steadily until the stop has been called to its end.
pub fn play_to_end(crew: Crew, gaps: [Gap]) -> Stop {
  var stop = Stop(crew), now = -60
  for gap in gaps[..min(gaps.size, 12)] {
    now += gap
    stop.shout(now)
  }

  while stop.leaving_time() is none {
    now += 7
    stop.shout(now)
  }

  stop
}

// Finished stops with the five crews and with made-up ones, called at many tempos. Generated gaps
// are mostly tiny, and seldom leave one wheel behind the others as these do.
pub fn varied_stops(seed: u32) -> List<Stop> {
  var rng = random.new(seed), stops = List<Stop>()
  for round in 0..20 {
    var crew = Team.all[round % 5].crew()
    if round >= 10 {
      for index in 0..4 {
        crew.jacks[index].delay = 1 + rng.below(50)
        crew.guns[index].delay = 1 + rng.below(50)
        crew.tires[index].delay = 1 + rng.below(50)
      }
    }

    longest_gap = 1 + rng.below(80)
    var stop = Stop(crew), now = -30
    while stop.leaving_time() is none {
      now += 1 + rng.below(longest_gap)
      stop.shout(now)
    }

    stops.push(stop)
  }

  stops
}
