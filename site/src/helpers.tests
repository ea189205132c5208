// Helpers for the tests of the rules.
import random
import ./costs { Scorecard, scorecard_of }
import ./crew { Crew, Team }
import ./debrief { Debrief, debrief_of }
import ./stop { Stop, Time }

// These are the coach's five shouts with Metronome, which take 1.72.
pub const tidy_shouts: List<Time> = [-16, 10, 37, 99, 133]

// Unwraps an answer that there is only for a finished stop.
pub fn finished<T>(take answer: T?) -> T { answer else panic("the stop wasn't finished") }

pub fn debrief_for(stop: Stop) -> Debrief { finished(debrief_of(stop)) }
pub fn scorecard_for(stop: Stop) -> Scorecard { finished(scorecard_of(stop)) }

// The time on the clock, and then the totals for late shouts, hold-ups and fumbles.
pub fn figures(stop: Stop) -> (Int, Int, Int, Int) {
  debrief = debrief_for(stop)
  (debrief.time, debrief.total.late, debrief.total.held_up, debrief.total.fumble)
}

pub fn play(crew: Crew, shouts: [Time]) -> Stop {
  var stop = Stop(crew)
  for time in shouts { stop.shout(time) }

  stop
}

pub type Gap = Int where 1 <= it <= 45

// Shouts after each of the gaps, and then steadily until the stop has been called to its end.
pub fn play_to_end(crew: Crew, gaps: [Gap]) -> Stop {
  var stop = Stop(crew), now = -60
  for gap in gaps[..min(gaps.size, 12)] {
    now += gap
    stop.shout(now)
  }

  while stop.leaving_time() is none {
    now += 7
    stop.shout(now)
  }

  stop
}

// Finished stops with the five crews and with made-up ones, called at many tempos. Generated gaps
// are mostly tiny, and seldom leave one wheel behind the others as these do.
pub fn varied_stops(seed: u32) -> List<Stop> {
  var rng = random.new(seed), stops = List<Stop>()
  for round in 0..20 {
    var crew = Team.all[round % 5].crew()
    if round >= 10 {
      for index in 0..4 {
        crew.jacks[index].delay = 1 + rng.below(50)
        crew.guns[index].delay = 1 + rng.below(50)
        crew.tires[index].delay = 1 + rng.below(50)
      }
    }

    longest_gap = 1 + rng.below(80)
    var stop = Stop(crew), now = -30
    while stop.leaving_time() is none {
      now += 1 + rng.below(longest_gap)
      stop.shout(now)
    }

    stops.push(stop)
  }

  stops
}
