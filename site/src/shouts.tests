import ./crew { Crew, Team }
import ./helpers { Gap, play, play_to_end }
import ./stop { Time }

test "a shout that nobody hears isn't counted" {
  shouts = shouts_of(play(Team.metronome.crew(), [-16, -10, 10, 11]))
  expect shouts.map(shout => (shout.number, shout.time, shout.heard.size))
    == [(1, -16, 4), (2, 10, 4)]
}

test "a shout would have worked at its earliest, and no sooner" (crew: Crew, gaps: List<Gap>) {
  var before = List<Time>()
  for shout in shouts_of(play_to_end(crew, gaps)) {
    expect works(play(crew, before), shout.heard, shout.earliest)
    for time in min(shout.time, shout.earliest - 1)..shout.earliest {
      expect not works(play(crew, before), shout.heard, time)
    }

    before.push(shout.time)
  }
}

// Whether a shout reaches these tasks, and makes nobody at all fumble.
fn works(take stop: Stop, tasks: [Task], time: Time) -> Bool {
  fumbles = stop.fumbles()
  stop.shout(time)
  tasks.all(task => stop.attempts.has(task)) and stop.fumbles() == fumbles
}
